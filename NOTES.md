# Notes

## Rules that must always hold
1. Each altered version of my module has exactly one change.
2. No bug, even an endless loop, hangs the command or touches my files.
3. No test is judged without the set-ups, fixtures and tear-downs that apply to it.
4. A test that fails on my original code earns no credit.
5. A test that needs something unavailable, such as a folder listing that it's refused, is never
   kept or called redundant.
6. The smaller suite catches every bug that my full suite caught.
7. If I drop any test from the smaller suite, I lose at least one bug.
8. A test that I pin is never called redundant, and any other is only kept for a bug that no pinned
   test catches.
9. Tests are only called the same if they catch exactly the same bugs.
10. The bugs listed as uncaught are exactly those that none of my tests caught.
11. If a kept test fails on my original code when only the smaller suite runs, the report says so.
12. If a redundant test shares its code with a kept test, the report says so.
13. If a kept test catches a bug by an error on a line of my test file as it's imported, the report
    names that line.

## Other rules
These are the ones that neither SPEC.md nor README.md gives.

### Files
- The files can't be part of a package, and no two may have the same name.
- A `conftest.py` that's listed is imported before each test's file, whichever folder it's in.
- Importing a file has a step limit of its own, and doesn't count towards a test's steps.
- A file that calls `pytest.skip(allow_module_level=True)` is listed as one test with no credit.

### Bugs
- Strings, f-strings, imaginary numbers and the body of `if __name__ == "__main__":` are never
  altered.
- `a and b and c` has one operator in Python's tree, so turning it into `a or b or c` is one change.
- A float that's too large to change by adding 1 becomes 0.0.
- A change that doesn't compile, or fails the one-change check, is left out. The report counts
  those.

### Classes and rows
- A `Test…` class inside a plain one is shown as `Outer::Inner::method`. It gets the outer one's
  marks, fixtures and `setup_class`.
- A method that overrides another isn't inherited: it goes where it's written, and has its own code.
- As in pytest, the methods of a `TestCase` get no rows, and no fixtures as arguments.
- With several `parametrize` marks, a row's position is among all the rows of its function. Rows
  that are given as a set of anything but numbers are sorted, so that each keeps its position.
- A `parametrize` with no rows gives one test, which is marked as skipped. A file whose rows can't
  be named, as when one has too few values, is refused.

### Set-ups and tear-downs
- A file's set-ups and tear-downs include those that it gets by `from … import`. They are looked up
  once, after the imports, and a name that can't be called is ignored. A `TestCase` that has both
  styles gets both, as in pytest, but a plain class's `setUp` and the like are only called if it
  lacks pytest's name for them.
- A method's instance is made before any set-up, and its `__init__` doesn't count towards the test's
  steps. Registered clean-ups run even if the set-up failed, and the module's run for functions too.
- A test that's missing or marked gets no set-up. One that reaches a set-up or tear-down that's
  async or a generator has no credit, since that wouldn't run.

### What a test can see and do
- Each test gets a fresh decimal context and `random.seed(0)`. It can't make temporary files, and it
  doesn't run on the main thread, so it can't handle signals.
- A filter for warnings only lasts for the run that sets it, and one that's set on import only lasts
  for the imports. As under unittest, a `TestCase` gets a line's warning once, on its `sys.stderr`.
  As under pytest, other tests get a deprecation each time, and nothing on `sys.stderr`.
- Once the memory that earlier tests left in use is over a quarter of `--memory`, the other tests go
  on in a new process, except when the smaller suite is run on the original.

### Credit and catches
- A test loses its credit if, when a catch is repeated, it fails both with the bug and on the
  original, unless the second failure only comes of a mess that the first one left.
- Every test without credit is listed under "No credit, for failing on the original", even if it's
  skipped there, or only needs something unavailable when there's a bug.
- A mark to skip comes before a mark as failing, and both come before what the test needs. Needing
  something comes before anything else that went wrong in the run.
- Just naming something unavailable needs it, as in `from pytest import warns` or a type hint. A
  test that uses a fixture with `params` is one test, and is said to need that fixture.
- Being refused when opening a folder with `os.open` counts as being refused its listing. A folder
  that doesn't exist isn't refused, but `""` counts as the working folder.
- A test that a bug skips or removes, as by changing a value that its name is made from, doesn't
  catch that bug.

### Hangs and crashes
- A bug that crashes Python is caught by the test that it crashed in. The runtime also logs the
  crash on standard error.
- If a test hangs or crashes in a project that has a tear-down or a `TestCase`, or uses pytest, it's
  run once more, as far as the first thing that goes wrong, since that decides. So such a hang is
  waited for twice.
- When the smaller suite is run on the original, each test gets at least `--timeout`, and may get
  more. If one hangs or crashes, the others are run again without it, and judged by that run.

### Choosing and pinning
- Between tests that are equally useful, the one with fewer steps is preferred, and then the
  earlier. That decides which is kept, which of several pinned tests that make each other
  unnecessary stays on the Keep list, and which of several pinned ones a redundant test's line
  names. For an unpinned test, only the bugs that no pinned test catches count as useful.
- A pin applies to every test that has its name, and if several pins match no test, they're all
  given. With pins, every run with a bug is made that would be made without them, and then those
  that check the new Keep list.

### Shared code and lines to keep
- A test that's made by a call, as in `test_a = make(check)`, comes from the function inside it
  that's written as a test, if there is one. Otherwise it comes from the outermost function of my
  test files that doesn't seem to just pass its arguments on to another.
- For "Lines to keep", a test's imports include any that it makes as it runs. A comprehension isn't
  a function, but a lambda is. If a catch is repeated alone, that run says which line it was.
