# Notes

## Rules that must always hold
1. The smaller suite catches every bug that my full suite caught.
2. If I drop any test from the smaller suite, I lose at least one bug.
3. Each altered version of my module has exactly one change.
4. A test that fails on my original code earns no credit.
5. The bugs listed as uncaught are exactly those that none of my tests caught.
6. Tests are only called the same if they catch exactly the same bugs.
7. No bug, even an endless loop, hangs the command or touches my files.
8. No test is judged without the set-ups, fixtures and tear-downs that apply to it.
9. If a kept test fails on my original code when only the smaller suite runs, the report says so.
10. If a redundant test shares its code with a kept test, the report says so.
11. A test that needs something unavailable is never kept or called redundant.
12. A test that I pin is never called redundant.
13. A test that I didn't pin is only kept for a bug that no pinned test catches.
14. If a kept test catches a bug by an error on a line of my test file as it's imported, the report
    names that line.
15. A test that's refused a folder's listing is never kept or called redundant.

## Other rules
- A row of the table is a test, and two rows are equivalent if they catch exactly the same bugs.
- Type hints, strings, f-strings, imaginary numbers and the body of `if __name__ == "__main__":` are
  never altered.
- `a and b and c` has one operator in Python's tree, so turning it into `a or b or c` is one change.
- A float that's too large to change by adding 1 becomes 0.0.
- A change that doesn't compile, or fails the one-change check, is left out. The report counts
  those.
- Each test gets freshly imported modules, a fresh decimal context, a fresh `os.environ` and
  `random.seed(0)`. What it prints is dropped. It can't read or change the user's files, make
  temporary ones, reach the network or start a program. It doesn't run on the main thread, so it
  can't handle signals.
- A filter for warnings only lasts for the run that sets it, and one that's set on import only lasts
  for the imports. As under unittest, a `TestCase` gets a line's warning once, on its `sys.stderr`.
  As under pytest, other tests get a deprecation each time, and nothing on `sys.stderr`.
- A set-up or tear-down that a test's file gets by `from … import` counts as that file's own. They
  are looked up once, after the imports, and a name that can't be called is ignored.
- A set-up or tear-down that's async or a generator wouldn't run, so the tests that reach it have no
  credit.
- If a test hangs or crashes in a project that has a tear-down or a `TestCase`, or uses pytest, it's
  run once more, as far as the first thing that goes wrong, since that decides. So such a hang is
  waited for twice.
- A test that's missing or marked gets no set-up, so a bug that removes a test or a row isn't caught
  by that test's set-up either.
- When the smaller suite is run on the original, each test gets at least `--timeout`, and may get
  more. If one hangs or crashes, the others are run again without it, and judged by that run.
- A test only has credit if it passes on the original both alone and beside the other tests. It
  loses its credit if, when a catch is repeated, it fails both with the bug and on the original,
  unless the second failure only comes of a mess that the first one left.
- A test that only needs something unavailable when there's a bug loses its credit too. It's listed
  under "No credit, for failing on the original".
- Async tests and generators aren't run, even as methods. They're listed with no credit, so that
  nobody takes them for redundant.
- A test or a class that a file imports belongs to the file that it's written in.
- A method that overrides another isn't inherited: it goes where it's written, and has its own code.
- A test that's made by a call, as in `test_a = make(check)`, comes from the function inside it
  that's written as a test, if there is one. Otherwise it comes from the outermost function of my
  test files that doesn't seem to just pass its arguments on to another.
- A `Test…` class inside a plain one is shown as `Outer::Inner::method`. It gets the outer one's
  marks, fixtures and `setup_class`.
- A `TestCase` that has both styles of set-up gets both, as in pytest. A plain class's `setUp` and
  the like are only called if it lacks pytest's name for them.
- The instance is made before any set-up, and its `__init__` doesn't count towards the test's steps.
- Registered clean-ups run even if the set-up failed, and the module's run for functions too.
- As in pytest, the methods of a `TestCase` get no rows, and no fixtures as arguments.
- A mark to skip comes before a mark as failing, and both come before what the test needs. Needing
  something comes before anything else that went wrong in the run.
- Being refused when opening a folder with `os.open` counts as being refused its listing. A folder
  that doesn't exist isn't refused, but `""` counts as the working folder.
- Just naming something unavailable needs it, as in `from pytest import warns` or a type hint.
- A test that uses a fixture with `params` is one test, and is said to need that fixture.
- With several `parametrize` marks, a row's position is among all the rows of its function. A
  `parametrize` with no rows gives one test, which is marked as skipped.
- A file whose rows can't be named, as when one has too few values, is refused.
- A file that calls `pytest.skip(allow_module_level=True)` is listed as one test with no credit.
- A test that a bug skips or removes, as by changing a value that its name is made from, doesn't
  catch that bug. One that's skipped on the original has no credit.
- A bug that crashes Python is caught by the test that it crashed in. The runtime also logs the
  crash on standard error.
- For "Lines to keep", running out of steps is an error, and a test's imports include any that it
  makes as it runs. A comprehension isn't a function, but a lambda is. If a catch is repeated alone,
  that run says which line it was.
- Memory that earlier tests leave in use, as in the standard library's caches, doesn't count against
  a later one either. Once it's over a quarter of `--memory`, the other tests go on in a new
  process, except when the smaller suite is run on the original.
- Importing a file has a step limit of its own, and doesn't count towards a test's steps.
- Between tests that are equally useful, the one with fewer steps is kept, and then the earlier. For
  unpinned tests, only the bugs that no pinned test catches count as useful.
- A pinned test that the smaller suite doesn't need stays off the Keep list, by rule 2. It's listed
  under "Pinned, to keep beside the smaller suite", and isn't counted in the smaller suite.
- A pinned test without credit is listed as it would be unpinned, by rules 4 and 11, and no bug
  counts as caught by it.
- If pinned tests make each other unnecessary, the one with more steps leaves the Keep list first,
  and then the later. Of several that catch the same bugs, a redundant test's line names the one
  with the fewest steps, and then the earliest.
- With `--pin`, every run with a bug is made that would be made without it, and then those that
  check the new Keep list, for rules 1, 2 and 13. If tests affect each other, these can show a catch
  to be false or hidden, and then the report and `--table` follow them.
- If several names match no test, they're all given. If tests have the same name, it pins them all.
- The files can't be part of a package, and no two may have the same name.
- A `conftest.py` that's listed is imported before each test's file, whichever folder it's in.
- Rows that are given as a set of anything but numbers are sorted, so that each keeps its position.
