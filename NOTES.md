# Notes

## Open questions
- **Which rows are merged?** The spec says "equivalent rows" without saying which way the table
  lies. Here a row is a test, and two rows are equivalent if they catch exactly the same bugs.
- **Is running into a limit a catch?** Here it is: a test that passes on the original, and doesn't
  finish with a bug, has noticed the bug. So a bug that only makes the code slower can count as
  caught, even by one step if the test was at the limit. Bugs could get a higher limit than the
  original does, but then each endless loop would take longer.
- **Must the smaller suite be the smallest?** The spec only asks that no test can be dropped from
  it, so it isn't always the smallest possible.
- **Must each test run alone with each bug?** Only that would stop one test from ever hiding
  another's catch, but 240 bugs and 200 tests would take about 13 minutes, and not 13 seconds. Here
  tests share a process, and README.md says what can still be hidden.
- **Must a test stay if it only tidies up after another?** Here a test is only kept for what it
  catches, so the smaller suite can fail as a whole where the full one passed. The alternative is to
  run the smaller suite as a whole and warn, or to keep tests that catch nothing.
- **How hard should it look for tests that pass by chance?** Here a test is trusted after two passes
  on the original and one repeat of a catch, so one that varies can be kept in place of a sound one.
  More repeats would make that rarer, but never impossible, and each takes a process.

## Rules that must always hold
1. The smaller suite catches every bug that my full suite caught.
2. If I drop any test from the smaller suite, I lose at least one bug.
3. Each altered version of my module has exactly one change.
4. A test that fails on my original code earns no credit.
5. The bugs listed as uncaught are exactly those that none of my tests caught.
6. Tests are only called the same if they catch exactly the same bugs.
7. No bug, even an endless loop, hangs the command or touches my files.
8. A test is never judged without the set-up and tear-down functions of its file.
9. If a kept test fails on my original code when only the smaller suite runs, the report says so.

## Other rules
- Type hints, strings, f-strings, imaginary numbers and the body of `if __name__ == "__main__":` are
  never altered.
- `a and b and c` has one operator in Python's tree, so turning it into `a or b or c` is one change.
- A float that's too large to change by adding 1 becomes 0.0.
- A change that doesn't compile, or fails the one-change check, is left out. The report counts
  those.
- Each test gets freshly imported modules, a fresh decimal context, a fresh `os.environ` and
  `random.seed(0)`. What it prints is dropped. It can't read or change the user's files, make
  temporary ones, reach the network or start a program. It doesn't run on the main thread, so it
  can't handle signals.
- A set-up or tear-down that a test's file imports by name counts as that file's own, as in pytest.
  They're looked up once, after the imports, and a name that can't be called is ignored.
- One that's async or a generator wouldn't run, so the tests that reach it have no credit.
- If a test hangs or crashes in a project that has a tear-down, it's run once more, as far as the
  first thing that goes wrong, since that decides. So such a hang is waited for twice.
- A test that's missing or is a class gets no set-up, so a bug that removes a test isn't caught by
  that test's set-up either.
- When the smaller suite is run on the original, each test gets at least `--timeout`, and may get
  more. If one hangs or crashes, the others are run again without it, and judged by that run.
- A test that a kept test calls can still be called redundant.
- A test only has credit if it passes on the original both alone and beside the other tests. It
  loses its credit if, when a catch is repeated, it fails both with the bug and on the original,
  unless the second failure only comes of a mess that the first one left.
- Test classes, async tests and generators aren't run. They're listed with no credit, as are tests
  that need arguments, so that nobody takes them for redundant.
- A test that a bug skips or removes, as by changing a value that its name is made from, doesn't
  catch that bug. One that's skipped on the original has no credit.
- A bug that crashes Python is caught by the test that it crashed in. The runtime also logs the
  crash on standard error.
- Importing a file has a step limit of its own, and doesn't count towards a test's steps.
- Between tests that are equally useful, the one with fewer steps is kept, and then the earlier.
- The files can't be part of a package, and no two may have the same name.
