# Which Tests Earn Their Keep

`earn-keep` is for a Python test suite that has grown slow and repetitive. It plants small bugs in
your module, one at a time, and runs your tests against each. From which test caught which bug, it
picks a smaller suite that catches the same bugs, says why each of the other tests is redundant, and
lists the bugs that nothing caught. It changes none of your files.

## Running it
Building it takes Stet, Python 3.11 or later and a C compiler. From this folder, the first line
below builds it, and the second runs it on the example. If you move the program, keep the folder
out/ together.

    stet release -o out/earn-keep
    out/earn-keep example/shipping.py example/test_shipping.py

```text
The full suite catches 14 of 17 bugs, with 7 tests and 15 steps.
The smaller suite catches the same, with 3 tests and 10 steps.

Keep (3):
  test_heavy_parcel           catches 10 bugs  dropping it loses #4 #5 #6 #7 #8
  test_large_order_is_free    catches 4 bugs   dropping it loses #15
  test_express_is_never_free  catches 6 bugs   dropping it loses #16 #17

Redundant (3):
  test_light_parcel          is covered by test_heavy_parcel
  test_another_light_parcel  catches the same bugs as test_light_parcel
  test_is_documented         catches nothing

No credit, for failing on the original (1):
  test_old_price  AssertionError (test_shipping.py, line 31)

Bugs that nothing caught (3):
  #2   shipping.py:6:11   `grams > 1000` -> `grams >= 1000` in `while grams > 1000:`
  #11  shipping.py:13:8   `order_cents >= 5000` -> `order_cents > 5000` in `if order_cents >= 5000 and not express:`
  #13  shipping.py:13:23  `5000` -> `5001` in `if order_cents >= 5000 and not express:`
```

The first file is the module to alter. The others hold tests, or anything else that has to be
imported, and `shipping.py` is imported as `shipping`. Suites written for unittest or pytest run as
they stand, with nothing to install. Apart from that, only the standard library is there.

A test *catches* a bug if it passes on your original code and fails with that bug. One that doesn't
pass on the original, both alone and beside the others, has *no credit*, and is neither kept nor
called redundant. A *step* is a call or a turn of a loop in your files.

The tests under "Keep" are the smaller suite. None of them can be dropped without losing a bug, but
it isn't always the smallest suite that would do. The tests under "Redundant" are the ones that you
might delete, but **read "Before you delete a test" first.**

| Option | Default | What it does |
|-|-|-|
| `--table` | | It also prints every bug and each test's catches, merging tests that catch the same bugs. |
| `--pin NAME` | | It names a test that stays anyway. You can give it several times. |
| `--steps N` | 100000 | It limits a test's steps. |
| `--timeout TIME` | 10s | It limits a test's time, for work that takes no steps, such as `10 ** 10 ** 10`. |
| `--memory MB` | 1024 | It limits the memory of a test's process, apart from what earlier tests left there. |

The command exits with 0 after a report, and with 2 for a wrong command line. It exits with 1 if the
files can't be used, a pin matches no test or the report can't be written. A test file with a second
dot in its name, such as a.b.py, is refused. With Python 3.11, so is a module that has a no-break
space inside an f-string's braces.

On four cores, 240 bugs and 200 tests took 13 seconds, and 1,200 bugs and 500 tests took 120. A bug
that hangs is waited for with each test in turn, so a lower `--timeout` can save minutes. If each
import of your files leaves memory that can't be freed, as by adding a handler to `logging`, a
process that runs several tests can grow beyond `--memory`.

### Pinning the tests that stay anyway
If a test has to stay whatever it catches, give `--pin` its whole name, just as the report shows it,
such as `TestFee::test_large` or `'test_fee[10-0]'`. If a name matches no test, the command says so
before any test is run.

A pinned test is never called redundant. Its catches count first, and the other tests are only
chosen for the bugs that are left. If you add `--pin test_heavy_parcel --pin test_is_documented` to
the example, its report has these lists.

```text
Keep (3):
  test_heavy_parcel           catches 10 bugs  dropping it loses #4 #5 #6 #7 #8; pinned
  test_large_order_is_free    catches 4 bugs   dropping it loses #15
  test_express_is_never_free  catches 6 bugs   dropping it loses #16 #17

Pinned, to keep beside the smaller suite (1):
  test_is_documented  catches 0 bugs
```

Dropping any test from the smaller suite has to lose a bug, so a pinned test that it doesn't need is
listed apart, and isn't in the summary's count. For an unpinned test, "dropping it loses" leaves out
the bugs that any pinned test catches. One that catches some bugs, and just the same ones as a
pinned test, is said to catch the same bugs as that test, even if it's cheaper or comes earlier.

Pinning gives no credit, so a pinned test that has none catches nothing, and is listed under "No
credit". Nor does pinning change what a test catches, the uncaught bugs or `--table`, unless your
tests affect each other or vary. Then the extra runs that check the new Keep list can find that a
catch was false or hidden, and the report follows them.

## Before you delete a test
"Redundant" only means that a test isn't needed for the planted bugs, when it's run by this command.
It may still catch a kind of bug that isn't under "The bugs that it plants".

### Heed what the report tells you to keep
- **Keep the tests under "Pinned",** as well as those under "Keep".
- **Don't take "No credit" for redundant.** Keep a test that this command can't run, such as one
  that needs a folder listing, and expect the bugs that only it catches to be listed as uncaught.
- **Mend any test under "Kept, but failing when only the smaller suite runs".** A test is only kept
  for what it catches, so one that tidies up after another may be called redundant. To warn you, the
  Keep list is run on the original, in its printed order and in one process. A failure there changes
  neither the choice of tests nor the exit status.
- **If a line ends in "keep its code for", don't delete that function or method.** Delete just its
  row of `parametrize`, unless that's under "Lines to keep". The line names the first test on the
  Keep list that shares the code, or else a pinned one. Tests share their code if they come from one
  written function or method, however it's wrapped. That covers a function's rows, a method that's
  inherited, borrowed or given a second name, and the tests that one factory makes. Two that are
  written separately don't share it, even under the same decorator.
- **Keep the lines under "Lines to keep", even if they belong to a redundant test.** A value that's
  built on import, such as `Money(0)` in a row or in a class's body, can catch a bug by raising or
  by running out of steps. Every test that imports the file gets that catch, since whose value it is
  would be a guess. For each such catch by a test on the Keep list, the report names the innermost
  line of your files that was running outside any function, unless it's in the altered module.

### Check what the report can't tell you
- A test that a kept test calls may be called redundant, so look for calls before you delete it.
- The run of the smaller suite leaves out the tests under "Pinned". It also gives each test fresh
  imports and a fresh `os.environ`, so it doesn't notice a mess in your own modules or in the
  environment.
- The Keep list isn't run as a whole with each bug. If a kept test leaves a patch that only a
  redundant one undoes, the smaller suite can miss a bug, with no warning.
- For a call such as `test_a = make(check)`, it's a guess whether `make` wraps `check` or just uses
  it, unless `check` is written as a test. So "keep its code for" may be missing or wrong.
- "Lines to keep" doesn't list a hang or a crash on import, or a row that's made after the import,
  by `map` or a generator function.
- Running into a limit with a bug is a catch, even by one step. So keep `--steps` well above what
  your slowest test takes, or a bug that only adds a little work will count as caught.

### Check that it ran the tests that your own runner does
- A test that your own runner ignores, such as one with `__test__ = False`, can be kept in place of
  a real one.
- Anything callable whose name starts with `test` is a test, even a mock.
- A test or a class that a file imports only runs in the file where it's written.
- Only the tests that are found on your original code are run. That leaves out a row that only
  appears with a bug, a doctest that `load_tests` adds, and `runTest`. A bug that only those would
  catch is listed as uncaught.
- With a bug, rows are matched by position, so give them an order that's the same in every process.
  `list({"a", "b"})` has none.
- List `conftest.py` on the command line if you have one, since it isn't looked for.
- `pytest_configure` is ignored. So are pytest's settings, its hooks for collecting and reporting,
  and nose's `setup` and `teardown`.
- Tests can't read your files or list your folders. A refused listing costs a test its credit, but
  any other refusal, such as of opening a file, starting `ls` or calling C by `ctypes`, is just an
  error. A test that swallows one can look redundant.
- So can a test that finds no folder to list. Tests run in the folder that you're in, and `__file__`
  is the path that you gave, so give a whole path if a test climbs above it by `.parent`.

### Look out for tests that affect each other, or vary
To save time, your tests share a process for each bug. Each gets your modules imported afresh, a
fresh `os.environ` and fresh filters for warnings, but what it changes elsewhere in the standard
library stays for the next one.
- `logging.basicConfig` at the top of a test file only works for the first test in a process.
- A catch can be false. One catch of each bug, by a kept test, is repeated alone. The others usually
  aren't, so a count such as "catches 4 bugs" can be too high.
- A catch can be hidden, since misses aren't repeated alone. A bug that nothing caught is only run
  again with the tests in the opposite order, and one under "dropping it loses" with the rest of the
  smaller suite. So if tests both before and after yours patch the library in a way that hides a bug
  from it, that bug is listed as uncaught. And if another test catches the bug, one earlier patch is
  enough to hide your test's catch. Either way it can seem to catch nothing, so have tests undo
  their patches.
- The order of a set of strings differs from one process to the next. The repeat also runs the test
  on the original, in the same process, so a test isn't kept for failing by that order alone. But it
  may have credit in one report and none in the next.
- The clock, or anything else that varies within a process, can still get a test kept by chance. A
  test is trusted after two passes on the original and one repeat of a catch.

## The bugs that it plants
| Code | Becomes |
|-|-|
| `<`, `<=`, `>`, `>=` | moved across its boundary, and as a second bug, its opposite |
| `==`, `is`, `in`, `True`, `and`, `min`, `any`, `break` | `!=`, `is not`, `not in`, `False`, `or`, `max`, `all`, `continue`, and the other way round |
| `+`, `*`, `<<`, `&` | `-`, `/`, `>>`, `\|`, and the other way round, also in `+=` and the like |
| `//`, `%`, `**`, `^` | `/`, `//`, `*`, `\|` |
| `not x`, `-x`, `~x` | `x` |
| a number | one more |

A type alias is altered, though a type hint isn't. Some bugs make no difference that any test could
see, so read the uncaught ones before you write tests for them.

## The tests that it runs
A test is a function or a method whose name starts with `test`, and it fails by raising anything but
a skip. It runs in a sandbox, where it can't read or change your files, reach the network or start a
program, and what it prints is dropped. As under unittest and pytest, it sees every kind of warning
that it doesn't filter out itself, but a warning alone fails no test.

**Methods** count if they're in a `unittest.TestCase` or a plain class named `Test…`, even by
inheritance, and are shown as `Class::method`. Each run gets a new instance. Classes and functions
go in the file's order. A TestCase's methods go by name, and a plain class's as written, with the
inherited ones first. A test with subtests is one test: a failing subtest fails it, and a skipped
one skips only itself.

**Set-ups and tear-downs** are optional, and run afresh for each test, after its imports.
- The outer ones come first. They're `setup_module` and `teardown_module` from the test's own file,
  or `setUpModule` and `tearDownModule` in their place, and then a class's (`setUpClass`,
  `setup_class`). Each has a step limit of its own, and isn't counted in the report.
- The inner ones are `setup_function` and `teardown_function` for a function, a method's own
  (`setUp`, `setup_method`) for a method, and fixtures. They count towards the test's steps.
- Apart from fixtures, each may take no argument, or one, which is the module, class or function
  that it's for. Each set-up has its tear-down and its registered clean-ups, and all of them come
  under the test's limits on time and memory.
- A failure or a skip in any of them is the test's own. If several things go wrong, the first
  decides, and is the reason shown.
- If a set-up fails or skips, nothing inside it runs, and neither does its own tear-down. Otherwise,
  short of a hang or a crash, its tear-down runs, with a fresh limit if the test ran out of steps.

**`import pytest`** gets a stand-in, in which these have their usual meanings.
- It has the checks `raises`, `approx`, `fail` and `skip`.
- A test, a class or a file may have the marks `parametrize` (with `ids` and `param`),
  `usefixtures`, `skip`, `skipif` and `xfail`, and your own marks are ignored. Each row of
  `parametrize` is a test, such as `test_fee[11-16]`. `unittest.skip`, `skipIf`, `skipUnless` and
  `expectedFailure` are marks too.
- A `fixture` may have `name`, `scope` and `autouse`, may `yield`, and may use other fixtures. It
  comes from the test's class, its file or a `conftest.py` that you list, nearest first. Whatever
  its scope, it's made afresh for each run.

**Tests that it can't judge** are listed with no credit, and with one of these reasons.

| Reason | When |
|-|-|
| `is marked as skipped`, `is expected to fail` | It's marked so, in either style, and isn't run. |
| `needs tmp_path, which isn't available` | It needs an argument that nothing supplies, or anything else of pytest's. |
| `needs a folder listing, which isn't available` | It's refused one, by `glob`, `os.walk` or any other means. Searching for a module to import doesn't count. |
| `only a plain function can be run as a test` | It's async or a generator. |

A need counts even if the test swallows the error, or only meets it with a bug. What's unavailable
includes pytest's own fixtures, a fixture with `params`, `indirect` rows, the mark `filterwarnings`,
`pytest_plugins`, and hooks that run around tests, such as `pytest_runtest_setup`. If importing a
file needs something unavailable, such as a listing, the command names it and exits with 1.

## What's proved
The command runs your tests to fill in a table of which test caught which bug, and then gives each
test a verdict from that table. The rules below hold whenever it gets as far as a report.

In all of them, "catches" means what the table says. A real run of your suite can differ, in the
ways that "Before you delete a test" gives.

These are proved of the verdicts, for any table:
- The tests on the Keep list catch every bug that the full suite caught.
- "Dropping it loses" names at least one bug, and exactly those that no other kept test catches. For
  an unpinned test, it leaves out those that any pinned test catches. So an unpinned test is only
  kept for a bug that no pinned test catches.
- A pinned test is never called redundant.
- "Is covered by" names only kept tests, which between them catch all that the test does.
- "Catches the same bugs as" is exact, and names a test that's kept, pinned or covered. If an
  unpinned test catches some bugs, and just the same ones as a pinned test, it names a pinned one.
- "Catches nothing" is said of exactly the unpinned tests that have credit and no catch.
- A test without credit catches nothing, and is never kept or called redundant.
- The uncaught bugs are exactly those that no test with credit fails on.
- If a redundant test is found to share its code with kept tests, "keep its code for" names the
  first of them. Finding shared code is only tested. That the words reach the report, and that they
  name a pinned test if no kept one has the code, are only tested too.
- Of the catches that are recorded as made on import, "Lines to keep" has just those by tests on the
  Keep list, outside the altered module. Finding and recording each one's line are only tested, and
  so is the order of the rows.
- Grouping the tests that catch the same bugs loses no test, and no two groups catch the same bugs.

These are proved of the table:
- Each file after the first is searched for tests, and all that are found go on one list. Finding
  them, and that the whole list reaches the table, are only tested.
- Just the tests that you name are pinned, and no test is run unless each name matches one. That
  those names are the ones in the report is only tested.
- A test only has credit if it passed on the original, both alone and in a run with all the others
  that have credit. It only lacks credit if it failed there or didn't run, or if it needed something
  unavailable, there or with a bug. A run that's long, clutters memory, hangs or crashes goes on in
  new processes, and how it's split is only tested.
- Each catch comes from a run in which that test failed with that bug, and each miss by a test with
  credit from one in which it passed or didn't run. A hang or a crash only counts against a test
  that ran alone.
- A test is only kept or called redundant if, on the original and with each bug, it had a run in
  which it needed nothing unavailable. Noticing a need, such as a refused listing, is only tested.
- The tests only ever run on your own files, with the module either as it is or as one bug's
  version, which is the original with just that bug's piece of text replaced.

This is proved of the warning that the smaller suite fails:
- Unless it's empty, the final Keep list is run on the original, in its order, in one process and
  with no other test. If that run finishes, each kept test is recorded with its result there. If it
  hangs or crashes, at least one is recorded as not passing. Finding which is only tested.

The proofs start at Python's answers, and stop at the verdicts, before they're put into words. They
don't show that the command ends.

## What's checked on every run
It's proved that nothing gets past these three checks.
- Each altered version has exactly one change. The very text that the tests get is parsed again, and
  is only used if the outline of its syntax tree differs from the original's in one entry. Python's
  making of the outline is only tested, and so is that good versions aren't left out.
- Each caught bug is caught again by a test on the Keep list, alone in a new process. Unless that
  hangs or crashes, the test also has to pass on the original and fail with the bug in one process.
- Each bug under "dropping it loses" is run with the rest of the smaller suite, without that test,
  and each of them has to miss it, either there or alone.

## What's only tested
- All of the Python is only tested. It proposes the bugs, finds the tests, stands in for pytest,
  runs each test with its set-ups, fixtures and tear-downs, and says whether it passed. The stand-in
  is tested against cases written by hand, and hasn't been compared with pytest itself.
- So are the limits, noticing that Python has hung or crashed, and finding what had gone wrong
  before that.
- Tests show that earlier tests' memory doesn't count against a later one, and which warnings a test
  sees.
- They show that the sandbox keeps a test from reading or changing your files, reaching the network
  or starting a program, and that what it prints is dropped.
- They show that uncaught bugs are run again in the opposite order, and that cheaper tests are
  preferred.
- They show that pinning leaves the table as it was, and that a bug which an unpinned test is kept
  for is run again with the pinned tests off the Keep list.
- Reading the files and wording the report are only tested. That covers its names, numbers and
  counts, the rows of the warning, the code that it shows for each bug, and `--table`.
