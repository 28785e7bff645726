# Which Tests Earn Their Keep

`earn-keep` plants small bugs in a Python module, one at a time, and runs your tests against each.
From which test caught which bug, it picks a smaller suite, says why each of the other tests is
redundant, and lists the bugs that nothing caught. It changes none of your files.

Building it takes Python 3.11 or later and a C compiler. Keep the folder out/ together.

    stet release -o out/earn-keep
    out/earn-keep example/shipping.py example/test_shipping.py

```text
The full suite catches 14 of 17 bugs, with 7 tests and 15 steps.
The smaller suite catches the same, with 3 tests and 10 steps.

Keep (3):
  test_heavy_parcel           catches 10 bugs  dropping it loses #4 #5 #6 #7 #8
  test_large_order_is_free    catches 4 bugs   dropping it loses #15
  test_express_is_never_free  catches 6 bugs   dropping it loses #16 #17

Redundant (3):
  test_light_parcel          is covered by test_heavy_parcel
  test_another_light_parcel  catches the same bugs as test_light_parcel
  test_is_documented         catches nothing

No credit, for failing on the original (1):
  test_old_price  AssertionError (test_shipping.py, line 31)

Bugs that nothing caught (3):
  #2   shipping.py:6:11   `grams > 1000` -> `grams >= 1000` in `while grams > 1000:`
  #11  shipping.py:13:8   `order_cents >= 5000` -> `order_cents > 5000` in `if order_cents >= 5000 and not express:`
  #13  shipping.py:13:23  `5000` -> `5001` in `if order_cents >= 5000 and not express:`
```

The first file is the module to alter. The others hold tests, or anything else that has to be
imported, and `shipping.py` is imported as `shipping`. A test is a function or a method whose name
starts with `test`, and it fails by raising anything but a skip. Suites written for unittest or
pytest run as they stand, with nothing to install, as described below. Apart from that, only the
standard library is there. As under those runners, a test sees every kind of warning that it doesn't
filter out itself. A warning alone fails no test, and is never printed.

| Option | Default | What it does |
|-|-|-|
| `--table` | | Also prints what each test catches, with equivalent tests merged, and every bug |
| `--pin NAME` | | Names a test that stays anyway, so its catches count first. You can give it several times |
| `--steps N` | 100000 | Limits a test's steps. A step is a call or a turn of a loop in your files |
| `--timeout TIME` | 10s | Limits a test's time, for work that takes no steps, such as `10 ** 10 ** 10` |
| `--memory MB` | 1024 | Limits the memory of the process that a test runs in, apart from what earlier tests left there |

Running into a limit with a bug is a catch, even by one step. So keep `--steps` well above what your
slowest test takes, or a bug that only adds a little work will count as caught.

If each import of your files leaves memory that can't be freed, as by adding a handler to `logging`,
a process that runs several tests can grow beyond `--memory`.

It exits with 0 after a report, 1 if the files can't be used, a pin matches no test or the report
can't be written, and 2 for a wrong command line. On four cores, 240 bugs and 200 tests took 13
seconds, and 1,200 bugs and 500 tests took 120.

No test can be dropped from the smaller suite without losing a bug, but it isn't always the smallest
suite that would do.

## Pinning the tests that stay anyway
If a test has to stay whatever it catches, give `--pin` its whole name, just as the report shows it,
such as `TestFee::test_large` or `'test_fee[10-0]'`. If a name matches no test, the command says so
and exits with 1, before any test is run.

A pinned test is never called redundant. Pinned tests' catches count first, and the other tests are
only chosen for the bugs that are left. With `--pin test_heavy_parcel --pin test_is_documented`, the
report above has:

```text
Keep (3):
  test_heavy_parcel           catches 10 bugs  dropping it loses #4 #5 #6 #7 #8; pinned
  test_large_order_is_free    catches 4 bugs   dropping it loses #15
  test_express_is_never_free  catches 6 bugs   dropping it loses #16 #17

Pinned, to keep beside the smaller suite (1):
  test_is_documented  catches 0 bugs
```

- **Keep the tests in both lists.** Dropping any test from the smaller suite has to lose a bug, so a
  pinned test that it doesn't need is listed apart. That test isn't in the summary's count of the
  smaller suite, or in the run that's described under "When the smaller suite fails".
- For an unpinned test, "dropping it loses" leaves out the bugs that any pinned test catches.
- An unpinned test that catches some bugs, and just the same ones as a pinned test, is said to catch
  the same bugs as that test, even if it's cheaper or comes earlier.
- Pinning gives no credit. A pinned test that has none is listed under "No credit", as usual.
- Pinning doesn't change what a test catches, the uncaught bugs or `--table`, unless your tests
  affect each other or vary. Then the extra runs that check the new Keep list can find that a catch
  was false or hidden, and the report follows them.

## Set-up and tear-down
Every run of a function, after its fresh imports, goes in this order: `setup_module`,
`setup_function`, the test, `teardown_function`, `teardown_module`.
- Each is optional, and only those of the test's own file are called. `setUpModule` and
  `tearDownModule`, where present, take the place of the first and the last.
- Each may take no argument, or one: the test's module for the outer two, and the test's function
  for the inner two.
- A failure or a skip in any of them is the test's own. If several things go wrong, the first
  decides, and is the reason shown.
- If a set-up fails or skips, nothing inside it runs, and neither does its own tear-down. Otherwise,
  short of a hang or a crash, its tear-down runs, with a fresh limit if the test ran out of steps.
- The inner two count towards the test's steps. The outer two each have a step limit of their own,
  and aren't counted in the report. All four come under the test's limits on time and memory.

## Classes
In a `unittest.TestCase`, or a plain class named `Test…`, each method named `test…` is a test, shown
as `Class::method`. Inherited methods count. Classes and functions go in the file's order. A
TestCase's methods go by name, and a plain class's as written, with the inherited ones first.
- Each run gets a new instance. Inside the module's set-up comes the class's (`setUpClass`,
  `setup_class`), which is an outer one, and then the method's (`setUp`, `setup_method`), which is
  an inner one. Each has its tear-down and its registered clean-ups. `setup_function` and
  `teardown_function` aren't called for methods.
- A test with subtests is one test. A failing subtest fails it, and a skipped one skips only itself.
- `unittest.skip`, `skipIf`, `skipUnless` and `expectedFailure` are marks, like pytest's.

## Suites for pytest
`import pytest` gets a stand-in, in which these have their usual meanings.

| Kind | Supported |
|-|-|
| Checks | `raises`, `approx`, `fail`, `skip` |
| Marks, on a test, a class or a file | `parametrize` (with `ids` and `param`), `usefixtures`, `skip`, `skipif`, `xfail`. Your own are ignored |
| `fixture` | `name`, `scope`, `autouse`, `yield`, and using other fixtures |

- Each row of `parametrize` is a test, such as `test_fee[11-16]`. With a bug, rows are matched by
  position, so give them an order that's the same in every process. `list({"a", "b"})` has none.
- A fixture comes from the test's class, its file, or a `conftest.py` that you list, nearest first.
  **List `conftest.py` if you have one,** since it isn't looked for. Whatever its scope, a fixture is
  made afresh for each run, and counts as an inner set-up and tear-down.
- pytest's settings, its hooks for collecting and reporting, `__test__`, and nose's `setup` and
  `teardown` are ignored.

These tests are listed with no credit:

| Reason | When |
|-|-|
| `is marked as skipped`, `is expected to fail` | It's marked so, in either style. It isn't run |
| `needs tmp_path, which isn't available` | It needs an argument that nothing supplies, or anything else of pytest's, even if it swallows the error or only needs it with a bug |
| `needs a folder listing, which isn't available` | It's refused one, as described below |
| `only a plain function can be run as a test` | It's async or a generator |

What's unavailable includes pytest's own fixtures, a fixture with `params`, `indirect` rows, the mark
`filterwarnings`, `pytest_plugins`, and hooks that run around tests, such as `pytest_runtest_setup`.
If importing a file needs something unavailable, the command names it and exits with 1.

## Tests that read files
Tests can't read your files or list your folders. One that's refused a listing, by `glob`, `os.walk`
or any other means, has no credit, even if the error is swallowed. Keep it, and expect the bugs that
only it catches to be listed as uncaught. If importing a file is refused one, the command says so
and exits with 1. Searching for a module to import doesn't count.
- Any other refusal, such as of opening a file or starting `ls`, is just an error, and so is that of
  a call straight to C by `ctypes`. **A test that swallows one can still look redundant.**
- So can one that finds no folder to list. Tests run in the folder that you're in, and `__file__` is
  the path that you gave, so give a whole path if a test climbs above it by `.parent`.

## Shared code
Tests share their code if they come from one written function or method, however it's wrapped. That
covers the rows of a function, a method that's inherited, borrowed or given a second name, and the
tests that one factory makes. Two that are written separately don't, even under the same decorator.
For a call such as `test_a = make(check)`, it's a guess whether `make` wraps `check` or just uses
it, unless `check` is written as a test.

If a redundant test shares its code with a kept one, its line names the first such test on the Keep
list. If there's none, it names a pinned test that has the same code. Delete its row, then, unless
that's under "Lines to keep", but don't delete the function or the method.

```text
  test_fee[20-25]  is covered by test_fee[11-16]; keep its code for test_fee[11-16]
```

## Lines to keep
A value that's built as a file is imported, such as `Money(0)` in a row of `parametrize` or in a
class's body, can catch a bug by raising. Every test that imports the file gets that catch, since
whose value it is would be a guess. So its own row or class may be called redundant.

```text
Lines to keep, for what they catch on import (2):
  test_money.py:5  catches #2
  test_money.py:6  catches #1 #3
```

**Keep these lines, even if they belong to a redundant test.** For each bug that a test on the Keep
list catches by an error during its imports, the report names the innermost line of your files that
was running outside any function's body. It leaves out the lines of the module that's altered.
- **A hang or a crash on import isn't listed,** though running out of steps is.
- Nor is a row that's made after the import, by `map` or a generator function.

## The bugs
| Code | Becomes |
|-|-|
| `<`, `<=`, `>`, `>=` | moved across its boundary, and as a second bug, its opposite |
| `==`, `is`, `in`, `True`, `and`, `min`, `any`, `break` | `!=`, `is not`, `not in`, `False`, `or`, `max`, `all`, `continue`, and the other way round |
| `+`, `*`, `<<`, `&` | `-`, `/`, `>>`, `\|`, and the other way round, also in `+=` and the like |
| `//`, `%`, `**`, `^` | `/`, `//`, `*`, `\|` |
| `not x`, `-x`, `~x` | `x` |
| a number | one more |

Some bugs make no difference that any test could see, so read the uncaught ones before you write
tests for them. And a redundant test may still catch a kind of bug that isn't in this table.

## Tests that affect each other, or vary
To save time, your tests share a process for each bug. Each gets your modules imported afresh, a
fresh `os.environ` and fresh filters for warnings, but what it changes elsewhere in the standard
library stays for the next one.
- **A false catch.** One catch of each bug, by a kept test, is repeated alone. The others usually
  aren't, so a count such as "catches 4 bugs" can be too high.
- **A hidden catch.** Misses aren't repeated alone. A bug that nothing caught is only run again with
  the tests in the opposite order, and one under "dropping it loses" with the rest of the smaller
  suite. So if tests both before and after yours patch the library in a way that hides a bug from
  it, that bug is listed as uncaught. And if another test catches the bug, one earlier patch is
  enough to hide your test's catch. Either way it can seem to catch nothing, so have tests undo
  their patches.
- **The order of a set of strings** differs from one process to the next. The repeat also runs the
  test on the original, in the same process, so a test isn't kept for failing by that order alone.
  But it may have credit in one report and none in the next.
- **The clock,** or anything else that varies within a process, can still get a test kept by chance.
  A test is trusted after two passes on the original and one repeat of a catch.

## When the smaller suite fails
A test is only kept for what it catches, so one that tidies up after another may be redundant. To
warn you, the final Keep list is run on the original, in its printed order and in one process. Any
test that doesn't pass there is listed straight after Keep. The choice of tests and the exit status
stay the same, so mend that before you delete the rest.

```text
Kept, but failing when only the smaller suite runs (1):
  test_double  AssertionError (test_calc.py, line 8)
```

- A test that a kept test calls may be redundant too, and **the warning doesn't cover that,** since
  its function is still there in this run. Look for calls of a test before you delete it.
- Each test still gets fresh imports and a fresh `os.environ`, so a mess that's left in your own
  modules or in the environment isn't noticed either.

## What's proved
The command runs your tests to fill in a table of which test caught which bug, and then gives each
test a verdict from that table. The rules below hold whenever it gets as far as a report.

In all of them, "catches" means what the table says, and a real run of your suite can differ:
- The table only has the tests that the command finds on your original code. It has no row of
  `parametrize` that only appears with a bug, no doctest that `load_tests` adds, and no `runTest`. A
  bug that only those would catch is listed as uncaught.
- It isn't checked that the Keep list still catches each bug when it's run as a whole. If a kept
  test leaves a patch that only a redundant one undoes, the smaller suite can miss a bug, with no
  warning.

Of the verdicts, for any table:
- The tests on the Keep list catch every bug that the full suite caught.
- "Dropping it loses" names at least one bug, and exactly those that no other kept test catches. For
  an unpinned test, it leaves out those that any pinned test catches. So an unpinned test is only
  kept for a bug that no pinned test catches.
- A pinned test is never called redundant.
- "Is covered by" names only kept tests, which between them catch all that the test does.
- "Catches the same bugs as" is exact, and names a test that's kept, pinned or covered. If an
  unpinned test catches some bugs, and just the same ones as a pinned test, it names a pinned one.
- "Catches nothing" is said of exactly the unpinned tests that have credit and no catch.
- A test without credit catches nothing, and is never kept or called redundant.
- The uncaught bugs are exactly those that no test with credit fails on.
- If a redundant test is found to share its code with kept tests, "keep its code for" names the
  first of them. Finding shared code is only tested. That the words reach the report, and that they
  name a pinned test if no kept one has the code, are only tested too.
- Of the catches that are recorded as made on import, "Lines to keep" has just those by tests on the
  Keep list, outside the altered module. Finding and recording each one's line are only tested, and
  so is the order of the rows.
- Grouping the tests that catch the same bugs loses no test, and no two groups catch the same bugs.

Of the table:
- Each file after the first is searched for tests, and all that are found go on one list. Finding
  them, and that the whole list reaches the table, are only tested.
- Just the tests that you name are pinned, and no test is run unless each name matches one. That
  those names are the ones in the report is only tested.
- A test only has credit if it passed on the original, both alone and in a run with all the others
  that have credit. It only lacks credit if it failed there or didn't run, or if it needed something
  unavailable, there or with a bug. A run that's long, clutters memory, hangs or crashes goes on in
  new processes, and how it's split is only tested.
- Each catch comes from a run in which that test failed with that bug, and each miss by a test with
  credit from one in which it passed or didn't run. A hang or a crash only counts against a test
  that ran alone.
- A test is only kept or called redundant if, on the original and with each bug, it had a run in
  which it needed nothing unavailable. Noticing a need, such as a refused listing, is only tested.
- The tests only ever run on your own files, with the module either as it is or as one bug's
  version, which is the original with just that bug's piece of text replaced.

Of the warning that the smaller suite fails:
- Unless it's empty, the final Keep list is run on the original, in its order, in one process and
  with no other test. If that run finishes, each kept test is recorded with its result there. If it
  hangs or crashes, at least one is recorded as not passing. Finding which is only tested.

The proofs start at Python's answers, and stop at the verdicts, before they're put into words. They
don't show that the command ends.

## What's checked on every run
It's proved that nothing gets past these three checks.
- Each altered version has exactly one change. The very text that the tests get is parsed again, and
  is only used if the outline of its syntax tree differs from the original's in one entry. Python's
  making of the outline is only tested, and so is that good versions aren't left out.
- Each caught bug is caught again by a test on the Keep list, alone in a new process. Unless that
  hangs or crashes, the test also has to pass on the original and fail with the bug in one process.
- Each bug under "dropping it loses" is run with the rest of the smaller suite, without that test,
  and each of them has to miss it, either there or alone.

## What's only tested
- All of the Python, which proposes the bugs, finds the tests, stands in for pytest, runs each test
  with its set-ups, fixtures and tear-downs, and says whether it passed. The stand-in is tested
  against cases written by hand, and hasn't been compared with pytest itself.
- The limits, noticing that Python has hung or crashed, and finding what had gone wrong before that.
- That earlier tests' memory doesn't count against a later one, and which warnings a test sees.
- The sandbox: that a test can't read or change your files, reach the network or start a program,
  and that what it prints is dropped.
- Running uncaught bugs again in the opposite order, and preferring cheaper tests.
- That pinning leaves the table as it was, and that a bug which an unpinned test is kept for is run
  again with the pinned tests off the Keep list.
- Reading the files, and wording the report: its names, numbers and counts, the rows of the warning,
  the code that it shows for each bug, and `--table`.
