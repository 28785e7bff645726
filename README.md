# Which Tests Earn Their Keep

`earn-keep` plants small bugs in a Python module, one at a time, and runs your tests against each.
From which test caught which bug, it picks a smaller suite, says why each of the other tests is
redundant, and lists the bugs that nothing caught. It changes none of your files.

Building it takes Python 3.11 or later and a C compiler. Keep the folder out/ together.

    stet release -o out/earn-keep
    out/earn-keep example/shipping.py example/test_shipping.py

```text
The full suite catches 14 of 17 bugs, with 7 tests and 15 steps.
The smaller suite catches the same, with 3 tests and 10 steps.

Keep (3):
  test_heavy_parcel           catches 10 bugs  dropping it loses #4 #5 #6 #7 #8
  test_large_order_is_free    catches 4 bugs   dropping it loses #15
  test_express_is_never_free  catches 6 bugs   dropping it loses #16 #17

Redundant (3):
  test_light_parcel          is covered by test_heavy_parcel
  test_another_light_parcel  catches the same bugs as test_light_parcel
  test_is_documented         catches nothing

No credit, for failing on the original (1):
  test_old_price  AssertionError (test_shipping.py, line 31)

Bugs that nothing caught (3):
  #2   shipping.py:6:11   `grams > 1000` -> `grams >= 1000` in `while grams > 1000:`
  #11  shipping.py:13:8   `order_cents >= 5000` -> `order_cents > 5000` in `if order_cents >= 5000 and not express:`
  #13  shipping.py:13:23  `5000` -> `5001` in `if order_cents >= 5000 and not express:`
```

The first file is the module to alter. The others hold tests, or anything else that has to be
imported, and `shipping.py` is imported as `shipping`. A test is a function with no arguments whose
name starts with `test`, and it fails by raising. Only the standard library is there, so no pytest.

| Option | Default | What it does |
|-|-|-|
| `--table` | | Also prints what each test catches, with equivalent tests merged, and every bug |
| `--steps N` | 100000 | Limits a test's steps. A step is a call or a turn of a loop in your files |
| `--timeout TIME` | 10s | Limits a test's time, for work that takes no steps, such as `10 ** 10 ** 10` |
| `--memory MB` | 1024 | Limits the memory of the process that a test runs in |

It exits with 0 after a report, 1 if the files can't be used, and 2 for a wrong command line. On
four cores, 260 bugs and 200 tests took 8 seconds, and 1,300 bugs and 500 tests took 85.

## The bugs
| Code | Becomes |
|-|-|
| `<`, `<=`, `>`, `>=` | moved across its boundary, and as a second bug, its opposite |
| `==`, `is`, `in`, `True`, `and`, `min`, `any`, `break` | `!=`, `is not`, `not in`, `False`, `or`, `max`, `all`, `continue`, and the other way round |
| `+`, `*`, `<<`, `&` | `-`, `/`, `>>`, `\|`, and the other way round, also in `+=` and the like |
| `//`, `%`, `**`, `^` | `/`, `//`, `*`, `\|` |
| `not x`, `-x`, `~x` | `x` |
| a number | one more |

Some bugs make no difference that any test could see, so read the uncaught ones before you write
tests for them. And a redundant test may still catch a kind of bug that isn't in this table.

## What's proved
For any table of catches:
- The smaller suite catches every bug that the full suite caught, and dropping any test from it
  loses at least one.
- A test that's recorded as failing on the original catches nothing, and is never kept.
- The uncaught bugs are exactly those that no test with credit fails on.
- Merging loses no row and leaves no two equivalent ones, and tests are only called the same if
  they catch exactly the same bugs.

## What's checked on every run
- Each altered version has exactly one change. Its text is parsed again, and it's only used if the
  outline of its syntax tree differs from the original's in one entry. That comparison is proved,
  and Python's making of the outline is only tested.
- Each caught bug is caught again by a test of the smaller suite, alone in a new process.

## What's only tested
All of the Python, which proposes the bugs, finds the tests and runs them. So are filling in the
table, the limits and the sandbox, preferring cheaper tests, the lists after "is covered by" and
"dropping it loses", and printing the report.
