import ./helpers/builders { pinned, row }

// Makes a table from each test's steps and the bugs that it fails on.
fn table_of(bug_count: Size, tests: [(Int, List<Int>)], pins: [Int] = []) -> Table {
  var rows = tests.map(((steps, bugs)) => row(bugs, steps))
  for test in pins { rows[test].is_pinned = true }
  Table(rows, bug_count)
}

test "nothing is kept if nothing is caught" {
  expect choose(table_of(0, [])).is_empty()
  expect choose(table_of(2, [(1, []), (1, [])])).is_empty()
}

test "one broad test replaces several narrow ones" {
  expect choose(table_of(3, [(1, [0]), (1, [1]), (9, [0, 1, 2]), (1, [2])])) == [2]
}

test "the cheaper of two equally useful tests is kept" {
  expect choose(table_of(2, [(9, [0, 1]), (3, [0, 1])])) == [1]
  expect choose(table_of(3, [(1, [0, 1]), (9, [0, 2]), (3, [1, 2])])) == [0, 2]
}

test "the first pick is dropped when later picks make it unnecessary" {
  tests: List<(Int, List<Int>)> = [
    (1, [0, 1, 2, 3]),
    (1, [0, 1, 4]),
    (1, [2, 3, 5]),
    (2, [4]),
    (2, [5]),
  ]
  expect choose(table_of(6, tests)) == [1, 2]
}

test "a test that fails on the original doesn't replace one that works" {
  broken = row([0, 1], steps: 0, has_credit: false)
  working = row([0], steps: 9)
  expect choose(Table([broken, working], 2)) == [1]
}

test "a pinned test is kept in place of a cheaper or a broader one" {
  expect choose(table_of(2, [(1, [0, 1]), (9, [0, 1])], pins: [1])) == [1]
  expect choose(table_of(3, [(1, [0, 1, 2]), (9, [0, 1]), (9, [2])], pins: [1, 2])) == [1, 2]
}

test "other tests are only compared on the bugs that no pinned test catches" {
  expect choose(table_of(3, [(3, [0, 1, 2]), (2, [2]), (9, [0, 1])], pins: [2])) == [1, 2]
  expect choose(table_of(3, [(2, [2]), (2, [0, 1, 2]), (9, [0, 1])], pins: [2])) == [0, 2]
}

test "a pinned test with no bug of its own is left out of the smaller suite" {
  expect choose(table_of(1, [(1, []), (1, [0])], pins: [0])) == [1]
  expect choose(table_of(2, [(1, [0]), (9, [0, 1])], pins: [0])) == [1]
}

test "of pinned tests that catch the same bugs, the cheaper is kept, and then the earlier" {
  expect choose(table_of(1, [(1, [0]), (9, [0]), (3, [0]), (3, [0])], pins: [1, 2, 3])) == [2]
}

test "a pinned test that fails on the original doesn't replace one that works" {
  broken = pinned(row([0], steps: 0, has_credit: false))
  working = row([0], steps: 9)
  expect choose(Table([broken, working], 1)) == [1]
}

// Each byte is one test's row, with a bit for each bug.
fn bugs_caught(masks: [u8], suite: [Int]) -> u8 {
  var caught: u8 = 0
  for test in suite { caught |= masks[test] }
  caught
}

test "the suite is complete and has no spare test, by a model in bits" (masks: List<u8>) {
  bugs: List<Int> = [0, 1, 2, 3, 4, 5, 6, 7]
  results = table_of(8, masks.map(mask => (1, bugs.filter(bug => ((mask >> bug) & 1) == 1))))
  suite = choose(results)
  all_caught = bugs_caught(masks, results.tests())
  expect bugs_caught(masks, suite) == all_caught
  for dropped in suite {
    expect bugs_caught(masks, suite.filter(test => test != dropped)) != all_caught
  }
}

data MadeUp { mask: u8, steps: FewSteps, is_pinned: Bool }
type FewSteps = Int where 1 <= it <= 3

fn table_in_bits(tests: [MadeUp], ignored: u8, pins: [Int]) -> Table {
  bugs: List<Int> = [0, 1, 2, 3, 4, 5, 6, 7]
  rows = tests.map(
    test => (Int(test.steps), bugs.filter(bug => (((test.mask & ~ignored) >> bug) & 1) == 1))
  )
  table_of(8, rows, pins)
}

test "other tests are chosen as if the pinned tests' bugs weren't there" (tests: List<MadeUp>) {
  masks = tests.map(test => test.mask)
  all = List.filled_by(tests.size, test => test)
  pins = all.filter(test => tests[test].is_pinned)
  suite = choose(table_in_bits(tests, ignored: 0, pins))
  others = choose(table_in_bits(tests, ignored: bugs_caught(masks, pins), pins: []))
  expect suite.filter(test => not pins.has(test)) == others
  expect bugs_caught(masks, suite) == bugs_caught(masks, all)
  for dropped in suite {
    expect bugs_caught(masks, suite.filter(test => test != dropped)) != bugs_caught(masks, all)
  }
}
