import ./catches { Row }

// Makes a table from each test's steps and the bugs that it fails on.
fn table_of(bug_count: Size, tests: [(Int, List<Int>)]) -> Table {
  rows = tests.map(((steps, bugs)) => Row { passes_original: true, steps, fails_on: Set.of(bugs) })
  Table(rows, bug_count)
}

test "nothing is kept if nothing is caught" {
  expect choose(table_of(0, [])).is_empty()
  expect choose(table_of(2, [(1, []), (1, [])])).is_empty()
}

test "one broad test replaces several narrow ones" {
  expect choose(table_of(3, [(1, [0]), (1, [1]), (9, [0, 1, 2]), (1, [2])])) == [2]
}

test "the cheaper of two equally useful tests is kept" {
  expect choose(table_of(2, [(9, [0, 1]), (3, [0, 1])])) == [1]
  expect choose(table_of(3, [(1, [0, 1]), (9, [0, 2]), (3, [1, 2])])) == [0, 2]
}

test "the first pick is dropped when later picks make it unnecessary" {
  tests: List<(Int, List<Int>)> = [
    (1, [0, 1, 2, 3]),
    (1, [0, 1, 4]),
    (1, [2, 3, 5]),
    (2, [4]),
    (2, [5]),
  ]
  expect choose(table_of(6, tests)) == [1, 2]
}

test "a test that fails on the original doesn't replace one that works" {
  broken = Row { passes_original: false, steps: 0, fails_on: Set.of([0, 1]) }
  working = Row { passes_original: true, steps: 9, fails_on: Set.of([0]) }
  expect choose(Table([broken, working], 2)) == [1]
}

// Each byte is one test's row, with a bit for each bug.
fn bugs_caught(masks: [u8], suite: [Int]) -> u8 {
  var caught: u8 = 0
  for test in suite { caught |= masks[test] }
  caught
}

test "the suite is complete and has no spare test, by a model in bits" (masks: List<u8>) {
  bugs: List<Int> = [0, 1, 2, 3, 4, 5, 6, 7]
  results = table_of(8, masks.map(mask => (1, bugs.filter(bug => ((mask >> bug) & 1) == 1))))
  suite = choose(results)
  all_caught = bugs_caught(masks, results.tests())
  expect bugs_caught(masks, suite) == all_caught
  for dropped in suite {
    expect bugs_caught(masks, suite.filter(test => test != dropped)) != all_caught
  }
}
