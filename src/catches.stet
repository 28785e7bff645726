// The table of which test caught which bug. Tests and bugs are known by their positions.

pub data Catch { test: Int, bug: Int }

// What one test did.
pub data Row {
  has_credit: Bool,  // It passes on the original, and needs nothing unavailable, even with a bug.
  steps: Int,        // This is the test's cost on the original.
  fails_on: Set<Int>,
  is_pinned: Bool = false,  // The user keeps this test, whatever it catches.
}

pub type Table { pub readonly rows: List<Row>, pub readonly bug_count: Size }

pub fn Table.new(take rows: List<Row>, bug_count: Size) -> Table { Table { rows, bug_count } }

pub fn Table.catches(self, test: Int, bug: Int) -> Bool {
  // A test without credit catches nothing.
  claim if result { @rows[test].has_credit }

  // Any other test catches just the bugs that it fails on.
  claim if 0 <= test < @rows.size and 0 <= bug < @bug_count and @rows[test].has_credit {
    result == @rows[test].fails_on.has(bug)
  }

  0 <= bug < @bug_count
    and @rows.get(test) is some(row)
    and row.has_credit
    and row.fails_on.has(bug)
}

fn positions(count: Size) -> List<Int> {
  claim every position in 0..count { result.has(position) }
  claim result.size == count and every position in 0..count { result[position] == position }

  List.filled_by(count, position => position)
}

pub fn Table.tests(self) -> List<Int> { positions(@rows.size) }

pub fn Table.bugs(self) -> List<Int> { positions(@bug_count) }

pub fn Table.caught_by(self, test: Int) -> List<Int> {
  claim every bug: Int { result.has(bug) == @catches(test, bug) }

  @bugs().filter(bug => @catches(test, bug))
}

pub fn Table.uncaught(self) -> List<Int> {
  // A bug is listed exactly if every test either passes with it or has no credit.
  claim every bug in 0..@bug_count {
    result.has(bug) == every row in @rows { not (row.has_credit and row.fails_on.has(bug)) }
  }

  var bugs = List<Int>()
  for bug in 0..@bug_count {
    if not any test in 0..@rows.size { @catches(test, bug) } { bugs.push(bug) }
  }

  bugs
}

pub fn Table.pinned(self) -> List<Int> {
  claim every test: Int {
    result.has(test) == (0 <= test < @rows.size and @rows[test].is_pinned)
  }

  @tests().filter(test => @rows[test].is_pinned)
}

pub fn Table.is_caught_by_pinned(self, bug: Int) -> Bool {
  any test in 0..@rows.size { @rows[test].is_pinned and @catches(test, bug) }
}

// Returns the table as if nothing caught the bugs that pinned tests catch.
pub fn Table.beyond_pinned(self) -> Table {
  claim result.bug_count == @bug_count and result.rows.size == @rows.size
  claim every test: Int {
    every bug: Int {
      result.catches(test, bug) == (@catches(test, bug) and not @is_caught_by_pinned(bug))
    }
  }

  taken = Set.of(@pinned().flat_map(test => @caught_by(test)))
  prove every bug: Int { taken.has(bug) == @is_caught_by_pinned(bug) }
  Table(@rows.map(row => Row { ..row, fails_on: row.fails_on.difference(taken) }), @bug_count)
}

pub fn Table.are_equivalent(self, first: Int, second: Int) -> Bool {
  every bug in 0..@bug_count { @catches(first, bug) == @catches(second, bug) }
}

// Returns the test that stands for each set of equivalent rows, which is its first in this order:
// pinned tests before the others, then the cheapest, and then the earliest.
pub fn Table.merged(self) -> List<Int> {
  // No row is lost in merging, and no two equivalent rows are left.
  claim every test in 0..@rows.size {
    any leader in result { @are_equivalent(test, leader) }
  }

  claim every i in 0..result.size {
    every j in 0..i { not @are_equivalent(result[i], result[j]) }
  }

  // A pinned test is only merged into a pinned one.
  claim every test in 0..@rows.size {
    if @rows[test].is_pinned {
      any leader in result { @pinned().has(leader) and @are_equivalent(test, leader) }
    }
  }

  spec pinned = @cheapest_first(@pinned())
  order = @cheapest_first(@pinned()) + @cheapest_first(@tests())
  prove every test in 0..@rows.size { order.has(test) }

  var leaders = List<Int>()
  for at, test in order {
    invariant if at <= pinned.size {
      every leader in leaders { pinned.has(leader) }
    }

    invariant every done in 0..at {
      any leader in leaders {
        @are_equivalent(order[done], leader) and (done >= pinned.size or pinned.has(leader))
      }
    }

    if not leaders.any(leader => @are_equivalent(test, leader)) { leaders.push(test) }
  }

  leaders
}

fn Table.cheapest_first(self, tests: [Int]) -> List<Int> {
  claim every test: Int { result.has(test) == tests.has(test) }

  tests.sorted_by(test => @rows[test].steps)
}
