// What the runs have shown so far, from which the table is made.
import ./catches { Catch, Row, Table }
import ./runner { Line, Outcome }

// A test's standing is its pass on the original, or else the reason that it has no credit. A catch
// has a line if its latest run failed on import.
pub type Ledger { pub readonly standings: List<Outcome>, pub readonly catches: Map<Catch, Line?> }

// What some runs with bugs showed, besides the misses.
pub data Findings { catches: Map<Catch, Line?> = Map(), needs: List<Need> = [] }

// Something unavailable that the test at this position asked for.
pub data Need { test: Int, name: Text }

pub fn Ledger.new(take on_original: List<Outcome>) -> Ledger {
  Ledger { standings: on_original, catches: Map() }
}

pub fn Ledger.set_line(edit self, repeated: Catch, import_line: Line?) {
  edit line = @catches.get(repeated) else panic("only a catch in the ledger is repeated")
  line = import_line
}

pub fn Ledger.strike(edit self, false_catch: Catch) { _ = @catches.swap_remove(false_catch) }

pub fn Ledger.withdraw_credit(edit self, test: Int, take reason: Outcome) {
  @standings[test] = reason
}

// A test that needs something unavailable with a bug loses its credit, since there's no telling
// whether it would have caught that bug.
pub fn Ledger.enter(edit self, findings: Findings) {
  claim every each: Catch {
    @catches.has(each) == ((old @catches).has(each) or findings.catches.has(each))
  }

  claim @standings.size == old @standings.size
  claim every test in 0..@standings.size {
    if has_need(findings.needs, test) {
      @standings[test] is :unavailable(_)
    } else {
      @standings[test] == (old @standings)[test]
    }
  }

  for each, line in findings.catches { @catches[each] = line }
  for need in findings.needs { @withdraw_credit(need.test, :unavailable(need.name)) }
}

pub spec fn has_need(needs: [Need], test: Int) -> Bool {
  any need in needs { need.test == test }
}

// Returns the positions of the tests that have credit.
pub fn credited(standings: [Outcome]) -> List<Int> {
  claim every test: Int {
    result.has(test) == (0 <= test < standings.size and standings[test] is :passed(_))
  }

  var tests = List<Int>()
  for test, standing in standings {
    if standing is :passed(_) { tests.push(test) }
  }

  tests
}

// Whether the table has a row for each standing, with credit for just the passes.
pub spec fn has_rows_for(results: Table, standings: [Outcome]) -> Bool {
  results.rows.size == standings.size
    and every test, row in results.rows { row.has_credit == (standings[test] is :passed(_)) }
}

// Whether the table has just these standings, catches and pins.
pub spec fn Ledger.has_table(self, results: Table, pinned: Set<Int>, bug_count: Int) -> Bool {
  results.bug_count == bug_count
    and has_rows_for(results, @standings)
    and every test, row in results.rows {
      row.is_pinned == pinned.has(test)
        and every bug: Int { row.fails_on.has(bug) == @catches.has(Catch { test, bug }) }
    }
}

pub fn Ledger.table(self, pinned: Set<Int>, bug_count: Size) -> Table {
  claim @has_table(result, pinned, bug_count)

  var rows = List.filled_by(@standings.size, test => new_row(@standings[test], pinned.has(test)))
  for each, _ in @catches {
    invariant rows.size == @standings.size and every test, row in rows {
      row.has_credit == (@standings[test] is :passed(_)) and every bug: Int {
        row.fails_on.has(bug)
          == (@catches.has(Catch { test, bug }) and not _rest.has(Catch { test, bug }))
      }
    }

    rows[each.test].fails_on.add(each.bug)
  }

  Table(rows, bug_count)
}

fn new_row(standing: Outcome, is_pinned: Bool) -> Row {
  claim result.has_credit == (standing is :passed(_))

  match standing {
    :passed(steps) => Row { has_credit: true, steps, fails_on: Set(), is_pinned }
    else => Row { has_credit: false, steps: 0, fails_on: Set(), is_pinned }
  }
}
