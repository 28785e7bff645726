const first = Catch { test: 0, bug: 1 }
const line = Line { module: 1, number: 3 }

fn ledger_with_line() -> Ledger {
  var ledger = Ledger([:passed(4), :passed(2)]), findings = Findings {}
  findings.catches[first] = line
  ledger.enter(findings)
  ledger
}

test "a catch has the line of its latest run, or none if that had none" {
  var ledger = ledger_with_line(), findings = Findings {}
  expect ledger.catches[first] == line

  findings.catches[first] = none
  ledger.enter(findings)
  expect ledger.catches[first] is none and ledger.table(Set(), 2).caught_by(0) == [1]

  ledger.set_line(first, line)
  expect ledger.catches[first] == line
}

test "a catch that's struck takes its line with it" {
  var ledger = ledger_with_line()
  ledger.strike(first)
  expect ledger.catches.is_empty() and ledger.table(Set(), 2).uncaught() == [0, 1]
}

test "a need costs just that test its credit, and so its catches" {
  var ledger = ledger_with_line()
  ledger.enter(Findings { needs: [Need { test: 0, name: "tmp_path" }] })
  expect ledger.standings == [:unavailable("tmp_path"), :passed(2)]
  expect ledger.table(Set(), 2).uncaught() == [0, 1]
}
