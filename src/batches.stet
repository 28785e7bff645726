// Runs tests together with bugs, and says what they caught and what they needed in vain.
import cores
import tasks
import ./bugs { Bugs }
import ./catches { Catch }
import ./evidence { was_caught, was_missed, was_missed_among, was_need_seen }
import ./ledger { Findings, Need, has_need }
import ./projects { Project }
import ./runner { Test }

// The tests at the positions in `order`, run together with one bug.
pub data Batch { bug: Int, order: List<Int> }

// Whether each catch and each need came from a run.
pub spec fn were_seen(found: Bugs, tests: [Test], findings: Findings) -> Bool {
  (every each, _ in findings.catches { was_caught(found, tests, each.test, each.bug) })
    and every need in findings.needs {
      0 <= need.test < tests.size and was_need_seen(found, tests[need.test])
    }
}

// Whether each of the batch's tests has a catch, or else was seen to miss the bug or has a need.
pub spec fn accounts_for(found: Bugs, tests: [Test], findings: Findings, batch: Batch) -> Bool {
  every test in batch.order {
    findings.catches.has(Catch { test, bug: batch.bug })
      or (was_missed_among(found, tests, batch.order, test, batch.bug)
        and (was_missed(found, tests, test, batch.bug) or has_need(findings.needs, test)))
  }
}

pub fn run_batches(project: Project, found: Bugs, tests: [Test], batches: [Batch]) -> Findings {
  claim were_seen(found, tests, result)
  claim every batch in batches { accounts_for(found, tests, result, batch) }

  runs =
    tasks.map(batches, max_tasks: cores.count(), batch => run_batch(project, found, tests, batch))
  prove every each in runs { were_seen(found, tests, each) }
  prove every at, batch in batches { accounts_for(found, tests, runs[at], batch) }

  all = combined(runs)
  prove every at in 0..runs.size {
    every test: Int {
      if has_need(runs[at].needs, test) { has_need(all.needs, test) }
    }
  }

  prove every at in 0..runs.size {
    every each: Catch {
      if runs[at].catches.has(each) { all.catches.has(each) }
    }
  }

  prove every batch in batches { accounts_for(found, tests, all, batch) }
  all
}

fn run_batch(project: Project, found: Bugs, tests: [Test], batch: Batch) -> Findings {
  claim were_seen(found, tests, result)
  claim accounts_for(found, tests, result, batch)

  outcomes = project.run_together(found.version(batch.bug), batch.order.map(test => tests[test]))
  var findings = Findings {}
  for at, test in batch.order {
    outcome = outcomes[at]
    if outcome.is_failure() {
      findings.catches[Catch { test, bug: batch.bug }] = outcome.import_line()
    }

    if outcome is :unavailable(name) { findings.needs.push(Need { test, name }) }
  }

  findings
}

// If several runs have the same catch, the last one's line counts.
fn combined(runs: [Findings]) -> Findings {
  claim every each: Catch {
    result.catches.has(each) == any run in runs { run.catches.has(each) }
  }

  claim every need: Need {
    result.needs.has(need) == any run in runs { run.needs.has(need) }
  }

  var all = Findings { needs: runs.flat_map(run => run.needs) }
  for run in runs {
    for each, line in run.catches { all.catches[each] = line }
  }

  all
}
