// Runs the tests on the original module and on each altered version, to fill in the table.
import ./baseline { run_on_original }
import ./batches { Batch, run_batches }
import ./bugs { Bugs }
import ./catches { Catch, Table }
import ./doubts { catches_to_repeat, misses_to_rerun, pinned_to_rerun }
import ./evidence {
  passed_together, is_allowed, is_ground_for_no_credit, is_original_or_version, was_caught,
  was_confirmed, was_missed, was_missed_alone, was_missed_among, was_missed_by_all,
  were_losses_tried,
}
import ./ledger { Ledger, credited, has_rows_for }
import ./names
import ./projects { Project, ran_in_order, was_seen_alone }
import ./repeats { repeat_all }
import ./runner { Line, Outcome, Runner, Test }
import ./suite

pub data Trial {
  tests: List<Test>,
  ledger: Ledger,
  results: Table,
  in_smaller_suite: List<Outcome>,  // Each kept test's, when only those run on the original.
}

pub fn run(project: Project, found: Bugs, pins: [Text] = []) -> Trial {
  proved require found.original == project.modules[0].source

  // Just the named tests are pinned, and a name that matches none is refused before any test is
  // run.
  claim if succeeds {
    every test, row in result.results.rows {
      row.is_pinned == pins.has(names.shown_name(project.modules, result.tests, test))
    }
  }

  claim if succeeds { names.find_all returned _ }
  claim before Runner.run(_, _, _, _, _) { names.find_all returned _ }

  // The tests only ever run on the original, or on a version that passed the one-change check.
  claim before Runner.run(modules, _, _, _, _) { is_allowed(project, found, modules) }
  claim before Runner.run_twice(modules, _, second, _) {
    is_allowed(project, found, modules) and is_original_or_version(found, second)
  }

  claim if succeeds {
    result.results.bug_count == found.edits.size
      and result.ledger.standings.size == result.tests.size
      and has_rows_for(result.results, result.ledger.standings)
  }

  // A test only has credit if it passed alone on the original, and only lacks it for not passing
  // there, or for needing something unavailable with a bug.
  claim if succeeds {
    every at, test in result.tests {
      if result.results.rows[at].has_credit {
        was_seen_alone(found.original, test, :pass)
      } else {
        is_ground_for_no_credit(found, test, result.ledger.standings[at])
      }
    }
  }

  claim if succeeds {
    passed_together(found.original, result.tests, result.ledger.standings)
  }

  // Each catch is entered under the test and the bug that it came from, and so is each miss. So a
  // test only has credit if, with each bug, it had a run that needed nothing unavailable.
  claim if succeeds {
    every test, row in result.results.rows {
      every bug in 0..found.edits.size {
        if result.results.catches(test, bug) {
          was_caught(found, result.tests, test, bug)
        } else {
          not row.has_credit or was_missed(found, result.tests, test, bug)
        }
      }
    }
  }

  // Each bug that the smaller suite catches was caught again by one of its tests alone.
  claim if succeeds {
    every bug in 0..found.edits.size {
      kept = suite.choose(result.results)
      if suite.is_caught(result.results, kept, bug) {
        any test in kept {
          result.results.catches(test, bug) and was_confirmed(found, result.tests, test, bug)
        }
      }
    }
  }

  // If dropping a test is said to lose a bug, then the rest of the smaller suite was run without
  // it, and each of them missed that bug, either there or alone.
  claim if succeeds { were_losses_tried(found, result.tests, result.results) }

  // The smaller suite was run on the original, and it's only said to pass if it did in one process.
  claim if succeeds {
    kept = suite.choose(result.results)
    result.in_smaller_suite.size == kept.size
      and (kept.is_empty()
        or ran_in_order(
          found.original,
          kept.map(test => result.tests[test]),
          result.in_smaller_suite,
        ))
  }

  tests = project.find_tests()
  pinned = names.find_all(project.modules, tests, pins)
  var ledger = Ledger(run_on_original(project, found.original, tests))
  order = credited(ledger.standings)
  batches = List.filled_by(found.edits.size, bug => Batch { bug, order })
  ledger.enter(run_batches(project, found, tests, batches))
  results = confirmed_table(project, found, tests, pinned, edit ledger)
  prove every test, row in results.rows {
    every bug in 0..found.edits.size {
      if row.fails_on.has(bug) { was_caught(found, tests, test, bug) }
    }
  }

  smaller_suite = suite.choose(results).map(test => tests[test])
  in_smaller_suite = project.run_in_order(found.original, smaller_suite)
  Trial { tests, ledger, results, in_smaller_suite }
}

// Tests that share a process can still affect each other through the standard library, and then
// one gets credit for what another did. So each bug's catch by the smaller suite is repeated with
// the test alone, and the ones that don't repeat are struck from the table.
//
// One test can also hide another's catch. Repeating each miss alone would take a process for each
// test and bug, so the misses that decide the report get one more run, in other company.
//
// Which runs those are depends on the smaller suite. So that pinning skips none of them, the table
// is first settled as if nothing were pinned.
fn confirmed_table(
  project: Project,
  found: Bugs,
  tests: [Test],
  pinned: Set<Int>,
  edit ledger: Ledger,
) -> Table {
  proved require ledger.standings.size == tests.size
  claim result.bug_count == found.edits.size and has_rows_for(result, ledger.standings)
  claim every test, row in result.rows { row.is_pinned == pinned.has(test) }
  claim only_loses_credit(found, tests, old ledger.standings, ledger.standings)
  claim every test, row in result.rows {
    every bug in 0..found.edits.size {
      was_there = (old ledger.catches).has(Catch { test, bug })
      if row.fails_on.has(bug) {
        was_there or was_caught(found, tests, test, bug)
      } else {
        not was_there or was_missed(found, tests, test, bug)
      }
    }
  }

  claim every bug in 0..found.edits.size {
    kept = suite.choose(result)
    if suite.is_caught(result, kept, bug) {
      any test in kept {
        result.catches(test, bug) and was_confirmed(found, tests, test, bug)
      }
    }
  }

  claim were_losses_tried(found, tests, result)

  var pinned_so_far = Set<Int>()
  var confirmed = Set<Catch>(), suspect_bugs = Set<Int>(), done = Set<Batch>()
  loop {
    invariant only_loses_credit(found, tests, old ledger.standings, ledger.standings)
    invariant only_follows_runs(found, tests, old ledger.catches, ledger.catches)
    invariant every each in confirmed { was_confirmed(found, tests, each.test, each.bug) }
    invariant are_entered(found, tests, done, ledger.catches)

    results = ledger.table(pinned_so_far, found.edits.size)
    doubts = catches_to_repeat(results, confirmed, suspect_bugs)
    if doubts.is_empty() {
      reruns =
        misses_to_rerun(results, credited(ledger.standings), done) + pinned_to_rerun(results, done)
      if reruns.is_empty() {
        if pinned_so_far != pinned {
          pinned_so_far = pinned
          continue
        }

        spec kept = suite.choose(results)
        prove every dropped in kept {
          every bug in 0..found.edits.size {
            if suite.depends_on(results, kept, dropped, bug) {
              was_missed_by_all(found, tests, kept.filter(test => test != dropped), bug)
            }
          }
        } by {
          spec rest = kept.filter(test => test != dropped)
          prove if suite.depends_on(results, kept, dropped, bug) {
            done.has(Batch { bug, order: rest })
          }

          prove if suite.depends_on(results, kept, dropped, bug) {
            every test in rest { not ledger.catches.has(Catch { test, bug }) }
          }
        }

        return results
      }

      hidden = run_batches(project, found, tests, reruns)
      ledger.enter(hidden)
      done.extend(reruns)
      for each, _ in hidden.catches { suspect_bugs.add(each.bug) }
      continue
    }

    repeats = repeat_all(project, found, tests, doubts)
    for at, doubt in doubts {
      invariant only_loses_credit(found, tests, old ledger.standings, ledger.standings)
      invariant only_follows_runs(found, tests, old ledger.catches, ledger.catches)
      invariant every each in confirmed { was_confirmed(found, tests, each.test, each.bug) }
      invariant are_entered(found, tests, done, ledger.catches)

      match repeats[at] {
        :caught(line) => {
          confirmed.add(doubt)
          ledger.add_catch(doubt, line)
        }
        :missed => {
          ledger.strike(doubt)
          suspect_bugs.add(doubt.bug)
        }
        :loses_credit(outcome) => {
          ledger.withdraw_credit(doubt.test, outcome)
          suspect_bugs.add(doubt.bug)
        }
      }
    }
  }
}

// A standing is only ever replaced by one that was seen, and isn't a pass.
spec fn only_loses_credit(found: Bugs, tests: [Test], before: [Outcome], after: [Outcome]) -> Bool {
  after.size == before.size and every test in 0..after.size {
    after[test] == before[test]
      or (test < tests.size and is_ground_for_no_credit(found, tests[test], after[test]))
  }
}

// A catch is only added if the test was seen to fail, and only struck if it was seen not to.
spec fn only_follows_runs(
  found: Bugs,
  tests: [Test],
  before: Map<Catch, Line?>,
  after: Map<Catch, Line?>,
) -> Bool {
  (every each, _ in after {
    before.has(each) or was_caught(found, tests, each.test, each.bug)
  })
    and every each, _ in before {
      after.has(each) or was_missed(found, tests, each.test, each.bug)
    }
}

// Each failure in these batches is among the catches, unless the test then missed the bug alone.
spec fn are_entered(
  found: Bugs,
  tests: [Test],
  done: Set<Batch>,
  catches: Map<Catch, Line?>,
) -> Bool {
  every batch in done {
    every test in batch.order {
      catches.has(Catch { test, bug: batch.bug })
        or was_missed_among(found, tests, batch.order, test, batch.bug)
        or was_missed_alone(found, tests, test, batch.bug)
    }
  }
}
