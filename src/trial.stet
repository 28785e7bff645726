// Runs the tests on the original module and on each altered version, to fill in the table.
import ./baseline { run_on_original }
import ./batches { Batch, accounts_for, run_batches }
import ./bugs { Bugs }
import ./catches { Catch, Table }
import ./confirming { confirm }
import ./evidence {
  is_allowed, is_ground_for_no_credit, is_original_or_version, only_loses_credit, passed_together,
  was_caught, was_confirmed, was_missed, were_losses_tried,
}
import ./ledger { Ledger, credited, has_rows_for }
import ./names
import ./projects { Project, ran_in_order, was_seen_alone }
import ./runner { Outcome, Runner, Test }
import ./suite

pub data Trial {
  tests: List<Test>,
  ledger: Ledger,
  results: Table,
  in_smaller_suite: List<Outcome>,  // Each kept test's, when only those run on the original.
}

pub fn run(project: Project, found: Bugs, pins: [Text] = []) -> Trial {
  proved require found.original == project.modules[0].source

  // Just the named tests are pinned, and a name that matches none is refused before any test is
  // run.
  claim if succeeds {
    every test, row in result.results.rows {
      row.is_pinned == pins.has(names.shown_name(project.modules, result.tests, test))
    }
  }

  claim if succeeds { names.find_all returned _ }
  claim before Runner.run(_, _, _, _, _) { names.find_all returned _ }

  // The tests only ever run on the original, or on a version that passed the one-change check.
  claim before Runner.run(modules, _, _, _, _) { is_allowed(project, found, modules) }
  claim before Runner.run_twice(modules, _, second, _) {
    is_allowed(project, found, modules) and is_original_or_version(found, second)
  }

  claim if succeeds {
    result.results.bug_count == found.edits.size
      and result.ledger.standings.size == result.tests.size
      and has_rows_for(result.results, result.ledger.standings)
  }

  // A test only has credit if it passed alone on the original, and only lacks it for not passing
  // there, or for needing something unavailable with a bug.
  claim if succeeds {
    every at, test in result.tests {
      if result.results.rows[at].has_credit {
        was_seen_alone(found.original, test, :pass)
      } else {
        is_ground_for_no_credit(found, test, result.ledger.standings[at])
      }
    }
  }

  claim if succeeds {
    passed_together(found.original, result.tests, result.ledger.standings)
  }

  // Each catch is entered under the test and the bug that it came from, and so is each miss. So a
  // test only has credit if, with each bug, it had a run that needed nothing unavailable.
  claim if succeeds {
    every test, row in result.results.rows {
      every bug in 0..found.edits.size {
        if result.results.catches(test, bug) {
          was_caught(found, result.tests, test, bug)
        } else {
          not row.has_credit or was_missed(found, result.tests, test, bug)
        }
      }
    }
  }

  // Each bug that the smaller suite catches was caught again by one of its tests alone.
  claim if succeeds {
    every bug in 0..found.edits.size {
      kept = suite.choose(result.results)
      if suite.is_caught(result.results, kept, bug) {
        any test in kept {
          result.results.catches(test, bug) and was_confirmed(found, result.tests, test, bug)
        }
      }
    }
  }

  // If dropping a test is said to lose a bug, then the rest of the smaller suite was run without
  // it, and each of them missed that bug, either there or alone.
  claim if succeeds { were_losses_tried(found, result.tests, result.results) }

  // The smaller suite was run on the original, and it's only said to pass if it did in one process.
  claim if succeeds {
    kept = suite.choose(result.results)
    result.in_smaller_suite.size == kept.size
      and (kept.is_empty()
        or ran_in_order(
          found.original,
          kept.map(test => result.tests[test]),
          result.in_smaller_suite,
        ))
  }

  tests = project.find_tests()
  pinned = names.find_all(project.modules, tests, pins)
  on_original = run_on_original(project, found.original, tests)
  first = run_with_each_bug(project, found, tests, on_original)
  (ledger, results) = confirm(project, found, tests, pinned, first)
  prove is_complete(found, tests, ledger)
  prove every test, row in results.rows {
    every bug in 0..found.edits.size {
      if row.fails_on.has(bug) {
        was_caught(found, tests, test, bug)
      } else {
        not row.has_credit or was_missed(found, tests, test, bug)
      }
    }
  }

  smaller_suite = suite.choose(results).map(test => tests[test])
  in_smaller_suite = project.run_in_order(found.original, smaller_suite)
  Trial { tests, ledger, results, in_smaller_suite }
}

// With each bug, runs all the tests that pass on the original.
fn run_with_each_bug(
  project: Project,
  found: Bugs,
  tests: [Test],
  on_original: [Outcome],
) -> Ledger {
  claim only_loses_credit(found, tests, on_original, result.standings)
  claim is_complete(found, tests, result)

  order = credited(on_original)
  batches = List.filled_by(found.edits.size, bug => Batch { bug, order })
  findings = run_batches(project, found, tests, batches)
  prove every bug in 0..found.edits.size {
    accounts_for(found, tests, findings, Batch { bug, order })
  } by {
    prove batches[bug] == Batch { bug, order }
  }

  var ledger = Ledger(on_original)
  ledger.enter(findings)
  ledger
}

// Whether each catch was seen, and each test with credit was seen to miss all the other bugs.
spec fn is_complete(found: Bugs, tests: [Test], ledger: Ledger) -> Bool {
  (every each, _ in ledger.catches { was_caught(found, tests, each.test, each.bug) })
    and every test, standing in ledger.standings {
      every bug in 0..found.edits.size {
        standing is not :passed(_)
          or ledger.catches.has(Catch { test, bug })
          or was_missed(found, tests, test, bug)
      }
    }
}
