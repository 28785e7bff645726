// Runs the tests on the original module, to see which of them start with credit.
import cores
import tasks
import ./evidence { passed_together }
import ./ledger { credited }
import ./projects { Project, ending_of, was_seen, was_seen_alone }
import ./runner { Outcome, Test }

// A test has to pass both alone and beside the others. Otherwise its failure in one of those
// settings would later be taken for a catch.
pub fn run_on_original(project: Project, original: Str, tests: [Test]) -> List<Outcome> {
  claim result.size == tests.size
  claim every at, test in tests {
    if result[at] is :passed(_) {
      was_seen_alone(original, test, :pass)
    } else {
      was_seen(original, test, ending_of(result[at]))
    }
  }

  claim passed_together(original, tests, result)

  var outcomes =
    tasks.map(tests, max_tasks: cores.count(), test => project.run_alone(original, test))
  passing = credited(outcomes)
  candidates = passing.map(test => tests[test])
  beside = project.run_together(original, candidates)
  for at, outcome in beside {
    invariant every test in 0..tests.size {
      if outcomes[test] is :passed(_) { passing.has(test) }
    }

    invariant every done in 0..at {
      beside[done] is :passed(_) or outcomes[passing[done]] is not :passed(_)
    }

    if outcome is not :passed(_) { outcomes[passing[at]] = outcome }
  }

  outcomes
}
