// The terms in which claims say which runs lie behind the table. None of this is built.
import ./bugs { Bugs }
import ./catches { Table }
import ./projects { Ending, Project, ending_of, was_seen, was_seen_alone }
import ./runner { Module, Outcome, Test }
import ./suite

// Like was_seen, of either run in a process that ran the test twice.
spec fn was_seen_in_pair(source: Str, test: Test, ending: Ending) -> Bool {
  any Project.run_twice(_, first, second, given) returned pair {
    given == test
      and pair is some((one, two))
      and ((first == source and ending_of(one) == ending)
        or (second == source and ending_of(two) == ending))
  }
}

pub spec fn was_ever_seen(source: Str, test: Test, ending: Ending) -> Bool {
  was_seen(source, test, ending) or was_seen_in_pair(source, test, ending)
}

// Whether all the tests that are recorded as passing did so when they were run beside each other.
pub spec fn passed_together(source: Str, tests: [Test], recorded: [Outcome]) -> Bool {
  any Project.run_together(_, given, batch) returned outcomes {
    given == source and every at, test in tests {
      if recorded.get(at) is some(:passed(_)) {
        any turn in 0..batch.size {
          batch[turn] == test and outcomes.get(turn) is some(:passed(_))
        }
      }
    }
  }
}

// Whether the test at this position was seen to fail with this bug's version.
pub spec fn was_caught(found: Bugs, tests: [Test], test: Int, bug: Int) -> Bool {
  0 <= test < tests.size
    and 0 <= bug < found.edits.size
    and was_seen(found.version(bug), tests[test], :failure)
}

// Whether the outcome was seen on the original, or is a need that was seen with some bug's version.
pub spec fn is_ground_for_no_credit(found: Bugs, test: Test, outcome: Outcome) -> Bool {
  outcome is not :passed(_)
    and (was_ever_seen(found.original, test, ending_of(outcome))
      or (outcome is :unavailable(_) and was_need_seen(found, test)))
}

// A standing is only ever replaced by one that was seen, and isn't a pass.
pub spec fn only_loses_credit(
  found: Bugs,
  tests: [Test],
  before: [Outcome],
  after: [Outcome],
) -> Bool {
  after.size == before.size and every test in 0..after.size {
    after[test] == before[test]
      or (test < tests.size and is_ground_for_no_credit(found, tests[test], after[test]))
  }
}

pub spec fn was_need_seen(found: Bugs, test: Test) -> Bool {
  any bug in 0..found.edits.size { was_ever_seen(found.version(bug), test, :unmet_need) }
}

// Whether it was seen to pass with this bug's version, or not to run, and to need nothing.
pub spec fn was_missed(found: Bugs, tests: [Test], test: Int, bug: Int) -> Bool {
  0 <= test < tests.size
    and 0 <= bug < found.edits.size
    and (was_ever_seen(found.version(bug), tests[test], :pass)
      or was_ever_seen(found.version(bug), tests[test], :no_run))
}

// The same, when just the tests at the positions in `order` were run together.
pub spec fn was_missed_among(
  found: Bugs,
  tests: [Test],
  order: [Int],
  test: Int,
  bug: Int,
) -> Bool {
  0 <= bug < found.edits.size
    and any Project.run_together(_, given, batch) returned outcomes {
      given == found.version(bug)
        and batch.size == order.size
        and (every turn in 0..order.size { tests.get(order[turn]) == batch[turn] })
        and any turn in 0..order.size {
          order[turn] == test and turn < outcomes.size and ending_of(outcomes[turn]) is not :failure
        }
    }
}

// The same, at the start of a new process.
pub spec fn was_missed_alone(found: Bugs, tests: [Test], test: Int, bug: Int) -> Bool {
  0 <= test < tests.size
    and 0 <= bug < found.edits.size
    and (was_seen_alone(found.version(bug), tests[test], :pass)
      or was_seen_alone(found.version(bug), tests[test], :no_run)
      or any Project.run_twice(_, first, _, given) returned pair {
        first == found.version(bug)
          and given == tests[test]
          and pair is some((one, _))
          and ending_of(one) is :pass | :no_run
      })
}

pub spec fn was_missed_by_all(found: Bugs, tests: [Test], order: [Int], bug: Int) -> Bool {
  every test in order {
    was_missed_among(found, tests, order, test, bug) or was_missed_alone(found, tests, test, bug)
  }
}

// Whether each bug that depends on one kept test was missed by the rest of them, without it.
pub spec fn were_losses_tried(found: Bugs, tests: [Test], results: Table) -> Bool {
  kept = suite.choose(results)
  every dropped in kept {
    every bug in 0..found.edits.size {
      if suite.depends_on(results, kept, dropped, bug) {
        was_missed_by_all(found, tests, kept.filter(test => test != dropped), bug)
      }
    }
  }
}

// Whether the test failed with the bug at the start of a new process. Unless that hung or crashed,
// it also passed on the original and failed with the bug in one and the same process.
spec fn was_repeated(original: Str, version: Str, test: Test) -> Bool {
  any Project.run_twice(_, first, _, given) returned pair {
    first == version
      and given == test
      and if pair is some((with_bug, _)) {
        ending_of(with_bug) is :failure and was_told_apart(original, version, test)
      } else {
        was_seen_alone(version, test, :failure)
      }
  }
}

spec fn was_told_apart(original: Str, version: Str, test: Test) -> Bool {
  any Project.run_twice(_, first, second, given) returned pair {
    given == test
      and pair is some((one, two))
      and if one is :passed(_) {
        first == original and second == version and ending_of(two) is :failure
      } else {
        first == version and second == original and ending_of(one) is :failure and two is :passed(_)
      }
  }
}

pub spec fn was_confirmed(found: Bugs, tests: [Test], test: Int, bug: Int) -> Bool {
  0 <= test < tests.size
    and 0 <= bug < found.edits.size
    and was_repeated(found.original, found.version(bug), tests[test])
}

pub spec fn is_original_or_version(found: Bugs, source: Str) -> Bool {
  source == found.original or any bug in 0..found.edits.size { source == found.version(bug) }
}

pub spec fn is_allowed(project: Project, found: Bugs, modules: [Module]) -> Bool {
  modules.size > 0
    and project.is_sent_as(modules, modules[0].source)
    and is_original_or_version(found, modules[0].source)
}
