// Repeats catches, each with its test alone in a new process.
import cores
import tasks
import ./bugs { Bugs }
import ./catches { Catch }
import ./evidence { is_ground_for_no_credit, was_confirmed, was_missed, was_missed_alone }
import ./projects { Project }
import ./runner { Line, Outcome, Test }

pub type Repeat = caught(import_line: Line?) | missed | loses_credit(Outcome)

pub spec fn is_borne_out(found: Bugs, tests: [Test], doubt: Catch, repeated: Repeat) -> Bool {
  0 <= doubt.test < tests.size and match repeated {
    :caught(_) => was_confirmed(found, tests, doubt.test, doubt.bug)
    :missed => was_missed(found, tests, doubt.test, doubt.bug)
      and was_missed_alone(found, tests, doubt.test, doubt.bug)
    :loses_credit(outcome) => is_ground_for_no_credit(found, tests[doubt.test], outcome)
  }
}

pub fn repeat_all(project: Project, found: Bugs, tests: [Test], doubts: [Catch]) -> List<Repeat> {
  claim result.size == doubts.size
  claim every at, doubt in doubts { is_borne_out(found, tests, doubt, result[at]) }

  repeats =
    tasks.map(doubts, max_tasks: cores.count(), doubt => repeat(project, found, tests, doubt))
  prove every doubt in doubts { 0 <= doubt.test < tests.size }
  prove every at, doubt in doubts {
    if repeats[at] is :caught(_) { was_confirmed(found, tests, doubt.test, doubt.bug) }
  }

  prove every at, doubt in doubts {
    if repeats[at] is :missed { was_missed_alone(found, tests, doubt.test, doubt.bug) }
  }

  prove every at, doubt in doubts {
    if repeats[at] is :loses_credit(outcome) {
      is_ground_for_no_credit(found, tests[doubt.test], outcome)
    }
  }

  repeats
}

// Runs a test with a bug in a new process, and then on the original in that same process. Each
// process orders sets of strings in its own way, so a test can fail in one with or without the bug.
fn repeat(project: Project, found: Bugs, tests: [Test], doubt: Catch) -> Repeat {
  claim is_borne_out(found, tests, doubt, result)

  test = tests[doubt.test]
  version = found.version(doubt.bug)
  (with_bug, on_original) = project.run_twice(version, found.original, test)
    else return taken_alone(project.run_alone(version, test))

  if not with_bug.is_failure() { return taken_alone(with_bug) }
  if on_original is :passed(_) { return :caught(with_bug.import_line()) }

  // The first failure may have left a mess that caused the second, so try the original first.
  if project.run_twice(found.original, version, test) is some((before, after))
      and before is :passed(_)
      and after.is_failure() {
    return :caught(with_bug.import_line())
  }

  :loses_credit(on_original)
}

// What a run with the bug shows, with no run on the original to compare it with.
fn taken_alone(with_bug: Outcome) -> Repeat {
  if with_bug is :unavailable(_) { return :loses_credit(with_bug) }
  if with_bug.is_failure() { :caught(with_bug.import_line()) } else { :missed }
}
