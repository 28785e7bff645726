// Runs the tests on the original module and on each altered version, to fill in the table.
import cores
import tasks
import ./bugs { Bugs }
import ./catches { Row, Table }
import ./projects { Project }
import ./runner { Outcome, Test }
import ./suite

pub data Trial { tests: List<Test>, on_original: List<Outcome>, results: Table }

pub fn run(project: Project, found: Bugs) -> Trial {
  tests = project.find_tests()
  var on_original = run_on_original(project, found.original, tests)
  all_bugs = List.filled_by(found.edits.size, bug => bug)
  catches = find_catches(project, found, tests, credited(on_original), all_bugs)
  results = confirmed_table(project, found, tests, edit on_original, Set.of(catches))
  Trial { tests, on_original, results }
}

data Catch { test: Int, bug: Int }

fn credited(on_original: [Outcome]) -> List<Int> {
  positions_where(on_original, outcome => outcome is :passed(_))
}

fn table_of(on_original: [Outcome], catches: Set<Catch>, bug_count: Size) -> Table {
  var rows = on_original.map(outcome => new_row(outcome))
  for each in catches { rows[each.test].fails_on.add(each.bug) }

  Table(rows, bug_count)
}

// Runs the tests that are at the positions in `order` with each of the bugs.
fn find_catches(
  project: Project,
  found: Bugs,
  tests: [Test],
  order: [Int],
  bugs: [Int],
) -> List<Catch> {
  to_run = order.map(test => tests[test])
  by_bug = tasks.map(bugs, max_tasks: cores.count(), bug => {
    outcomes = project.run_together(found.version(bug), to_run)
    failed = positions_where(outcomes, outcome => outcome is not :passed(_))
    failed.map(at => Catch { test: order[at], bug })
  })

  by_bug.flat_map(catches => catches)
}

// Tests that share a process can still affect each other through the standard library, and then
// one gets credit for what another did. So each bug's catch by the smaller suite is repeated with
// the test alone, and the ones that don't repeat are struck from the table.
//
// One test can also hide another's catch. Repeating each miss alone would take a process for each
// test and bug, so an uncaught bug gets one more run, with the tests in the opposite order.
fn confirmed_table(
  project: Project,
  found: Bugs,
  tests: [Test],
  edit on_original: List<Outcome>,
  take catches: Set<Catch>,
) -> Table {
  var confirmed = Set<Catch>(), suspect_bugs = Set<Int>(), retried_bugs = Set<Int>()
  loop {
    results = table_of(on_original, catches, found.edits.size)
    doubts = catches_to_repeat(results, confirmed, suspect_bugs)
    missed = results.uncaught().filter(bug => not retried_bugs.has(bug))
    if doubts.is_empty() and missed.is_empty() { return results }

    retried_bugs.extend(missed)
    for each in find_catches(project, found, tests, credited(on_original).reversed(), missed) {
      catches.add(each)
      suspect_bugs.add(each.bug)
    }

    repeats = tasks.map(
      doubts,
      max_tasks: cores.count(),
      doubt => repeat(project, found.original, found.version(doubt.bug), tests[doubt.test]),
    )
    for at, doubt in doubts {
      match repeats[at] {
        :caught => confirmed.add(doubt)
        :missed => {
          catches.swap_remove(doubt)
          suspect_bugs.add(doubt.bug)
        }
        :fails_on_original(outcome) => {
          on_original[doubt.test] = outcome
          suspect_bugs.add(doubt.bug)
        }
      }
    }
  }
}

type Repeat = caught | missed | fails_on_original(Outcome)

// Runs a test with a bug in a new process, and then on the original in that same process. Each
// process orders sets of strings in its own way, so a test can fail in one with or without the bug.
fn repeat(project: Project, original: Str, version: Str, test: Test) -> Repeat {
  (with_bug, on_original) = project.run_twice(version, original, test)
    else return if project.run_alone(version, test) is :passed(_) { :missed } else { :caught }

  if with_bug is :passed(_) { return :missed }
  if on_original is :passed(_) { return :caught }

  // The first failure may have left a mess that caused the second, so try the original first.
  if project.run_twice(original, version, test) is some((before, after))
      and before is :passed(_)
      and after is not :passed(_) {
    return :caught
  }

  :fails_on_original(on_original)
}

// One catch is enough for a bug, unless its runs have disagreed.
fn catches_to_repeat(results: Table, confirmed: Set<Catch>, suspect_bugs: Set<Int>) -> List<Catch> {
  kept = suite.choose(results)
  var doubts = List<Catch>()
  for bug in results.bugs() {
    if suspect_bugs.has(bug) {
      doubts.append(
        catches_of(results, results.tests(), bug).filter(each => not confirmed.has(each))
      )
    } else {
      by_kept = catches_of(results, kept, bug)
      if not by_kept.any(each => confirmed.has(each)) { doubts.extend(by_kept.first_items(1)) }
    }
  }

  doubts
}

fn catches_of(results: Table, tests: [Int], bug: Int) -> List<Catch> {
  tests.filter(test => results.catches(test, bug)).map(test => Catch { test, bug })
}

fn new_row(on_original: Outcome) -> Row {
  claim result.passes_original == (on_original is :passed(_))

  match on_original {
    :passed(steps) => Row { passes_original: true, steps, fails_on: Set() }
    else => Row { passes_original: false, steps: 0, fails_on: Set() }
  }
}

fn positions_where<T: Any>(items: [T], is_wanted: fn(T) -> Bool) -> List<Int> {
  var positions = List<Int>()
  for at, item in items {
    if is_wanted(item) { positions.push(at) }
  }

  positions
}

// A test has to pass both alone and beside the others. Otherwise its failure in one of those
// settings would later be taken for a catch.
fn run_on_original(project: Project, original: Str, tests: [Test]) -> List<Outcome> {
  var outcomes =
    tasks.map(tests, max_tasks: cores.count(), test => project.run_alone(original, test))
  passing = positions_where(outcomes, outcome => outcome is :passed(_))
  for at, outcome in project.run_together(original, passing.map(test => tests[test])) {
    if outcome is not :passed(_) { outcomes[passing[at]] = outcome }
  }

  outcomes
}
