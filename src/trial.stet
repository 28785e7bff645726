// Runs the tests on the original module and on each altered version, to fill in the table.
import cores
import tasks
import ./bugs { Bugs }
import ./catches { Row, Table }
import ./runner { Budget, Module, Outcome, Runner, Test }
import ./suite

// The time limit is for work that takes no steps, such as 10 ** 10 ** 10.
pub data Limits { budget: Budget, time: Duration }

// The first module is the one under test, and the rest hold the tests and their helpers.
pub data Project { modules: List<Module>, limits: Limits } where modules.size > 0

pub data Trial { tests: List<Test>, on_original: List<Outcome>, results: Table }

pub data CantImport { module: Size, reason: Text }

pub fn run(project: Project, found: Bugs) -> Trial {
  tests = project.find_tests()
  var on_original = project.run_on_original(tests)
  all_bugs = List.filled_by(found.edits.size, bug => bug)
  catches = project.find_catches(found, tests, credited(on_original), all_bugs)
  results = project.confirmed_table(found, tests, edit on_original, Set.of(catches))
  Trial { tests, on_original, results }
}

data Catch { test: Int, bug: Int }

fn credited(on_original: [Outcome]) -> List<Int> {
  positions_where(on_original, outcome => outcome is :passed(_))
}

fn table_of(on_original: [Outcome], catches: Set<Catch>, bug_count: Size) -> Table {
  var rows = on_original.map(outcome => new_row(outcome))
  for each in catches { rows[each.test].fails_on.add(each.bug) }

  Table(rows, bug_count)
}

// Runs the tests that are at the positions in `order` with each of the bugs.
fn Project.find_catches(
  self,
  found: Bugs,
  tests: [Test],
  order: [Int],
  bugs: [Int],
) -> List<Catch> {
  to_run = order.map(test => tests[test])
  by_bug = tasks.map(bugs, max_tasks: cores.count(), bug => {
    outcomes = @with_source(found.version(bug)).run_together(to_run)
    failed = positions_where(outcomes, outcome => outcome is not :passed(_))
    failed.map(at => Catch { test: order[at], bug })
  })

  by_bug.flat_map(catches => catches)
}

// Tests that share a process can still affect each other through the standard library, and then
// one gets credit for what another did. So each bug's catch by the smaller suite is repeated with
// the test alone, and the ones that don't repeat are struck from the table.
//
// One test can also hide another's catch. Repeating each miss alone would take a process for each
// test and bug, so an uncaught bug gets one more run, with the tests in the opposite order.
fn Project.confirmed_table(
  self,
  found: Bugs,
  tests: [Test],
  edit on_original: List<Outcome>,
  take catches: Set<Catch>,
) -> Table {
  var confirmed = Set<Catch>(), suspect_bugs = Set<Int>(), retried_bugs = Set<Int>()
  loop {
    results = table_of(on_original, catches, found.edits.size)
    doubts = catches_to_repeat(results, confirmed, suspect_bugs)
    missed = results.uncaught().filter(bug => not retried_bugs.has(bug))
    if doubts.is_empty() and missed.is_empty() { return results }

    retried_bugs.extend(missed)
    for each in @find_catches(found, tests, credited(on_original).reversed(), missed) {
      catches.add(each)
      suspect_bugs.add(each.bug)
    }

    repeats = tasks.map(
      doubts,
      max_tasks: cores.count(),
      doubt => @repeat(tests[doubt.test], found.version(doubt.bug)),
    )
    for at, doubt in doubts {
      match repeats[at] {
        :caught => confirmed.add(doubt)
        :missed => {
          catches.swap_remove(doubt)
          suspect_bugs.add(doubt.bug)
        }
        :fails_on_original(outcome) => {
          on_original[doubt.test] = outcome
          suspect_bugs.add(doubt.bug)
        }
      }
    }
  }
}

type Repeat = caught | missed | fails_on_original(Outcome)

// Runs a test with a bug in a new process, and then on the original in that same process. Each
// process orders sets of strings in its own way, so a test can fail in one with or without the bug.
fn Project.repeat(self, test: Test, version: Str) -> Repeat {
  altered = @with_source(version)
  (with_bug, on_original) = altered.run_twice(test, @modules[0].source)
    else return if altered.run_alone(test) is :passed(_) { :missed } else { :caught }

  if with_bug is :passed(_) { return :missed }
  if on_original is :passed(_) { return :caught }

  // The first failure may have left a mess that caused the second, so try the original first.
  if @run_twice(test, version) is some((before, after))
      and before is :passed(_)
      and after is not :passed(_) {
    return :caught
  }

  :fails_on_original(on_original)
}

// One catch is enough for a bug, unless its runs have disagreed.
fn catches_to_repeat(results: Table, confirmed: Set<Catch>, suspect_bugs: Set<Int>) -> List<Catch> {
  kept = suite.choose(results)
  var doubts = List<Catch>()
  for bug in results.bugs() {
    if suspect_bugs.has(bug) {
      doubts.append(
        catches_of(results, results.tests(), bug).filter(each => not confirmed.has(each))
      )
    } else {
      by_kept = catches_of(results, kept, bug)
      if not by_kept.any(each => confirmed.has(each)) { doubts.extend(by_kept.first_items(1)) }
    }
  }

  doubts
}

fn catches_of(results: Table, tests: [Int], bug: Int) -> List<Catch> {
  tests.filter(test => results.catches(test, bug)).map(test => Catch { test, bug })
}

fn new_row(on_original: Outcome) -> Row {
  claim result.passes_original == (on_original is :passed(_))

  match on_original {
    :passed(steps) => Row { passes_original: true, steps, fails_on: Set() }
    else => Row { passes_original: false, steps: 0, fails_on: Set() }
  }
}

fn positions_where<T: Any>(items: [T], is_wanted: fn(T) -> Bool) -> List<Int> {
  var positions = List<Int>()
  for at, item in items {
    if is_wanted(item) { positions.push(at) }
  }

  positions
}

fn Project.with_source(self, take source: Text) -> Project {
  var altered = copy self
  altered.modules[0].source = source
  altered
}

fn Project.find_tests(self) -> List<Test> {
  var tests = List<Test>()
  for module in 1..@modules.size {
    answer = tasks.isolated(
      () => tasks.limit_waits(
        @limits.time,
        () => Runner.list_tests(@modules, module, @limits.budget),
      )
    ) catch _ {
      :malformed
    }

    match answer {
      :ok(names) => for name in names { tests.push(Test { module, name }) }
      :failed(error) => fail CantImport {
        module,
        reason: error.message.trim_prefix("ImportError: "),
      }
      :timed_out | :canceled => fail CantImport { module, reason: "it ran out of time" }
      :malformed => fail CantImport { module, reason: "it crashed Python" }
    }
  }

  tests
}

// A test has to pass both alone and beside the others. Otherwise its failure in one of those
// settings would later be taken for a catch.
fn Project.run_on_original(self, tests: [Test]) -> List<Outcome> {
  var outcomes = tasks.map(tests, max_tasks: cores.count(), test => @run_alone(test))
  passing = positions_where(outcomes, outcome => outcome is :passed(_))
  for at, outcome in @run_together(passing.map(test => tests[test])) {
    if outcome is not :passed(_) { outcomes[passing[at]] = outcome }
  }

  outcomes
}

// Shares processes between the tests. If one hangs or crashes, there's no telling which test did
// that, so the rest get a process each.
fn Project.run_together(self, tests: [Test]) -> List<Outcome> {
  claim result.size == tests.size

  var outcomes = List<Outcome>()
  while outcomes.size < tests.size {
    :answered(first_few) = @run_in_one_process(tests[outcomes.size..]) else break
    outcomes.append(first_few)
  }

  for test in tests[outcomes.size..] { outcomes.push(@run_alone(test)) }

  outcomes
}

fn Project.run_alone(self, test: Test) -> Outcome {
  match @run_in_one_process([test]) {
    :answered(outcomes) => outcomes[0]
    :hung => :out_of_time
    :crashed => :crashed
  }
}

type Process = answered(List<Outcome>) | hung | crashed

fn Project.run_in_one_process(self, tests: [Test]) -> Process {
  claim if result is :answered(outcomes) { 1 <= outcomes.size <= tests.size }

  // Pausing early keeps a long suite of quick tests within the time limit.
  answer = tasks.isolated(
    () => tasks.limit_waits(
      @limits.time,
      () => Runner.run(@modules, tests, @limits.budget, @limits.time / 4),
    )
  ) catch _ {
    :malformed
  }

  match answer {
    :ok(outcomes) if 1 <= outcomes.size <= tests.size => :answered(outcomes)
    :timed_out | :canceled => :hung
    :ok(_) | :failed(_) | :malformed => :crashed
  }
}

// Returns none if the process hangs or crashes.
fn Project.run_twice(self, test: Test, second_source: Str) -> (Outcome, Outcome)? {
  answer = tasks.isolated(
    () => tasks.limit_waits(
      @limits.time,
      () => Runner.run_twice(@modules, test, second_source, @limits.budget),
    )
  ) catch _ {
    :malformed
  }

  if answer is :ok(outcomes) { outcomes } else { none }
}
