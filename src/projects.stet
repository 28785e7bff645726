// Runs a project's tests in sandboxed processes, with any source for the module under test.
import tasks
import ./runner { Budget, Module, Outcome, Pause, Runner, Test }

// The time limit is for work that takes no steps, such as 10 ** 10 ** 10.
pub data Limits { budget: Budget, time: Duration }

// The first module is the one under test, and the rest hold the tests and their helpers.
pub data Project { modules: List<Module>, limits: Limits } where modules.size > 0

pub data CantImport { module: Size, reason: Text }

pub fn Project.find_tests(self) -> List<Test> {
  // Each file but the first is searched, and no test that Python finds is left out.
  claim if succeeds {
    every module in 1..@modules.size {
      any Runner.list_tests(modules, listed, _) returned answer {
        modules == @modules
          and listed == module
          and answer is :ok(found)
          and every test in found { result.has(test) }
      }
    }
  }

  var tests = List<Test>()
  for module in 1..@modules.size {
    answer = tasks.isolated(
      () => tasks.limit_waits(
        @limits.time,
        () => Runner.list_tests(@modules, module, @limits.budget),
      )
    ) catch _ {
      :malformed
    }

    match answer {
      :ok(found) => tests.append(found)
      :failed(error) => fail CantImport {
        module,
        reason: error.message.trim_prefix("ImportError: "),
      }
      :timed_out | :canceled => fail CantImport { module, reason: "it ran out of time" }
      :malformed => fail CantImport { module, reason: "it crashed Python" }
    }
  }

  tests
}

// What the claims tell apart in an outcome.
pub type Ending = pass | no_run | unmet_need | failure

pub spec fn ending_of(outcome: Outcome) -> Ending {
  match outcome {
    :passed(_) => :pass
    :not_run(_) => :no_run
    :unavailable(_) => :unmet_need
    :failed(_, _) | :out_of_steps(_) | :out_of_time | :crashed => :failure
  }
}

// Whether a process was given the test with this source, and the test ended in this way.
pub spec fn was_seen(source: Str, test: Test, ending: Ending) -> Bool {
  any Project.run_in_one_process(_, given, tests, _, _, _) returned process {
    given == source and shows(process, tests, test, ending)
  }
}

// The same, of a process that ran no other test.
pub spec fn was_seen_alone(source: Str, test: Test, ending: Ending) -> Bool {
  any Project.run_in_one_process(_, given, tests, _, _, _) returned process {
    given == source and tests.size == 1 and shows(process, tests, test, ending)
  }
}

// A hang or a crash only counts against a test that had the process to itself.
spec fn shows(process: Process, tests: [Test], test: Test, ending: Ending) -> Bool {
  if process is :answered(outcomes) {
    any at in 0..outcomes.size {
      at < tests.size and tests[at] == test and ending_of(outcomes[at]) == ending
    }
  } else {
    tests.size == 1 and tests[0] == test and ending is :failure
  }
}

// Whether these are the project's own modules, but for the first one's source.
pub spec fn Project.is_sent_as(self, modules: [Module], source: Str) -> Bool {
  modules.size == @modules.size
    and modules[0].name == @modules[0].name
    and modules[0].folder == @modules[0].folder
    and modules[0].source == source
    and every at in 1..modules.size { modules[at] == @modules[at] }
}

// Shares processes between the tests. If one hangs or crashes, there's no telling which test did
// that, so the rest get a process each.
pub fn Project.run_together(self, source: Str, tests: [Test]) -> List<Outcome> {
  claim result.size == tests.size
  claim every at in 0..tests.size { was_seen(source, tests[at], ending_of(result[at])) }

  // The first process is offered all of them.
  claim tests.is_empty()
    or any Project.run_in_one_process(_, given, offered, _, _, _) returned _ {
      given == source and offered == tests
    }

  var outcomes = List<Outcome>()
  while outcomes.size < tests.size {
    :answered(first_few) = @run_until_pause(source, tests[outcomes.size..]) else break
    outcomes.append(first_few)
  }

  while outcomes.size < tests.size { outcomes.push(@run_alone(source, tests[outcomes.size])) }

  outcomes
}

pub fn Project.run_alone(self, source: Str, test: Test) -> Outcome {
  claim was_seen_alone(source, test, ending_of(result))

  process = @run_until_pause(source, [test])
  if process is :answered(outcomes) { return outcomes[0] }

  @first_trouble(process, () => @run_until_pause(source, [test], stops_at_trouble: true))
}

// Returns the outcome of a test that hung or crashed its process. If that happened in a tear-down,
// it took with it whatever had gone wrong before. So the run is made again by `run_to_trouble`,
// which has to end with that test, and stop at its first trouble.
fn Project.first_trouble(self, stopped: Process, run_to_trouble: fn() -> Process) -> Outcome {
  claim result is not :passed(_)

  if @may_tear_down()
      and run_to_trouble() is :answered(outcomes)
      and outcomes.last() is some(last)
      and last is not :passed(_) {
    return last
  }

  if stopped is :hung { :out_of_time } else { :crashed }
}

// A project with none of these words runs nothing after a test has gone wrong.
const tear_down_words: List<Text> = [
  "teardown", "testcase", "modulecleanup", "modulecontext", "pytest",
]

// This saves waiting twice for each hang in a project that has no tear-down.
fn Project.may_tear_down(self) -> Bool {
  @modules.any(module => tear_down_words.any(word => module.source.lower_ascii().contains(word)))
}

// Whether one process was given just these tests, in this order. Either these outcomes are its
// whole answer, or it hung or crashed, and then one of them isn't a pass.
pub spec fn ran_in_order(source: Str, tests: [Test], outcomes: [Outcome]) -> Bool {
  any Project.run_in_one_process(_, given, offered, _, _, stops_at_trouble) returned process {
    given == source
      and offered == tests
      and not stops_at_trouble
      and if process is :answered(all) {
        all == outcomes
      } else {
        any outcome in outcomes { outcome is not :passed(_) }
      }
  }
}

// Runs the tests in one process, so that each meets all that the earlier ones left behind. One that
// hangs or crashes is picked out, and the others are run again without it. The first `finishing`
// tests are known to do neither.
pub fn Project.run_in_order(
  self,
  source: Str,
  tests: [Test],
  finishing: Size = 0,
) -> List<Outcome> {
  claim result.size == tests.size
  claim tests.is_empty() or ran_in_order(source, tests, result)
  claim before Runner.run(modules, _, _, _, _) { @is_sent_as(modules, source) }

  if tests.is_empty() { return [] }
  var process = @run_to_end(source, tests)
  if process is :answered(outcomes) { return outcomes }

  var culprit = tests.size - 1
  for last in finishing..tests.size - 1 {
    shorter = @run_to_end(source, tests[..last + 1])
    if shorter is :answered(_) { continue }
    (process, culprit) = (shorter, last)
    break
  }

  trouble =
    @first_trouble(process, () => @run_to_end(source, tests[..culprit + 1], stops_at_trouble: true))
  var outcomes = @run_in_order(source, tests[..culprit] + tests[culprit + 1..], culprit)
  outcomes.insert(culprit, trouble)
  outcomes
}

// Starts over with more time whenever the run pauses. One long limit would be as slow to end a
// hang.
fn Project.run_to_end(self, source: Str, tests: [Test], stops_at_trouble: Bool = false) -> Process {
  claim if result is :answered(outcomes) { outcomes.size == tests.size }
  claim any Project.run_in_one_process(_, given, offered, _, _, stops) returned process {
    given == source and offered == tests and stops == stops_at_trouble and process == result
  }

  var pause_after = @usual_time_to_pause()
  loop {
    pause = Pause { after: pause_after }
    time_limit = pause_after + @limits.time
    process = @run_in_one_process(source, tests, pause, time_limit, stops_at_trouble)
    if not (process is :answered(outcomes) and outcomes.size < tests.size) { return process }
    pause_after = pause_after * 2
  }
}

// The answer may be for just the first few tests.
fn Project.run_until_pause(
  self,
  source: Str,
  tests: [Test],
  stops_at_trouble: Bool = false,
) -> Process {
  pause = Pause { after: @usual_time_to_pause(), if_cluttered: true }
  @run_in_one_process(source, tests, pause, @limits.time, stops_at_trouble)
}

// Pausing early keeps a long suite of quick tests within the time limit.
fn Project.usual_time_to_pause(self) -> Duration { @limits.time / 4 }

type Process = answered(List<Outcome>) | hung | crashed

// The process starts no test after its pause, and is taken to have hung at the time limit.
fn Project.run_in_one_process(
  self,
  source: Str,
  tests: [Test],
  pause: Pause,
  time_limit: Duration,
  stops_at_trouble: Bool,
) -> Process {
  claim if result is :answered(outcomes) { 1 <= outcomes.size <= tests.size }

  // Python is asked about just this source and these tests, and its answer is passed on unchanged.
  claim before Runner.run(modules, sent, budget, _, stops) {
    @is_sent_as(modules, source)
      and sent == tests
      and budget == @limits.budget
      and stops == stops_at_trouble
  }

  claim if result is :answered(outcomes) { Runner.run returned :ok(outcomes) }

  tasks.isolated(() => @ask_to_run(source, tests, pause, time_limit, stops_at_trouble)) catch _ {
    :crashed
  }
}

// Panics if Python crashes.
fn Project.ask_to_run(
  self,
  source: Str,
  tests: [Test],
  pause: Pause,
  time_limit: Duration,
  stops_at_trouble: Bool,
) -> Process {
  // A proper answer is never taken for a hang or a crash, which would count as a catch.
  claim (result is :answered(_))
    == any Runner.run(_, _, _, _, _) returned answer {
      answer is :ok(outcomes) and 1 <= outcomes.size <= tests.size
    }

  claim Runner.run called

  answer = tasks.limit_waits(
    time_limit,
    () => Runner.run(@modules_with(source), tests, @limits.budget, pause, stops_at_trouble),
  )

  match answer {
    :ok(outcomes) if 1 <= outcomes.size <= tests.size => :answered(outcomes)
    :timed_out | :canceled => :hung
    :ok(_) | :failed(_) | :malformed => :crashed
  }
}

// Runs the test with each source, in one process. Returns none if that hangs or crashes.
pub fn Project.run_twice(self, first: Str, second: Str, test: Test) -> (Outcome, Outcome)? {
  claim before Runner.run_twice(modules, sent, second_source, budget) {
    @is_sent_as(modules, first)
      and second_source == second
      and sent == test
      and budget == @limits.budget
  }

  claim if result is some(outcomes) { Runner.run_twice returned :ok(outcomes) }

  tasks.isolated(() => @ask_to_run_twice(first, second, test)) catch _ { none }
}

// Panics if Python crashes.
fn Project.ask_to_run_twice(self, first: Str, second: Str, test: Test) -> (Outcome, Outcome)? {
  // No answer is dropped, which would skip the run on the original.
  claim (result is not none) == (Runner.run_twice returned :ok(_))
  claim Runner.run_twice called

  answer = tasks.limit_waits(
    @limits.time,
    () => Runner.run_twice(@modules_with(first), test, second, @limits.budget),
  )

  if answer is :ok(outcomes) { outcomes } else { none }
}

fn Project.modules_with(self, source: Str) -> List<Module> {
  var modules = copy @modules
  modules[0].source = source
  modules
}
