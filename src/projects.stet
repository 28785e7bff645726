// Runs a project's tests in sandboxed processes, with any source for the module under test.
import tasks
import ./runner { Budget, Module, Outcome, Runner, Test }

// The time limit is for work that takes no steps, such as 10 ** 10 ** 10.
pub data Limits { budget: Budget, time: Duration }

// The first module is the one under test, and the rest hold the tests and their helpers.
pub data Project { modules: List<Module>, limits: Limits } where modules.size > 0

pub data CantImport { module: Size, reason: Text }

pub fn Project.find_tests(self) -> List<Test> {
  var tests = List<Test>()
  for module in 1..@modules.size {
    answer = tasks.isolated(
      () => tasks.limit_waits(
        @limits.time,
        () => Runner.list_tests(@modules, module, @limits.budget),
      )
    ) catch _ {
      :malformed
    }

    match answer {
      :ok(names) => for name in names { tests.push(Test { module, name }) }
      :failed(error) => fail CantImport {
        module,
        reason: error.message.trim_prefix("ImportError: "),
      }
      :timed_out | :canceled => fail CantImport { module, reason: "it ran out of time" }
      :malformed => fail CantImport { module, reason: "it crashed Python" }
    }
  }

  tests
}

// Shares processes between the tests. If one hangs or crashes, there's no telling which test did
// that, so the rest get a process each.
pub fn Project.run_together(self, source: Str, tests: [Test]) -> List<Outcome> {
  claim result.size == tests.size

  var outcomes = List<Outcome>()
  while outcomes.size < tests.size {
    :answered(first_few) = @run_in_one_process(source, tests[outcomes.size..]) else break
    outcomes.append(first_few)
  }

  for test in tests[outcomes.size..] { outcomes.push(@run_alone(source, test)) }

  outcomes
}

pub fn Project.run_alone(self, source: Str, test: Test) -> Outcome {
  match @run_in_one_process(source, [test]) {
    :answered(outcomes) => outcomes[0]
    :hung => :out_of_time
    :crashed => :crashed
  }
}

type Process = answered(List<Outcome>) | hung | crashed

fn Project.run_in_one_process(self, source: Str, tests: [Test]) -> Process {
  claim if result is :answered(outcomes) { 1 <= outcomes.size <= tests.size }

  // Pausing early keeps a long suite of quick tests within the time limit.
  answer = tasks.isolated(
    () => tasks.limit_waits(
      @limits.time,
      () => Runner.run(@modules_with(source), tests, @limits.budget, @limits.time / 4),
    )
  ) catch _ {
    :malformed
  }

  match answer {
    :ok(outcomes) if 1 <= outcomes.size <= tests.size => :answered(outcomes)
    :timed_out | :canceled => :hung
    :ok(_) | :failed(_) | :malformed => :crashed
  }
}

// Runs the test with each source, in one process. Returns none if that hangs or crashes.
pub fn Project.run_twice(self, first: Str, second: Str, test: Test) -> (Outcome, Outcome)? {
  answer = tasks.isolated(
    () => tasks.limit_waits(
      @limits.time,
      () => Runner.run_twice(@modules_with(first), test, second, @limits.budget),
    )
  ) catch _ {
    :malformed
  }

  if answer is :ok(outcomes) { outcomes } else { none }
}

fn Project.modules_with(self, source: Str) -> List<Module> {
  var modules = copy @modules
  modules[0].source = source
  modules
}
