// Helpers for the tests of each style of suite, which all call the real Python.
import ./runner { Budget, Module, Outcome, Pause, Runner, Test }

const budget = Budget { steps: 100, megabytes: 256 }

// The files are calc.py, checks.py and, unless it's empty, conftest.py.
pub data Suite { calc: Text = "", checks: Text, conftest: Text = "" }

fn Suite.modules(self) -> List<Module> {
  var modules: List<Module> = [
    Module { name: "calc", source: @calc },
    Module { name: "checks", source: @checks },
  ]
  if @conftest != "" { modules.push(Module { name: "conftest", source: @conftest }) }
  modules
}

pub fn Suite.tests(self) -> List<Test> {
  match Runner.list_tests(@modules(), 1, budget) {
    :ok(found) => found
    :failed(error) => panic("it should load: {error.message}")
    else => panic("it should answer")
  }
}

// Says how each of these tests ends, when they're run in one process.
pub fn Suite.run(self, tests: [Test]) -> List<Text> {
  :ok(outcomes) = Runner.run(
    @modules(),
    tests,
    budget,
    Pause { after: 1m },
    stops_at_trouble: false,
  ) else panic("it should run")
  outcomes.map(outcome => summary(outcome))
}

fn summary(outcome: Outcome) -> Text {
  match outcome {
    :passed(steps) => "passed in {steps}"
    :failed(reason) | :failed_on_import(reason, _) => "failed: {reason.cut_text(" (checks.py").0}"
    :not_run(reason) => "not run: {reason.cut_text(" (checks.py").0}"
    :unavailable(name) => "needs {name}"
    :out_of_steps | :out_of_steps_on_import(_) => "out of steps"
    :out_of_time | :crashed => panic("Python can't answer that")
  }
}

pub fn titles(checks: Str) -> List<Text> { Suite { checks }.tests().map(test => test.title()) }

pub fn endings(checks: Str, conftest: Str = "") -> List<Text> {
  suite = Suite { checks, conftest }
  suite.run(suite.tests())
}

// Runs the suite's one test. Returns how it ended, and the words that were given to `note`, which
// takes no step. Importing calc.py reads them back, before any fixture could add to them.
pub fn noted(checks: Str, conftest: Str = "") -> (Text, Text) {
  note = "import math; note = vars(math).setdefault('noted', []).append\n"
  suite = Suite {
    calc: "import math\nraise Exception(' '.join(math.noted) + '.')",
    checks: note + checks,
    conftest: if conftest == "" { "" } else { note + conftest },
  }

  [ending, words] = suite.run(suite.tests() + [Test { module: 0, name: "test" }])
    else panic("it should have one test")
  (ending, "{words.trim_prefix("failed: Exception: ").cut('.').0}")
}
