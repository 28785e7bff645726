// Sample Python files, and ways to run their tests in the real Python.
import /src/runner { Budget, Module, Outcome, Pause, Runner, Test }

pub const budget = Budget { steps: 100, megabytes: 256 }

// The files are calc.py, checks.py and, unless it's empty, conftest.py.
pub data Sample { calc: Text = "", checks: Text, conftest: Text = "" }

pub fn Sample.modules(self) -> List<Module> {
  var modules: List<Module> = [
    Module { name: "calc", source: @calc },
    Module { name: "checks", source: @checks },
  ]
  if @conftest != "" { modules.push(Module { name: "conftest", source: @conftest }) }
  modules
}

pub fn Sample.tests(self) -> List<Test> {
  match Runner.list_tests(@modules(), 1, budget) {
    :ok(found) => found
    :failed(error) => panic("it should load: {error.message}")
    else => panic("it should answer")
  }
}

// Runs these tests in one process.
pub fn Sample.run(self, tests: [Test], pause_after: Duration = 1m) -> List<Outcome> {
  pause = Pause { after: pause_after }
  :ok(found) = Runner.run(@modules(), tests, budget, pause, stops_at_trouble: false)
    else panic("it should run")
  found
}

// The same, with each outcome in a few words.
pub fn Sample.endings(self, tests: [Test]) -> List<Text> {
  @run(tests).map(outcome => summary(outcome))
}

pub fn summary(outcome: Outcome) -> Text {
  match outcome {
    :passed(steps) => "passed in {steps}"
    :failed(reason, _) => "failed: {reason.cut_text(" (checks.py").0}"
    :not_run(reason) => "not run: {reason.cut_text(" (checks.py").0}"
    :unavailable(name) => "needs {name}"
    :out_of_steps(_) => "out of steps"
    :out_of_time | :crashed => panic("Python can't answer that")
  }
}

pub fn outcomes(calc: Str, checks: Str) -> List<Outcome> {
  sample = Sample { calc, checks }
  sample.run(sample.tests())
}

pub fn titles(checks: Str) -> List<Text> { Sample { checks }.tests().map(test => test.title()) }

pub fn endings(checks: Str, conftest: Str = "") -> List<Text> {
  sample = Sample { checks, conftest }
  sample.endings(sample.tests())
}

// Runs the sample's one test. Returns how it ended, and the words that were given to `note`, which
// takes no step. Importing calc.py reads them back, before any fixture could add to them.
pub fn noted(checks: Str, conftest: Str = "") -> (Text, Text) {
  note = "import math; note = vars(math).setdefault('noted', []).append\n"
  sample = Sample {
    calc: "import math\nraise Exception(' '.join(math.noted) + '.')",
    checks: note + checks,
    conftest: if conftest == "" { "" } else { note + conftest },
  }

  [ending, words] = sample.endings(sample.tests() + [Test { module: 0, name: "test" }])
    else panic("it should have one test")
  (ending, "{words.trim_prefix("failed: Exception: ").cut('.').0}")
}
