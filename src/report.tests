// Tests of the warning that a kept test fails when only the smaller suite runs.
import sim
import ./helpers/command { report_on }
import ./helpers/builders { project_of }
import ./runner { Budget, Pause, Runner, Test }
import ./trial

const calc = "A = 1\nB = 1\nC = 1\nD = 1"

// The made-up test at each position catches just the bug on that line of `calc`, so it's kept. In
// the full suite each is followed by a test that only tidies up.
data MadeUp { leaves: Leaves, in_a_mess: Deed, speed: Speed }
type MadeUpSuite = List<MadeUp> where it.size <= 4
type Leaves = as_found | messy | tidy

table Deed      | reason: Str {
  passes        | ""
  skips         | "skipped"
  fails_plainly | "failed"
  hangs         | "ran out of time (see --timeout)"
  crashes       | "crashed Python"
}

// These are around the point at which a run pauses, and within the time limit of 30 s.
table Speed | ms: Int {
  quick     | 0
  medium    | 7000
  slow      | 29_000
}

shared type FakeRunner { tests: List<MadeUp> }

fn alone(source: Str, test: Test) -> Outcome {
  is_caught = test.name.to_int() is some(at) and source.lines()[at] != calc.lines()[at]
  if is_caught { :failed("caught", none) } else { :passed(1) }
}

FakeRunner is Runner {
  fn list_tests(self, _modules: [Module], _module: Size, _budget: Budget) -> Runner.list_tests {
    names = List.filled_by(2 * @tests.size, at => if at % 2 == 0 { "{at / 2}" } else { "tidy{at}" })
    :ok(names.map(name => Test { module: 1, name }))
  }

  fn run(
    self,
    modules: [Module],
    tests: [Test],
    _budget: Budget,
    pause: Pause,
    _stops: Bool,
  ) -> Runner.run {
    var outcomes = List<Outcome>(), is_messy = false, ms = 0
    for test in tests {
      made_up = if test.name.to_int() is some(at) {
        @tests[at]
      } else {
        MadeUp { leaves: :tidy, in_a_mess: :passes, speed: :quick }
      }

      ms += made_up.speed.ms
      deed: Deed = if is_messy { made_up.in_a_mess } else { :passes }
      if deed is :crashes { return :malformed }
      if deed is :hangs { ms += 3_600_000 }
      outcomes.push(match deed {
        :passes | :hangs | :crashes => alone(modules[0].source, test)
        :skips => :not_run(deed.reason)
        :fails_plainly => :failed(deed.reason, none)
      })

      if made_up.leaves is not :as_found { is_messy = made_up.leaves is :messy }
      if ms >= pause.after.ms() { break }
    }

    Sim.delay(ms)
    :ok(outcomes)
  }

  fn run_twice(
    self,
    modules: [Module],
    test: Test,
    second: Str,
    _budget: Budget,
  ) -> Runner.run_twice {
    :ok((alone(modules[0].source, test), alone(second, test)))
  }
}

test "the warning lists just the kept tests that don't pass when they're run in order" (
  tests: MadeUpSuite,
) {
  var rows = List<Text>(), is_messy = false
  for at, test in tests {
    if is_messy and test.in_a_mess is not :passes { rows.push("  {at}  {test.in_a_mess.reason}\n") }

    // The later tests are run without one that stops Python.
    if is_messy and test.in_a_mess is :hangs | :crashes { continue }
    if test.leaves is not :as_found { is_messy = test.leaves is :messy }
  }

  modules: List<Module> = [Module { name: "calc", source: calc }, Module { name: "t", source: "" }]
  found = Bugs.find(calc)
  with Runner = FakeRunner { tests } {
    outcome = simulate(only: [], () => trial.run(project_of(modules), found))
    text = Report { modules, found, trial: outcome }.text()
    title = "Kept, but failing when only the smaller suite runs"
    expect text.contains(title) == not rows.is_empty()
    expect rows.is_empty() or text.contains("\n{title} ({rows.size}):\n{rows.join("")}\nRedundant")
  }
}

const sums = "def add(x):\n    return x + 5\ndef double(x):\n    return x * 2\n"

test "a tear-down tidies up for the next test" {
  tests = """
    import math, calc
    def test_add():
        math.busy = True
        assert calc.add(20) == 25
    def teardown_function():
        math.busy = False
    def test_double():
        assert not getattr(math, "busy", False)
        assert calc.double(10) == 20
    """
  expected = """
    The full suite catches 4 of 4 bugs, with 2 tests and 6 steps.
    The smaller suite catches the same, with 2 tests and 6 steps.

    Keep (2):
      test_add     catches 2 bugs  dropping it loses #1 #2
      test_double  catches 2 bugs  dropping it loses #3 #4
    """
  expect report_on([("calc.py", sums), ("test_calc.py", tests)]) == expected
}

test "the report warns of a kept test that needs a redundant one" {
  tests = """
    import math, calc
    def test_add():
        math.busy = True
        assert calc.add(20) == 25
    def test_tidy():
        math.busy = False
    def test_double():
        assert not getattr(math, "busy", False)
        assert calc.double(10) == 20
    """
  expected = """
    The full suite catches 4 of 4 bugs, with 3 tests and 5 steps.
    The smaller suite catches the same, with 2 tests and 4 steps.

    Keep (2):
      test_add     catches 2 bugs  dropping it loses #1 #2
      test_double  catches 2 bugs  dropping it loses #3 #4

    Kept, but failing when only the smaller suite runs (1):
      test_double  AssertionError (test_calc.py, line 8)

    Redundant (1):
      test_tidy  catches nothing
    """
  expect report_on([("calc.py", sums), ("test_calc.py", tests)]) == expected
}
