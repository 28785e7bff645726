// Tests of whole trials: who has credit, and which catches survive the runs that confirm them.
import sim
import ./helpers/builders { project_of }
import ./helpers/command { report_on }
import ./projects { CantImport }
import ./runner { Budget, Module, Pause }

fn calc_project(calc: Str, checks: Str) -> Project {
  modules: List<Module> = [
    Module { name: "calc", source: calc },
    Module { name: "checks", source: "from calc import *\n{checks}" },
  ]
  project_of(modules, steps: 1000)
}

fn trial_of(calc: Str, checks: Str, pins: [Text] = []) -> Trial {
  run(calc_project(calc, checks), Bugs.find(calc), pins)
}

fn Trial.catches(self) -> List<List<Int>> { @results.tests().map(test => @results.caught_by(test)) }

// Its bugs are `n <= 5`, `n >= 5` and `n < 6`.
const small = "def is_small(n): return n < 5"

test "the table says which test caught which bug" {
  checks = """
    def test_far(): assert is_small(0)
    def test_edge(): assert not is_small(5)
    def test_idle(): is_small(5)
    """
  expect trial_of(small, checks).catches() == [[1], [0, 1, 2], []]
}

test "a test that fails on the original catches nothing, wherever it stands" {
  checks = """
    def test_wrong(): assert False
    def test_far(): assert is_small(0)
    def test_endless():
        while True: pass
    """
  trial = trial_of(small, checks)
  expect trial.catches() == [[], [1], []]
  expect trial.ledger.standings is [:failed(_, none), :passed(2), :out_of_steps(none)]
}

test "a test earns no credit if it needs another, or is broken by another" {
  checks = """
    import math
    def test_meddles(): math.pi = 3
    def test_needs_that(): assert math.pi == 3
    def test_broken_by_that(): assert math.pi > 3
    """
  trial = trial_of(small, checks)
  expect trial.ledger.standings is [:passed(_), :failed(_, none), :failed(_, none)]
  expect trial.results.uncaught() == [0, 1, 2]
}

test "a test isn't kept for failing in the mess that another left behind" {
  checks = """
    import math
    def test_messy():
        pi, math.pi = math.pi, 3
        assert is_small(0) and is_small(1)
        math.pi = pi
    def test_bystander(): assert math.pi > 3
    def test_another_bystander(): assert math.pi > 3
    """
  expect trial_of(small, checks).catches() == [[1], [], []]
}

test "a bug is uncaught if no test catches it alone" {
  checks = """
    import math
    def test_messy(): math.pi = math.pi if is_small(0) else 3
    def test_bystander(): assert math.pi > 3
    """
  expect trial_of(small, checks).results.uncaught() == [0, 1, 2]
}

test "a catch isn't hidden by an environment variable that other tests set" {
  checks = """
    import os
    def test_first(): os.environ["FAST"] = "1"
    def test_second(): assert "FAST" in os.environ or rate() == 2
    def test_third(): os.environ["FAST"] = "1"
    """
  expect trial_of("def rate(): return 2", checks).catches() == [[], [0], []]
}

test "a bug isn't called uncaught because an earlier test hid the catch" {
  checks = """
    import math
    def test_first(): math.fast = True
    def test_second(): assert hasattr(math, "fast") or rate() == 2
    """
  expect trial_of("def rate(): return 2", checks).catches() == [[], [0]]
}

test "a hidden catch is found after a false one is struck" {
  checks = """
    import math
    def test_messy(): math.pi = math.pi if rate() == 2 else 3
    def test_bystander(): assert math.pi > 3
    def test_hidden(): assert math.pi == 3 or rate() == 2
    """
  expect trial_of("def rate(): return 2", checks).catches() == [[], [], [0]]
}

test "the report has a catch that a mess hid, and not one that it caused" {
  module = """
    def rate():
        return 2
    """
  tests = """
    import math
    from rate import rate

    def test_messy():
        if rate() != 2:
            math.pi = 3

    def test_bystander():
        assert math.pi > 3

    def test_hidden():
        assert math.pi == 3 or rate() == 2
    """
  expected = """
    The full suite catches 1 of 1 bug, with 3 tests and 5 steps.
    The smaller suite catches the same, with 1 test and 2 steps.

    Keep (1):
      test_hidden  catches 1 bug  dropping it loses #1

    Redundant (2):
      test_messy      catches nothing
      test_bystander  catches nothing
    """
  expect report_on([("rate.py", module), ("test_rate.py", tests)]) == expected
}

test "a test doesn't catch a bug by failing in the other order" {
  checks = """
    import math
    def test_bystander(): assert math.pi > 3
    def test_another_bystander(): assert math.pi > 3
    def test_meddles(): math.pi = 3
    def test_hidden(): assert math.pi == 3 or rate() == 2
    """
  expect trial_of("def rate(): return 2", checks).catches() == [[], [], [], [0]]
}

test "a test isn't kept for a bug that it hides from another kept test" {
  checks = """
    import math
    def test_hides(): math.fast = True; assert rate() == 2
    def test_both(): assert fee() == 5 and (hasattr(math, "fast") or rate() == 2)
    """
  trial = trial_of("def rate(): return 2\ndef fee(): return 5", checks)
  expect trial.catches() == [[0], [0, 1]] and suite.choose(trial.results) == [1]
}

test "a test isn't kept for a bug that it hides from a pinned test" {
  checks = """
    import math
    def test_hides(): math.fast = True; assert rate() == 2
    def test_pinned(): assert hasattr(math, "fast") or rate() == 2
    """
  trial = trial_of("def rate(): return 2", checks, ["test_pinned"])
  expect trial.catches() == [[0], [0]] and suite.choose(trial.results) == [1]
}

test "a pinned test doesn't replace another by failing in its mess" {
  checks = """
    import math
    def test_messy():
        pi, math.pi = math.pi, 3
        assert rate() == 2
        math.pi = pi
    def test_bystander(): assert math.pi > 3
    """
  trial = trial_of("def rate(): return 2", checks, ["test_bystander"])
  expect trial.catches() == [[0], []] and suite.choose(trial.results) == [0]
}

test "pinning doesn't bring back a false catch that's struck without it" {
  checks = """
    import math
    def test_messy():
        pi, math.pi = math.pi, 3
        assert rate() == 2
        math.pi = pi
    def test_bystander(): assert math.pi > 3
    """
  expect trial_of("def rate(): return 2", checks).catches() == [[0], []]
  expect trial_of("def rate(): return 2", checks, ["test_messy"]).catches() == [[0], []]
}

test "pinning doesn't lose a hidden catch that's found without it" {
  calc = "def rate(): return 2\ndef fee(): return 5"
  checks = """
    import math
    def test_rate(): assert rate() + rate() == 4
    def test_fee(): assert fee() + fee() + fee() == 15
    def test_hides(): math.fast = True; assert rate() == 2
    def test_both(): assert fee() == 5 and (hasattr(math, "fast") or rate() == 2)
    """
  expect trial_of(calc, checks).catches() == [[0], [1], [0], [0, 1]]
  expect trial_of(calc, checks, ["test_rate", "test_fee"]).catches() == [[0], [1], [0], [0, 1]]
}

// Each of these tests passes in about half of all processes, whatever the bug.
test "a test that depends on the order of a set of strings catches nothing by that" {
  calc = "def used(): return 2\ndef unused(a): return a + 1 < 3"
  erratic = List.filled_by(16, n => "def test_{n}(): assert list(\{'a{n}', 'b{n}'})[0] < 'b'")
  trial = trial_of(calc, "def test_used(): assert used() == 2\n" + erratic.join("\n"))
  expect trial.catches() == [[0]] + List.filled(16, List<Int>())
}

test "a test that fails on the original when its catch is repeated loses all its credit" {
  failure = Outcome.failed("by chance", none)
  Runner.run_twice.answer_next(:ok((failure, failure)))
  Runner.run_twice.answer_next(:ok((each(failure, :passed(2)), :passed(2))))
  trial = trial_of("def rate(): return 2", "def test(): assert rate() == 2")
  expect trial.ledger.standings == [failure] and trial.results.uncaught() == [0]
}

test "a test keeps its credit if it only fails on the original in its own mess" {
  checks = """
    import math
    def test():
        pi, math.pi = math.pi, 3
        assert pi > 3 and rate() == 2
        math.pi = pi
    """
  expect trial_of("def rate(): return 2", checks).catches() == [[0]]
}

test "a repeat that hangs or crashes is only a catch if the test fails alone" {
  checks = """
    import math
    def test_messy(): math.pi = math.pi if rate() == 2 else 3
    def test_bystander(): assert math.pi > 3
    """
  Runner.run_twice.answer_next(each(:timed_out, :malformed))
  expect trial_of("def rate(): return 2", checks).catches() == [[], []]

  Runner.run_twice.answer_next(:timed_out)
  expect trial_of("def rate(): return 2", "def test(): assert rate() == 2").catches() == [[0]]
}

test "a test that's named after a value doesn't catch a bug by changing its name" {
  checks = """
    for rate in RATES: globals()[f"test_\{rate}"] = lambda: None
    def test_rates(): assert RATES == [5]
    """
  expect trial_of("RATES = [5]", checks).catches() == [[], [0]]
}

// Each of these defines a test that only runs if RUNS is true, and that never fails.
const optional_tests: List<Text> = [
  "if RUNS:\n def test(): pass",
  "def test():\n if not RUNS: raise unittest.SkipTest('no')",
  "@unittest.skipUnless(RUNS, 'no')\ndef test(): pass",
  "def test(): return None if RUNS else (n for n in [])",
  "test = (lambda: None) if RUNS else unittest.TestCase",
  "test = (lambda: None) if RUNS else None",
]

test "a test catches nothing if the bug keeps it from running" {
  checks = each(optional_tests + ["if not RUNS: raise unittest.SkipTest('no')\ndef test(): pass"])
  trial = trial_of("RUNS = True", "import unittest\n{checks}")
  expect trial.results.rows[0].has_credit and trial.results.uncaught() == [0]
}

test "a test has no credit if it doesn't run on the original" {
  trial = trial_of("RUNS = False", "import unittest\n{each(optional_tests)}")
  expect trial.results.rows.all(row => not row.has_credit)
}

test "a test loses its credit if it needs something unavailable with a bug" {
  checks = """
    import pytest
    def test_needy():
        assert is_small(0)
        if is_small(5): pytest.exit("too wide")
    def test_far(): assert is_small(0) and is_small(1)
    """
  trial = trial_of(small, checks)
  expect trial.ledger.standings == [:unavailable("pytest.exit"), :passed(3)]
  expect trial.catches() == [[], [1]]
}

test "a test loses its credit if it needs something unavailable when its catch is repeated" {
  need = Outcome.unavailable("pytest.exit")
  Runner.run_twice.answer_next(:ok((need, :passed(2))))
  expect trial_of("def rate(): return 2", "def test(): assert rate() == 2").ledger.standings
    == [need]
}

test "an idle test doesn't catch a change to a huge number" {
  expect trial_of("MASK = 0x" + "f".repeat(4000), "def test(): pass").catches() == [[]]
}

test "the runner can load any module and version that passed the check, however large" {
  large = each(
    "return 0x" + "f".repeat(4000),
    "return 0b" + "1".repeat(20_000),
    "return a" + " @ a".repeat(2000),
    "return a" + ".b()".repeat(1000),
    "if a: pass" + "\n elif a: pass".repeat(1200),
    "return " + "[".repeat(150) + "]".repeat(150),
  )
  trial = trial_of("RATE = 2\ndef unused(a):\n {large}", "def test(): assert RATE == 2")
  expect trial.catches() == [[0]]
}

// The runner lifts these limits while it compiles.
test "a test has Python's usual limits" {
  checks = """
    import sys
    def test(): assert (sys.getrecursionlimit(), sys.get_int_max_str_digits()) == (1000, 4300)
    """
  expect trial_of("", checks).ledger.standings == [:passed(1)]
}

test "a bug that loops forever is caught" {
  expect trial_of("def wait():\n  while False: pass", "def test(): wait()").catches() == [[0]]
}

test "a test file that can't be imported stops the trial" {
  expect trial_of(small, "while True: pass") fails CantImport { module: 1, .. }
}

// What a made-up test does with one source.
type Deed = passes | skips | fails_plainly | hangs | crashes | needs

// Its deeds are for the original of `small`, and then for each of its three bugs. One that meddles
// makes each later test in its process fail with any bug.
data MadeUp { deeds: [Deed; 4], meddles: Bool }
type MadeUpSuite = List<MadeUp> where it.size <= 6

// Answers for at most `batch` tests in each 7.5 s, which is the usual time before a pause. A test's
// name is its position. One of the `hiders` makes each later test in its process pass.
shared type FakeRunner {
  sources: List<Text>,
  tests: List<MadeUp>,
  batch: Int,
  hiders: List<Text> = [],
}

fn FakeRunner.deed(self, source: Str, test: Test) -> Deed {
  @made_up(test).deeds[@sources.find(source) else panic("it's the original or a version")]
}

fn FakeRunner.made_up(self, test: Test) -> MadeUp {
  @tests[test.name.to_int() else panic("a name is a position")]
}

fn outcome_of(deed: Deed) -> Outcome {
  match deed {
    :passes => :passed(1)
    :skips => :not_run("no")
    :needs => :unavailable("it")
    else => :failed("no", none)
  }
}

FakeRunner is Runner {
  fn list_tests(self, _modules: [Module], _module: Size, _budget: Budget) -> Runner.list_tests {
    :ok(List.filled_by(@tests.size, test => Test { module: 1, name: "{test}" }))
  }

  fn run(
    self,
    modules: [Module],
    tests: [Test],
    _budget: Budget,
    pause: Pause,
    _stops: Bool,
  ) -> Runner.run {
    var outcomes = List<Outcome>(), is_spoiled = false, is_hidden = false
    for test in tests.first_items(@batch * (pause.after / 7.5s)) {
      deed: Deed = if is_hidden { :passes } else { @deed(modules[0].source, test) }
      if deed is :hangs { Sim.delay(60_000) }
      if deed is :crashes { return :malformed }
      outcomes.push(outcome_of(if is_spoiled { :fails_plainly } else { deed }))
      if @made_up(test).meddles and modules[0].source != small { is_spoiled = true }
      if @hiders.has(test.name) { is_hidden = true }
    }

    :ok(outcomes)
  }

  fn run_twice(
    self,
    modules: [Module],
    test: Test,
    second: Str,
    _budget: Budget,
  ) -> Runner.run_twice {
    deeds = [@deed(modules[0].source, test), @deed(second, test)]
    if deeds.has(:hangs) { Sim.delay(60_000) }
    if deeds.has(:crashes) { return :malformed }
    :ok((outcome_of(deeds[0]), outcome_of(deeds[1])))
  }
}

test "the kept tests catch what any test would alone, however the runs overlap" (
  tests: MadeUpSuite,
  pauses: Bool,
) {
  found = Bugs.find(small)
  sources: List<Text> = [small, found.version(0), found.version(1), found.version(2)]
  with Runner = FakeRunner { sources, tests, batch: if pauses { 2 } else { 6 } } {
    trial = simulate(only: [], () => run(calc_project(small, ""), found))
    kept = suite.choose(trial.results)
    for test, made_up in tests {
      has_credit = trial.results.rows[test].has_credit
      if made_up.deeds[0] is not :passes { expect not has_credit }
      if not made_up.deeds.has(:needs) { expect has_credit == (made_up.deeds[0] is :passes) }

      // The mess that an earlier test left may stop this one before it gets to its need.
      if made_up.deeds.has(:needs) and not tests[..test].any(other => other.meddles) {
        expect not has_credit
      }
    }

    for bug in 0..3 {
      catchers = trial.results.tests().filter(
        test => trial.results.rows[test].has_credit
          and tests[test].deeds[bug + 1] is not :passes | :skips | :needs
      )
      expect catchers.all(test => trial.results.catches(test, bug))
      expect trial.results.uncaught().has(bug) == catchers.is_empty()
      expect catchers.is_empty() or catchers.any(test => kept.has(test))
    }
  }
}

// A made-up test that passes on the original, and may leave a mess of either kind.
data Untidy { catches: [Bool; 3], meddles: Bool, hides: Bool }
type UntidySuite = List<Untidy> where it.size <= 6

fn Untidy.made_up(self) -> MadeUp {
  var deeds = [Deed.passes; 4]
  for bug in 0..3 {
    if @catches[bug] { deeds[bug + 1] = :fails_plainly }
  }

  MadeUp { deeds, meddles: @meddles }
}

test "dropping a kept test loses the bugs that it's kept for" (tests: UntidySuite) {
  found = Bugs.find(small)
  sources: List<Text> = [small, found.version(0), found.version(1), found.version(2)]
  hiders = List.filled_by(tests.size, at => at).filter(at => tests[at].hides).map(at => "{at}")
  with Runner = FakeRunner { sources, tests: tests.map(each => each.made_up()), batch: 6, hiders } {
    results = run(calc_project(small, ""), found).results
    kept = suite.choose(results)
    for dropped in kept {
      rest = kept.filter(test => test != dropped)
      unhidden = rest.filter(test => not rest.any(other => other < test and tests[other].hides))
      for bug in results.bugs().filter(bug => suite.depends_on(results, kept, dropped, bug)) {
        expect tests[dropped].catches[bug] and not unhidden.any(test => tests[test].catches[bug])
      }
    }
  }
}
