import ./projects { CantImport, Limits }
import ./runner { Budget, Module }

fn trial_of(calc: Str, checks: Str) -> Trial {
  modules: List<Module> = [
    Module { name: "calc", source: calc },
    Module { name: "checks", source: "from calc import *\n{checks}" },
  ]
  limits = Limits { budget: Budget { steps: 1000, megabytes: 256 }, time: 30s }
  run(Project { modules, limits }, Bugs.find(calc))
}

fn Trial.catches(self) -> List<List<Int>> { @results.tests().map(test => @results.caught_by(test)) }

// Its bugs are `n <= 5`, `n >= 5` and `n < 6`.
const small = "def is_small(n): return n < 5"

test "the table says which test caught which bug" {
  checks = """
    def test_far(): assert is_small(0)
    def test_edge(): assert not is_small(5)
    def test_idle(): is_small(5)
    """
  expect trial_of(small, checks).catches() == [[1], [0, 1, 2], []]
}

test "a test that fails on the original catches nothing, wherever it stands" {
  checks = """
    def test_wrong(): assert False
    def test_far(): assert is_small(0)
    def test_endless():
        while True: pass
    """
  trial = trial_of(small, checks)
  expect trial.catches() == [[], [1], []]
  expect trial.on_original is [:failed(_), :passed(2), :out_of_steps]
}

test "a test earns no credit if it needs another, or is broken by another" {
  checks = """
    import math
    def test_meddles(): math.pi = 3
    def test_needs_that(): assert math.pi == 3
    def test_broken_by_that(): assert math.pi > 3
    """
  trial = trial_of(small, checks)
  expect trial.on_original is [:passed(_), :failed(_), :failed(_)]
  expect trial.results.uncaught() == [0, 1, 2]
}

test "a test isn't kept for failing in the mess that another left behind" {
  checks = """
    import math
    def test_messy():
        pi, math.pi = math.pi, 3
        assert is_small(0) and is_small(1)
        math.pi = pi
    def test_bystander(): assert math.pi > 3
    def test_another_bystander(): assert math.pi > 3
    """
  expect trial_of(small, checks).catches() == [[1], [], []]
}

test "a bug is uncaught if no test catches it alone" {
  checks = """
    import math
    def test_messy(): math.pi = math.pi if is_small(0) else 3
    def test_bystander(): assert math.pi > 3
    """
  expect trial_of(small, checks).results.uncaught() == [0, 1, 2]
}

test "a catch isn't hidden by an environment variable that other tests set" {
  checks = """
    import os
    def test_first(): os.environ["FAST"] = "1"
    def test_second(): assert "FAST" in os.environ or rate() == 2
    def test_third(): os.environ["FAST"] = "1"
    """
  expect trial_of("def rate(): return 2", checks).catches() == [[], [0], []]
}

test "a bug isn't called uncaught because an earlier test hid the catch" {
  checks = """
    import math
    def test_first(): math.fast = True
    def test_second(): assert hasattr(math, "fast") or rate() == 2
    """
  expect trial_of("def rate(): return 2", checks).catches() == [[], [0]]
}

test "a hidden catch is found after a false one is struck" {
  checks = """
    import math
    def test_messy(): math.pi = math.pi if rate() == 2 else 3
    def test_bystander(): assert math.pi > 3
    def test_hidden(): assert math.pi == 3 or rate() == 2
    """
  expect trial_of("def rate(): return 2", checks).catches() == [[], [], [0]]
}

test "a test doesn't catch a bug by failing in the other order" {
  checks = """
    import math
    def test_bystander(): assert math.pi > 3
    def test_another_bystander(): assert math.pi > 3
    def test_meddles(): math.pi = 3
    def test_hidden(): assert math.pi == 3 or rate() == 2
    """
  expect trial_of("def rate(): return 2", checks).catches() == [[], [], [], [0]]
}

// Each of these tests passes in about half of all processes, whatever the bug.
test "a test that depends on the order of a set of strings catches nothing by that" {
  calc = "def used(): return 2\ndef unused(a): return a + 1 < 3"
  erratic = List.filled_by(16, n => "def test_{n}(): assert list(\{'a{n}', 'b{n}'})[0] < 'b'")
  trial = trial_of(calc, "def test_used(): assert used() == 2\n" + erratic.join("\n"))
  expect trial.catches() == [[0]] + List.filled(16, List<Int>())
}

test "a test that fails on the original when its catch is repeated loses all its credit" {
  failure = Outcome.failed("by chance")
  Runner.run_twice.answer_next(:ok((failure, failure)))
  Runner.run_twice.answer_next(:ok((each(failure, :passed(2)), :passed(2))))
  trial = trial_of("def rate(): return 2", "def test(): assert rate() == 2")
  expect trial.on_original == [failure] and trial.results.uncaught() == [0]
}

test "a test keeps its credit if it only fails on the original in its own mess" {
  checks = """
    import math
    def test():
        pi, math.pi = math.pi, 3
        assert pi > 3 and rate() == 2
        math.pi = pi
    """
  expect trial_of("def rate(): return 2", checks).catches() == [[0]]
}

test "a repeat that hangs or crashes is only a catch if the test fails alone" {
  checks = """
    import math
    def test_messy(): math.pi = math.pi if rate() == 2 else 3
    def test_bystander(): assert math.pi > 3
    """
  Runner.run_twice.answer_next(each(:timed_out, :malformed))
  expect trial_of("def rate(): return 2", checks).catches() == [[], []]

  Runner.run_twice.answer_next(:timed_out)
  expect trial_of("def rate(): return 2", "def test(): assert rate() == 2").catches() == [[0]]
}

test "a bug that loops forever is caught" {
  expect trial_of("def wait():\n  while False: pass", "def test(): wait()").catches() == [[0]]
}

test "a test file that can't be imported stops the trial" {
  expect trial_of(small, "while True: pass") fails CantImport { module: 1, .. }
}
