// Tests of the limit on memory, when tests share a process.
import ./helpers/command { report_on }
import ./helpers/builders { project_of }
import ./projects { Project }
import ./runner { Module, Outcome, Runner, Test }

// Each of these holds DATA, in a way that may outlast its test.
const holders: List<Text> = [
  "data = DATA\ndef test(): pass",
  "def test():\n cycle = [DATA]; cycle.append(cycle)",
  "class TestIt:\n data = DATA\n def test(self): pass",
  "class TestIt(unittest.TestCase):\n def setUp(self): self.data = DATA\n def test(self): pass",
  "@pytest.fixture\ndef data(): yield DATA\ndef test(data): pass",
  "gc.disable(); data = DATA\ndef test(): pass",
  "class Big: data = DATA\ndef test(big: typing.Optional[Big] = None): pass",
  "data = DATA\ndef test(): pass\natexit.register(test)",
  "data = DATA\ndef test(): pass\nlogging.getLogger().addFilter(lambda record: True)",
  "data = DATA\ndef test(): sys.latest = test",
]

// The test at each position is in a file of its own, and takes this many of the 200 megabytes.
fn project_holding(holder: Str, sizes: [Int]) -> Project {
  modules = List.filled_by(sizes.size, at => {
    source = holder.replace("DATA", "bytes({sizes[at]} << 20)")
    Module {
      name: "m{at}",
      source: "import atexit, gc, logging, pytest, sys, typing, unittest\n{source}",
    }
  })

  project_of(modules, megabytes: 200)
}

fn passes(outcomes: [Outcome]) -> List<Bool> { outcomes.map(outcome => outcome is :passed(_)) }

test "a test passes just if it fits by itself, whatever ran before it and however that's held" {
  holder = each(holders)
  sizes = each([150, 150, 150, 210, 150, 150], [30, 160, 20, 20, 210, 160])
  project = project_holding(holder, sizes)
  classes: List<Text> = if holder.contains("TestIt") { ["TestIt"] } else { [] }
  tests = List.filled_by(sizes.size, module => Test { module, classes, name: "test" })
  source = project.modules[0].source

  fits = sizes.map(size => size < 200)
  expect passes(project.run_together(source, tests)) == fits
  expect passes(project.run_in_order(source, tests)) == fits
  expect project.run_twice(source, source, tests[1]) is some((:passed(_), :passed(_)))
}

test "tests only go on in a new process if much of their memory can't be freed" {
  (holder, processes) =
    each((holders[0], 1), ("sys.held = [vars(sys).get('held'), DATA]\ndef test(): pass", 3))
  project = project_holding(holder, [30])
  tests = List.filled(6, Test { module: 0, name: "test" })
  expect passes(project.run_together(project.modules[0].source, tests)) == List.filled(6, true)
  expect Runner.run.calls.size == processes
}

test "rows that each fit in the memory all have credit" {
  module = """
    def is_small(n):
        return n < 10
    """
  tests = """
    import pytest
    from size import is_small

    DATA = bytearray(40_000_000)

    @pytest.mark.parametrize("n", range(3, 12))
    def test_small(n):
        assert is_small(DATA[n] + n) == (n < 10)
    """
  expected = """
    The full suite catches 3 of 3 bugs, with 9 tests and 18 steps.
    The smaller suite catches the same, with 1 test and 2 steps.

    Keep (1):
      test_small[10]  catches 3 bugs  dropping it loses #1 #2 #3

    Redundant (8):
      test_small[3]   is covered by test_small[10]; keep its code for test_small[10]
      test_small[4]   catches the same bugs as test_small[3]; keep its code for test_small[10]
      test_small[5]   catches the same bugs as test_small[3]; keep its code for test_small[10]
      test_small[6]   catches the same bugs as test_small[3]; keep its code for test_small[10]
      test_small[7]   catches the same bugs as test_small[3]; keep its code for test_small[10]
      test_small[8]   catches the same bugs as test_small[3]; keep its code for test_small[10]
      test_small[9]   catches the same bugs as test_small[3]; keep its code for test_small[10]
      test_small[11]  catches the same bugs as test_small[3]; keep its code for test_small[10]
    """
  expect report_on([("size.py", module), ("test_size.py", tests)], ["--memory", "200"]) == expected
}

test "what a set-up made doesn't count against later tests, but a test can need too much" {
  module = """
    def is_small(n):
        return n < 10
    """
  tests = """
    import unittest
    from size import is_small

    class Check:
        def setUp(self):
            self.data = bytearray(40_000_000)

        def test_small(self):
            self.assertEqual(is_small(self.data[0] + self.n), self.n < 10)

    class Test3(Check, unittest.TestCase):
        n = 3

    class Test4(Check, unittest.TestCase):
        n = 4

    class Test5(Check, unittest.TestCase):
        n = 5

    class Test6(Check, unittest.TestCase):
        n = 6

    class Test7(Check, unittest.TestCase):
        n = 7

    class Test8(Check, unittest.TestCase):
        n = 8

    class Test9(Check, unittest.TestCase):
        n = 9

    class Test10(Check, unittest.TestCase):
        n = 10

    def test_huge():
        assert is_small(bytearray(400_000_000)[0])
    """
  expected = """
    The full suite catches 3 of 3 bugs, with 9 tests and 24 steps.
    The smaller suite catches the same, with 1 test and 3 steps.

    Keep (1):
      Test10::test_small  catches 3 bugs  dropping it loses #1 #2 #3

    Redundant (7):
      Test3::test_small  is covered by Test10::test_small; keep its code for Test10::test_small
      Test4::test_small  catches the same bugs as Test3::test_small; keep its code for Test10::test_small
      Test5::test_small  catches the same bugs as Test3::test_small; keep its code for Test10::test_small
      Test6::test_small  catches the same bugs as Test3::test_small; keep its code for Test10::test_small
      Test7::test_small  catches the same bugs as Test3::test_small; keep its code for Test10::test_small
      Test8::test_small  catches the same bugs as Test3::test_small; keep its code for Test10::test_small
      Test9::test_small  catches the same bugs as Test3::test_small; keep its code for Test10::test_small

    No credit, for failing on the original (1):
      test_huge  MemoryError (test_size.py, line 36)
    """
  expect report_on([("size.py", module), ("test_size.py", tests)], ["--memory", "200"]) == expected
}
