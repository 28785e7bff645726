// Tests of the limit on memory, when tests share a process.
import ./helpers/builders { project_of }
import ./projects { Project }
import ./runner { Module, Outcome, Runner, Test }

// Each of these holds DATA, in a way that may outlast its test.
const holders: List<Text> = [
  "data = DATA\ndef test(): pass",
  "def test():\n cycle = [DATA]; cycle.append(cycle)",
  "class TestIt:\n data = DATA\n def test(self): pass",
  "class TestIt(unittest.TestCase):\n def setUp(self): self.data = DATA\n def test(self): pass",
  "@pytest.fixture\ndef data(): yield DATA\ndef test(data): pass",
  "gc.disable(); data = DATA\ndef test(): pass",
  "class Big: data = DATA\ndef test(big: typing.Optional[Big] = None): pass",
  "data = DATA\ndef test(): pass\natexit.register(test)",
  "data = DATA\ndef test(): pass\nlogging.getLogger().addFilter(lambda record: True)",
  "data = DATA\ndef test(): sys.latest = test",
]

// The test at each position is in a file of its own, and takes this many of the 200 megabytes.
fn project_holding(holder: Str, sizes: [Int]) -> Project {
  modules = List.filled_by(sizes.size, at => {
    source = holder.replace("DATA", "bytes({sizes[at]} << 20)")
    Module {
      name: "m{at}",
      source: "import atexit, gc, logging, pytest, sys, typing, unittest\n{source}",
    }
  })

  project_of(modules, megabytes: 200)
}

fn passes(outcomes: [Outcome]) -> List<Bool> { outcomes.map(outcome => outcome is :passed(_)) }

test "a test passes just if it fits by itself, whatever ran before it and however that's held" {
  holder = each(holders)
  sizes = each([150, 150, 150, 210, 150, 150], [30, 160, 20, 20, 210, 160])
  project = project_holding(holder, sizes)
  classes: List<Text> = if holder.contains("TestIt") { ["TestIt"] } else { [] }
  tests = List.filled_by(sizes.size, module => Test { module, classes, name: "test" })
  source = project.modules[0].source

  fits = sizes.map(size => size < 200)
  expect passes(project.run_together(source, tests)) == fits
  expect passes(project.run_in_order(source, tests)) == fits
  expect project.run_twice(source, source, tests[1]) is some((:passed(_), :passed(_)))
}

test "tests only go on in a new process if much of their memory can't be freed" {
  (holder, processes) =
    each((holders[0], 1), ("sys.held = [vars(sys).get('held'), DATA]\ndef test(): pass", 3))
  project = project_holding(holder, [30])
  tests = List.filled(6, Test { module: 0, name: "test" })
  expect passes(project.run_together(project.modules[0].source, tests)) == List.filled(6, true)
  expect Runner.run.calls.size == processes
}
