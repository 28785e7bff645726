// earn-keep MODULE TESTS...
//
// Runs a Python module's tests against small deliberate bugs, and reports which tests to keep.
import cli
import io
import system
import ./bugs { Bugs }
import ./names { NoSuchTests }
import ./projects { CantImport, Limits, Project }
import ./report { Report }
import ./runner { Budget, Module }
import ./syntax { Syntax }
import ./trial

// Runs a Python module's tests against small deliberate bugs, and picks a smaller suite that
// catches as many.
data Options {
  module: cli.File,
  tests: Files,
  table: Bool,                // also print which test caught which bug
  pin: List<Text>,            // a test that stays anyway, named as in the report
  steps: Positive = 100_000,  // the calls and loop turns that one test may take
  timeout: Timeout = 10s,     // how long one test may take
  memory: Positive = 1024,    // the megabytes that one test may take
}

type Files = List<cli.File> where it.size > 0
type Positive = Int where it >= 1
type Timeout = Duration where it > 0s, "must be above 0"

Options is cli.Cli {
  module as "MODULE", tests as "TESTS", pin as "--pin NAME", memory as "--memory MB"
}

type Failure { message: Text }

fn read_module(file: cli.File) -> Module {
  path = file.path().display()
  (whole, after_slash) = path.cut_last('/')
  name = (after_slash else whole).strip_suffix(".py")
    else fail Failure { message: "{path}: the name has to end in .py" }
  bytes = io.read(file.path()) catch e { fail Failure { message: e.unquoted() } }
  source = Syntax.decode(bytes) catch e { fail Failure { message: "{path}: {e.message}" } }
  Module { name, source, folder: path.trim_suffix("{name}.py") }
}

fn run(options: Options) {
  var modules: List<Module> = [read_module(options.module)]
  for file in options.tests {
    module = read_module(file)
    if modules.any(other => other.name == module.name) {
      fail Failure { message: "two of the files are named {module.name}.py" }
    }

    modules.push(module)
  }

  found = Bugs.find(modules[0].source) catch e {
    fail Failure { message: "{modules[0].name}.py: {e.message}" }
  }

  budget = Budget { steps: options.steps, megabytes: options.memory }
  project = Project { modules, limits: Limits { budget, time: options.timeout } }
  outcome = trial.run(project, found, options.pin) catch e {
    message = match e {
      CantImport(file) => "can't import {modules[file.module].name}.py: {file.reason}"
      NoSuchTests(unknown) => "--pin: no test is named {unknown.names.join(" or ")}"
    }

    fail Failure { message }
  }

  if outcome.tests.is_empty() {
    fail Failure { message: "there are no tests, which are functions whose names start with test" }
  }

  findings = Report { modules, found, trial: outcome }
  io.write_stdout(
    if options.table { findings.text() + findings.table() } else { findings.text() }
  ) catch e {
    fail Failure { message: "the output is incomplete: {e}" }
  }
}

pub fn main() -> u8 {
  options = cli.read<Options>("earn-keep") catch e { return cli.report(e) }
  run(options) catch failure {
    return io.report(1, "earn-keep: {system.unquoted_line(failure.message)}")
  }

  0
}
