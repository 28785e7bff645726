// Runs Python tests in memory. runner.py answers the port, in a new sandboxed process for each
// call.
import glue

// A Python file, which the other files import by this name.
pub data Module {
  name: Text,
  source: Text,
  folder: Text = "",  // This is what comes before its name on the command line, such as "tests/".
}

// A function or a method in the module at this position.
pub data Test {
  module: Size,
  classes: List<Text> = [],  // These are the classes around a method, from the outside in.
  name: Text,
  row: ParametrizeRow? = none,
  home: Text = "",  // This stands for the written function or method that it comes from.
}

pub fn Test.shares_code_with(self, other: Test) -> Bool { @home == other.home }

pub fn Test.title(self) -> Text {
  path = (@classes + [@name]).join("::")
  if @row is some(row) { "{path}[{row.id}]" } else { path }
}

// One row of a parametrized test. It's found by its position, since a bug may change its id.
pub data ParametrizeRow { position: Size, id: Text }

// A step is one call of a function, or one turn of a loop, in any of the given modules.
pub data Budget { steps: Int, megabytes: Int }

// When a process stops starting tests. It's cluttered once earlier tests have left much memory in
// use. That doesn't count against the next, but the process would grow without end.
pub data Pause { after: Duration, if_cluttered: Bool = false }

// A line of the module at this position.
pub data Line { module: Size, number: Size }

// Only trouble during an import has a line, the innermost that was running outside any function.
pub type Outcome =
  | passed(steps: Size)
  | not_run(reason: Text)    // It was skipped or missing, or isn't a plain function.
  | unavailable(name: Text)  // It needs this, which is pytest's, is refused or nothing supplies.
  | failed(reason: Text, import_line: Line?)
  | out_of_steps(import_line: Line?)
  | out_of_time
  | crashed

// Only a failure can be a catch, and only a pass can earn credit.
pub fn Outcome.is_failure(self) -> Bool { self is not :passed(_) | :not_run(_) | :unavailable(_) }

pub fn Outcome.import_line(self) -> Line? {
  if self is :failed(_, line) | :out_of_steps(line) { line } else { none }
}

pub port Runner {
  // Imports a module and lists its tests, in order.
  list_tests(modules: [Module], module: Size, budget: Budget) within forever
    -> ok(List<Test>) | failed(glue.LibraryError)

  // Runs the tests in order, importing the modules afresh for each. It starts no more once it's
  // time to pause, so it may answer for just the first few, but always for at least one.
  // With `stops_at_trouble`, the last test gets no tear-down once something has gone wrong with it.
  run(
    modules: [Module],
    tests: [Test],
    budget: Budget,
    pause: Pause,
    stops_at_trouble: Bool,
  ) within forever -> ok(List<Outcome>) | failed(glue.LibraryError)

  // Runs a test, and then again in the same process with another source for the first module.
  run_twice(modules: [Module], test: Test, second_source: Str, budget: Budget) within forever
    -> ok((Outcome, Outcome)) | failed(glue.LibraryError)
}
