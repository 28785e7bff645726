import ./helpers/builders { project_of }

fn run_two_tests() -> List<Outcome> {
  project = project_of([Module { name: "checks", source: "def a(): pass\ndef b(): a()" }])
  project.run_together(project.modules[0].source, [
    Test { module: 0, name: "a" },
    Test { module: 0, name: "b" },
  ])
}

// These two set the answers, since a real hang or crash of Python would stop the test itself. Only
// the built program can be tried with real ones.
test "a hang counts only for the test that it happened in" {
  Runner.run.answer_next(:timed_out)
  Runner.run.answer_next(:timed_out)
  expect run_two_tests() == [:out_of_time, :passed(2)]
}

test "a crash counts only for the test that it happened in" {
  Runner.run.answer_next(:malformed)
  Runner.run.answer_next(:malformed)
  expect run_two_tests() == [:crashed, :passed(2)]
}

test "a run that pauses goes on where it stopped" {
  Runner.run.answer_next(:ok([:out_of_steps(none)]))
  expect run_two_tests() == [:out_of_steps(none), :passed(2)]
}
