// Words the findings for the user.
import unicode
import ./bugs { Bugs }
import ./names { name_of }
import ./runner { Module, Outcome }
import ./trial { Trial }
import ./verdicts { Verdict, is_first_lost_with, kept_with_same_code, pinned_with_same_code }

pub data Report { modules: [Module], found: read Bugs, trial: read Trial }

pub fn Report.text(self) -> Text {
  var kept = List<List<Text>>(), redundant = List<List<Text>>(), no_credit = List<List<Text>>()
  var kept_but_failing = List<List<Text>>(), only_pinned = List<List<Text>>(), kept_steps = 0
  all = verdicts.judge(@trial.results)
  for test, verdict in all {
    name = @name(test)
    match verdict {
      :keep(only_catches) => {
        outcome = @trial.in_smaller_suite[kept.size]
        if outcome is not :passed(_) { kept_but_failing.push([name, why_not_passed(outcome)]) }

        pin = if @trial.results.rows[test].is_pinned { "; pinned" } else { "" }
        kept.push([name, @catch_count(test), "dropping it loses {numbers(only_catches)}{pin}"])
        kept_steps += @trial.results.rows[test].steps
      }
      :only_pinned => only_pinned.push([name, @catch_count(test)])
      :same_as(other) =>
        redundant.push(@redundant_row(all, test, "catches the same bugs as {@name(other)}"))
      :covered_by(others) =>
        redundant.push(@redundant_row(all, test, "is covered by {@names(others)}"))
      :catches_nothing => redundant.push(@redundant_row(all, test, "catches nothing"))
      :no_credit => no_credit.push([name, why_not_passed(@trial.ledger.standings[test])])
    }
  }

  uncaught = @trial.results.uncaught()
  @summary(uncaught.size, kept.size, kept_steps)
    + section("Keep", kept)
    + section("Kept, but failing when only the smaller suite runs", kept_but_failing)
    + section("Pinned, to keep beside the smaller suite", only_pinned)
    + section("Lines to keep, for what they catch on import", @line_rows(all))
    + section("Redundant", redundant)
    + section("No credit, for failing on the original", no_credit)
    + section("Bugs that nothing caught", uncaught.map(bug => @bug_row(bug)))
}

fn Report.catch_count(self, test: Int) -> Text {
  "catches {@trial.results.caught_by(test).size.with_noun("bug")}"
}

fn Report.line_rows(self, all: [Verdict]) -> List<List<Text>> {
  in_order = verdicts.lines_to_keep(@trial.results, all, @trial.ledger.catches)
    .keys()
    .sorted_by(each => (each.line.module, each.line.number, each.bug))
  in_order.chunks_by(each => each.line).map(same_line => {
    line = same_line[0].line
    bugs = same_line.map(each => each.bug)
    ["{@modules[line.module].name}.py:{line.number}", "catches {numbers(bugs)}"]
  })
}

fn Report.redundant_row(self, all: [Verdict], test: Int, reason: Str) -> List<Text> {
  // If the test shares its code with kept tests, its row ends by naming the first of them.
  claim every kept in 0..all.size {
    if is_first_lost_with(@trial.tests, all, kept, @trial.tests[test]) {
      result.size == 2 and result[1] == "{reason}; keep its code for {@name(kept)}"
    }
  }

  kept = kept_with_same_code(@trial.tests, all, @trial.tests[test])
    else pinned_with_same_code(@trial.tests, @trial.results, @trial.tests[test])
    else return [@name(test), reason]
  [@name(test), "{reason}; keep its code for {@name(kept)}"]
}

fn Report.summary(self, uncaught: Int, kept: Int, kept_steps: Int) -> Text {
  bug_count = @trial.results.bug_count
  all_steps = @trial.results.rows.sum(row => Int(row.steps))
  var text = "The full suite catches {(bug_count - uncaught).with_commas()} of "
    + "{bug_count.with_noun("bug")}, with {@trial.tests.size.with_noun("test")} and "
    + "{all_steps.with_noun("step")}.\n"
    + "The smaller suite catches the same, with {kept.with_noun("test")} and "
    + "{kept_steps.with_noun("step")}.\n"
  if @found.left_out > 0 {
    text.add("Left out: {@found.left_out.with_noun("change")} that didn't make a valid version.\n")
  }

  text
}

// Lists what each merged row catches, and then what each bug is.
pub fn Report.table(self) -> Text {
  results = @trial.results
  credited = results.tests().filter(test => results.rows[test].has_credit)
  groups =
    results.merged().map(leader => credited.filter(test => results.are_equivalent(test, leader)))
  rows = groups.filter(group => not group.is_empty()).sorted().map(group => @group_row(group))

  section("Catches, with equivalent tests merged", rows)
    + section("All bugs", results.bugs().map(bug => @bug_row(bug)))
}

fn Report.group_row(self, group: [Int]) -> List<Text> {
  caught = @trial.results.caught_by(group[0])
  ["{@names(group)}: {if caught.is_empty() { "nothing" } else { numbers(caught) }}"]
}

fn Report.bug_row(self, bug: Int) -> List<Text> {
  change = @found.edits[bug]
  line = @found.line_of(bug).trim().replace("\t", " ")
  context = if line == change.before { "" } else { " in `{line}`" }
  [
    numbers([bug]),
    "{@modules[0].name}.py:{change.line}:{change.column}",
    "`{change.before}` -> `{change.after}`{context}",
  ]
}

fn Report.name(self, test: Int) -> Text { name_of(@modules, @trial.tests, test) }

fn Report.names(self, tests: [Int]) -> Text { tests.map(test => @name(test)).join(", ") }

fn numbers(positions: [Int]) -> Text { positions.map(bug => "#{bug + 1}").join(" ") }

fn why_not_passed(outcome: Outcome) -> Text {
  match outcome {
    :failed(reason, _) | :not_run(reason) => reason
    :unavailable(name) => "needs {name}, which isn't available"
    :out_of_steps(_) => "ran out of steps (see --steps)"
    :out_of_time => "ran out of time (see --timeout)"
    :crashed => "crashed Python"
    :passed(_) => panic("only a test that didn't pass is given a reason")
  }
}

fn section(title: Str, rows: [List<Text>]) -> Text {
  var text = ""
  if rows.is_empty() { return text }
  text.add("\n{title} ({rows.size.with_commas()}):\n")
  for line in unicode.format_table(rows, []).lines() { text.add("  {line}\n") }
  text
}
