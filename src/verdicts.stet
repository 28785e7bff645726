// Says what the user should keep: why each test is in the smaller suite or isn't, which lines catch
// bugs as they're imported, and which redundant tests have code that another test needs.
import ./catches { Catch, Table }
import ./runner { Line, Test }
import ./suite

pub type Verdict =
  | keep(only_catches: List<Int>)
  | only_pinned  // It stays, though the smaller suite needs it for no bug.
  | no_credit
  | catches_nothing
  | same_as(test: Int)
  | covered_by(tests: List<Int>)

// Whether this test catches the bug, and no other on the Keep list does.
spec fn is_only_catch(results: Table, verdicts: [Verdict], test: Int, bug: Int) -> Bool {
  results.catches(test, bug) and every other in 0..verdicts.size {
    if other != test and verdicts[other] is :keep(_) { not results.catches(other, bug) }
  }
}

// Whether the test is pinned, or else no pinned test catches the bug.
spec fn counts_for(results: Table, test: Int, bug: Int) -> Bool {
  every other in 0..results.rows.size {
    if results.rows[other].is_pinned and results.catches(other, bug) { results.pinned().has(test) }
  }
}

// Returns each test's verdict, which is what the report prints.
pub fn judge(results: Table) -> List<Verdict> {
  claim result.size == results.rows.size

  // The Keep list is the smaller suite, whose catches trial.stet has repeated.
  claim every test in 0..result.size {
    (result[test] is :keep(_)) == suite.choose(results).has(test)
  }

  // Deleting every test that isn't on the Keep list loses no bug.
  claim every test in 0..result.size {
    every bug in 0..results.bug_count {
      if results.catches(test, bug) {
        any other in 0..result.size { result[other] is :keep(_) and results.catches(other, bug) }
      }
    }
  }

  // "Dropping it loses" names at least one bug, and just those that no other kept test catches.
  // For an unpinned test, it leaves out those that any pinned test catches.
  claim every test in 0..result.size {
    if result[test] is :keep(lost) {
      lost.size > 0 and every bug: Int {
        lost.has(bug)
          == (is_only_catch(results, result, test, bug) and counts_for(results, test, bug))
      }
    }
  }

  // "Is covered by" names only kept tests, which between them catch all that this one does.
  claim every test in 0..result.size {
    if result[test] is :covered_by(others) {
      (every other in others { 0 <= other < result.size and result[other] is :keep(_) })
        and every bug in 0..results.bug_count {
          if results.catches(test, bug) {
            any other in others { results.catches(other, bug) }
          }
        }
    }
  }

  // "Catches the same bugs as" is exact, and the test that it names is kept, pinned or covered.
  claim every test in 0..result.size {
    if result[test] is :same_as(other) {
      0 <= other < result.size
        and result[other] is :keep(_) | :only_pinned | :covered_by(_)
        and every bug in 0..results.bug_count {
          results.catches(test, bug) == results.catches(other, bug)
        }
    }
  }

  // A pinned test is never called redundant, and no other is listed as pinned.
  claim every test in 0..result.size {
    if results.rows[test].is_pinned {
      result[test] is :keep(_) | :only_pinned | :no_credit
    } else {
      result[test] is not :only_pinned
    }
  }

  // An unpinned test that catches just the same bugs as a pinned one is said to, if it catches any.
  claim every test in 0..result.size {
    every twin in results.pinned() {
      if not results.rows[test].is_pinned
          and results.are_equivalent(test, twin)
          and any bug in 0..results.bug_count { results.catches(test, bug) } {
        result[test] is :same_as(other) and results.pinned().has(other)
      }
    }
  }

  // "Catches nothing" is said of just the unpinned tests that have credit and fail with no bug.
  claim every test in 0..result.size {
    row = results.rows[test]
    (result[test] is :catches_nothing)
      == (not row.is_pinned
        and row.has_credit
        and every bug in 0..results.bug_count { not row.fails_on.has(bug) })
  }

  // A test without credit is never kept or called redundant.
  claim every test in 0..result.size {
    (result[test] is :no_credit) == not results.rows[test].has_credit
  }

  kept = suite.choose(results)
  leaders = results.merged()
  prove every twin in results.pinned() {
    every test in leaders {
      if results.are_equivalent(test, twin) { results.pinned().has(test) }
    }
  }

  prove every twin in results.pinned() {
    every test in kept {
      if results.are_equivalent(test, twin) { results.pinned().has(test) }
    }
  }

  all = List.filled_by(results.rows.size, test => verdict(results, kept, leaders, test))
  prove every test in 0..all.size { (all[test] is :keep(_)) == kept.has(test) }
  prove every test in kept { 0 <= test < all.size and all[test] is :keep(_) }
  prove every test in 0..all.size {
    every bug: Int {
      suite.depends_on(results, kept, test, bug) == is_only_catch(results, all, test, bug)
    }
  }

  prove every test in kept {
    any bug in 0..results.bug_count { suite.is_kept_for(results, kept, test, bug) }
  }

  prove every test in 0..all.size {
    every twin in results.pinned() {
      if all[test] is :same_as(other) and results.are_equivalent(test, twin) {
        leaders.has(other) and results.are_equivalent(other, twin)
      }
    }
  }

  all
}

fn verdict(results: Table, kept: [Int], leaders: [Int], test: Int) -> Verdict {
  claim (result is :keep(_)) == kept.has(test)

  // Tests are only called the same if they catch exactly the same bugs.
  claim if result is :same_as(other) {
    other != test and every bug in 0..results.bug_count {
      results.catches(test, bug) == results.catches(other, bug)
    }
  }

  claim if result is :same_as(other) { leaders.has(other) and not leaders.has(test) }
  claim if result is :covered_by(_) { leaders.has(test) }

  claim if result is :keep(lost) {
    every bug: Int { lost.has(bug) == suite.is_kept_for(results, kept, test, bug) }
  }

  claim if result is :covered_by(others) {
    (every other in others { kept.has(other) }) and every bug in 0..results.bug_count {
      if results.catches(test, bug) and suite.is_caught(results, kept, bug) {
        suite.is_caught(results, others, bug)
      }
    }
  }

  claim (result is :no_credit) == (not kept.has(test) and not results.rows[test].has_credit)
  claim (result is :only_pinned)
    == (not kept.has(test) and results.rows[test].has_credit and results.rows[test].is_pinned)
  claim (result is :catches_nothing)
    == (not kept.has(test)
      and not results.rows[test].is_pinned
      and results.rows[test].has_credit
      and every bug in 0..results.bug_count { not results.catches(test, bug) })

  caught = results.caught_by(test)
  if kept.has(test) {
    return :keep(caught.filter(bug => suite.is_kept_for(results, kept, test, bug)))
  }

  if not results.rows[test].has_credit { return :no_credit }
  if results.rows[test].is_pinned { return :only_pinned }
  if caught.is_empty() { return :catches_nothing }

  if leaders.has(test) {
    return :covered_by(suite.pick_greedily(results, kept, caught).sorted())
  }

  leader = leaders.first_where(leader => results.are_equivalent(test, leader))
    else panic("merging loses no row")
  :same_as(leader)
}

// A bug that's caught as this line is imported.
pub data LineCatch { line: Line, bug: Int }

// Deleting such a line can lose a bug, though every kept test stays. The first module is the one
// that's altered, and isn't the user's to trim.
pub fn lines_to_keep(
  results: Table,
  verdicts: [Verdict],
  catches: Map<Catch, Line?>,
) -> Set<LineCatch> {
  require verdicts.size == results.rows.size

  // No line is left out on which a kept test catches a bug, unless it's in the altered module.
  claim every each, import_line in catches {
    if is_kept_catch(results, verdicts, each) and import_line is some(line) and line.module != 0 {
      result.has(LineCatch { line, bug: each.bug })
    }
  }

  // No other line is named, and no other bug.
  claim every named in result {
    named.line.module != 0 and any each, import_line in catches {
      is_kept_catch(results, verdicts, each) and each.bug == named.bug and import_line == named.line
    }
  }

  var lines = Set<LineCatch>()
  for each, import_line in catches {
    if import_line is some(line)
        and results.catches(each.test, each.bug)
        and verdicts[each.test] is :keep(_)
        and line.module > 0 {
      lines.add(LineCatch { line, bug: each.bug })
    }
  }

  lines
}

spec fn is_kept_catch(results: Table, verdicts: [Verdict], each: Catch) -> Bool {
  verdicts.get(each.test) is some(:keep(_)) and results.catches(each.test, each.bug)
}

// Returns the first kept test that would be deleted along with this test's code.
pub fn kept_with_same_code(tests: [Test], verdicts: [Verdict], test: Test) -> Int? {
  claim (result is none)
    == every kept in 0..verdicts.size { not is_lost_with(tests, verdicts, kept, test) }
  claim if result is some(first) { is_first_lost_with(tests, verdicts, first, test) }

  for other, verdict in verdicts {
    if verdict is :keep(_) and tests[other].shares_code_with(test) { return other }
  }

  none
}

// The same, of the pinned tests, which stay even if they aren't on the Keep list.
pub fn pinned_with_same_code(tests: [Test], results: Table, test: Test) -> Int? {
  require tests.size == results.rows.size
  claim (result is none)
    == every pinned in results.pinned() { not have_same_code(tests[pinned], test) }
  claim if result is some(first) {
    results.pinned().has(first) and have_same_code(tests[first], test)
  }

  results.pinned().first_where(pinned => tests[pinned].shares_code_with(test))
}

pub spec fn have_same_code(one: Test, other: Test) -> Bool { one.home == other.home }

// Whether this is a kept test whose code is written in the same place as the other's.
spec fn is_lost_with(tests: [Test], verdicts: [Verdict], kept: Int, test: Test) -> Bool {
  0 <= kept < verdicts.size
    and kept < tests.size
    and verdicts[kept] is :keep(_)
    and have_same_code(tests[kept], test)
}

pub spec fn is_first_lost_with(tests: [Test], verdicts: [Verdict], kept: Int, test: Test) -> Bool {
  is_lost_with(tests, verdicts, kept, test)
    and every earlier in 0..kept { not is_lost_with(tests, verdicts, earlier, test) }
}
