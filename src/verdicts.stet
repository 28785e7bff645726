// Says why each test is in the smaller suite, or isn't.
import ./catches { Table }
import ./suite

pub type Verdict =
  | keep(only_catches: List<Int>)
  | no_credit
  | catches_nothing
  | same_as(test: Int)
  | covered_by(tests: List<Int>)

pub fn judge(results: Table) -> List<Verdict> {
  kept = suite.choose(results)
  leaders = results.merged()
  results.tests().map(test => verdict(results, kept, leaders, test))
}

fn verdict(results: Table, kept: [Int], leaders: [Int], test: Int) -> Verdict {
  claim (result is :keep(_)) == kept.has(test)

  // Tests are only called the same if they catch exactly the same bugs.
  claim if result is :same_as(other) {
    other != test and every bug in 0..results.bug_count {
      results.catches(test, bug) == results.catches(other, bug)
    }
  }

  caught = results.caught_by(test)
  if kept.has(test) {
    return :keep(caught.filter(bug => suite.depends_on(results, kept, test, bug)))
  }

  if not results.rows[test].passes_original { return :no_credit }
  if caught.is_empty() { return :catches_nothing }

  leader = leaders.first_where(leader => results.are_equivalent(test, leader))
    else panic("merging loses no row")
  if leader != test {
    :same_as(leader)
  } else {
    :covered_by(suite.pick_greedily(results, kept, caught).sorted())
  }
}
