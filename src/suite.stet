// Chooses the smaller suite from the table of catches.
import ./catches { Table }

pub fn is_caught(results: Table, suite: [Int], bug: Int) -> Bool {
  suite.any(test => results.catches(test, bug))
}

// Whether the suite would lose the bug without this test.
pub fn depends_on(results: Table, suite: [Int], test: Int, bug: Int) -> Bool {
  results.catches(test, bug)
    and suite.all(other => other == test or not results.catches(other, bug))
}

// The same, but a bug that a pinned test catches is no reason to keep an unpinned one.
pub fn is_kept_for(results: Table, suite: [Int], test: Int, bug: Int) -> Bool {
  depends_on(results, suite, test, bug)
    and (results.rows[test].is_pinned or not results.is_caught_by_pinned(bug))
}

fn is_needed(results: Table, suite: [Int], test: Int) -> Bool {
  any bug in 0..results.bug_count { depends_on(results, suite, test, bug) }
}

// Returns the tests to keep, in the table's order.
pub fn choose(results: Table) -> List<Int> {
  // The smaller suite catches every bug that the full suite caught.
  claim every bug in 0..results.bug_count {
    every test in 0..results.rows.size {
      if results.catches(test, bug) {
        any kept in result { results.catches(kept, bug) }
      }
    }
  }

  // Dropping any test from it loses at least one bug.
  claim every kept in result {
    any bug in 0..results.bug_count {
      results.catches(kept, bug)
        and every other in result { other == kept or not results.catches(other, bug) }
    }
  }

  // A test that isn't pinned is only kept for a bug that no pinned test catches.
  claim every kept in result {
    results.rows[kept].is_pinned or any bug in 0..results.bug_count {
      depends_on(results, result, kept, bug) and not results.is_caught_by_pinned(bug)
    }
  }

  // It has no test twice, and none without credit.
  claim every i in 1..result.size { result[i - 1] < result[i] }
  claim every kept in result { results.rows[kept].has_credit }

  candidates = pinned_and_needed(results)
  suite = without_spares(results, candidates)  // Only pinned tests can still be spare.
  in_order = in_table_order(results, suite)
  prove every test in suite { 0 <= test < results.rows.size }
  prove every test in suite { in_order.has(test) }
  proof fewer_tests_stay_needed(results, suite, in_order)
  proof fewer_tests_stay_needed(results.beyond_pinned(), candidates, in_order)
  proof needed_beyond_pinned(results, in_order)
  in_order
}

fn in_table_order(results: Table, suite: [Int]) -> List<Int> {
  claim every test: Int {
    result.has(test) == (0 <= test < results.rows.size and suite.has(test))
  }

  claim every i in 1..result.size { result[i - 1] < result[i] }

  results.tests().filter(test => suite.has(test))
}

// Returns the tests that are needed for the bugs that no pinned test catches, and then the pinned
// ones. Those are in reverse, so that of two that cost the same, the later is dropped first.
fn pinned_and_needed(results: Table) -> List<Int> {
  claim every bug in 0..results.bug_count {
    every test in 0..results.rows.size {
      if results.catches(test, bug) { is_caught(results, result, bug) }
    }
  }

  claim every test in result {
    results.pinned().has(test) or is_needed(results.beyond_pinned(), result, test)
  }

  left = results.beyond_pinned()
  needed = without_spares(left, cover(left, left.merged()))
  prove every bug in 0..left.bug_count {
    every test in 0..left.rows.size {
      if left.catches(test, bug) { is_caught(left, needed, bug) }
    }
  }

  spec unpinned = needed
  suite = needed + results.pinned().reversed()
  prove every test: Int {
    suite.has(test) == (unpinned.has(test) or results.pinned().has(test))
  }

  prove every test in results.pinned() {
    every bug: Int { not left.catches(test, bug) }
  }

  prove every test in unpinned {
    every bug: Int {
      if depends_on(left, unpinned, test, bug) { depends_on(left, suite, test, bug) }
    }
  }

  suite
}

// Returns the pinned tests that have credit, and aren't among those kept.
pub fn pinned_beside(results: Table, kept: [Int]) -> List<Int> {
  claim every test: Int {
    result.has(test)
      == (results.pinned().has(test) and results.rows[test].has_credit and not kept.has(test))
  }

  results.pinned().filter(test => results.rows[test].has_credit and not kept.has(test))
}

// Starts from the candidates that nothing can replace, and adds others for the bugs that are left.
fn cover(results: Table, candidates: [Int]) -> List<Int> {
  claim every bug in 0..results.bug_count {
    if is_caught(results, candidates, bug) { is_caught(results, result, bug) }
  }

  needed = candidates.filter(test => is_needed(results, candidates, test))
  missed = results.bugs().filter(bug => not is_caught(results, needed, bug))
  needed + pick_greedily(results, candidates, missed)
}

// Keeps picking the candidate that catches the most of the bugs that are still missed. The earlier
// candidate wins a tie.
pub fn pick_greedily(results: Table, candidates: [Int], bugs: [Int]) -> List<Int> {
  claim every bug in bugs {
    if is_caught(results, candidates, bug) { is_caught(results, result, bug) }
  }

  claim every pick in result { candidates.has(pick) }

  var picks = List<Int>(), missed = bugs.filter(bug => is_caught(results, candidates, bug))
  while not missed.is_empty() {
    invariant every bug in bugs {
      if is_caught(results, candidates, bug) { missed.has(bug) or is_caught(results, picks, bug) }
    }

    best = candidates.max_by(test => missed.count(bug => results.catches(test, bug)))
      else panic("a missed bug is caught by some candidate")
    picks.push(best)
    missed.retain(bug => not results.catches(best, bug))
  }

  picks
}

// Later picks can make an earlier one unnecessary. This drops those, trying the costliest first.
fn without_spares(results: Table, tests: [Int]) -> List<Int> {
  claim every bug in 0..results.bug_count {
    if is_caught(results, tests, bug) { is_caught(results, result, bug) }
  }

  claim every test in result { is_needed(results, result, test) }
  claim every test in result { tests.has(test) }

  var suite = copy tests
  order = tests.sorted_by(test => -results.rows[test].steps)
  for at, test in order {
    invariant every kept in suite { order[at..].has(kept) or is_needed(results, suite, kept) }

    if not is_needed(results, suite, test) {
      spec before = suite
      suite.retain(other => other != test)
      proof fewer_tests_stay_needed(results, before, suite)
    }
  }

  suite
}

proof fn fewer_tests_stay_needed(results: Table, suite: [Int], fewer: [Int]) {
  require every test in fewer { suite.has(test) }
  claim every test in fewer {
    if is_needed(results, suite, test) { is_needed(results, fewer, test) }
  }
}

proof fn needed_beyond_pinned(results: Table, suite: [Int]) {
  claim every test in suite {
    every bug in 0..results.bug_count {
      if depends_on(results.beyond_pinned(), suite, test, bug) {
        depends_on(results, suite, test, bug) and not results.is_caught_by_pinned(bug)
      }
    }
  }
}
