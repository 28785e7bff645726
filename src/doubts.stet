// Picks the catches and the misses in a table that need another run before the report relies on
// them.
import ./batches { Batch }
import ./catches { Catch, Table }
import ./suite

// Whether the bug, if the kept tests catch it at all, has a confirmed catch by one of them.
pub spec fn is_settled(results: Table, kept: [Int], confirmed: Set<Catch>, bug: Int) -> Bool {
  not suite.is_caught(results, kept, bug) or any test in kept {
    results.catches(test, bug) and confirmed.has(Catch { test, bug })
  }
}

pub fn catches_to_repeat(
  results: Table,
  confirmed: Set<Catch>,
  suspect_bugs: Set<Int>,
) -> List<Catch> {
  claim if result.is_empty() {
    every bug in 0..results.bug_count { is_settled(results, suite.choose(results), confirmed, bug) }
  }

  kept = suite.choose(results)
  var doubts = List<Catch>()
  for bug in 0..results.bug_count {
    doubts.append(doubts_about(results, kept, confirmed, suspect_bugs.has(bug), bug))
  }

  doubts
}

// One catch is enough for a bug, unless its runs have disagreed, which makes it suspect.
fn doubts_about(
  results: Table,
  kept: [Int],
  confirmed: Set<Catch>,
  is_suspect: Bool,
  bug: Int,
) -> List<Catch> {
  claim if result.is_empty() { is_settled(results, kept, confirmed, bug) }

  if is_suspect {
    catchers = results.tests().filter(test => results.catches(test, bug))
    prove every test in kept {
      if results.catches(test, bug) { catchers.has(test) }
    }

    return catchers
      .filter(test => not confirmed.has(Catch { test, bug }))
      .map(test => Catch { test, bug })
  }

  if kept.any(test => results.catches(test, bug) and confirmed.has(Catch { test, bug })) {
    return []
  }

  test = kept.first_where(test => results.catches(test, bug)) else return []
  [Catch { test, bug }]
}

// An uncaught bug is run with the tests in the opposite order. A bug that just one kept test
// catches is run with the other kept tests, as it would be if that one were dropped.
pub fn misses_to_rerun(results: Table, with_credit: [Int], done: Set<Batch>) -> List<Batch> {
  claim if result.is_empty() { has_batch_for_each_loss(results, done) }

  var batches = results.uncaught().map(bug => Batch { bug, order: with_credit.reversed() })
  kept = suite.choose(results)
  for at, dropped in kept {
    invariant every earlier in 0..at {
      every bug in 0..results.bug_count {
        if suite.depends_on(results, kept, kept[earlier], bug) {
          batches.has(Batch { bug, order: kept.filter(test => test != kept[earlier]) })
        }
      }
    }

    rest = kept.filter(test => test != dropped)
    lost = results.bugs().filter(bug => suite.depends_on(results, kept, dropped, bug))
    batches.append(lost.map(bug => Batch { bug, order: rest }))
  }

  reruns = batches.filter(batch => not done.has(batch))
  prove if reruns.is_empty() {
    every batch in batches { done.has(batch) }
  }

  reruns
}

// A bug that an unpinned test is kept for is also run with the pinned tests off the Keep list, in
// case the full suite hid a catch by one of them.
pub fn pinned_to_rerun(results: Table, done: Set<Batch>) -> List<Batch> {
  if results.pinned().is_empty() { return [] }  // This saves choosing the suite again.

  kept = suite.choose(results)
  order = suite.pinned_beside(results, kept)
  if order.is_empty() { return [] }

  unpinned = kept.filter(test => not results.rows[test].is_pinned)
  results.bugs()
    .filter(bug => unpinned.any(test => suite.is_kept_for(results, kept, test, bug)))
    .map(bug => Batch { bug, order })
    .filter(batch => not done.has(batch))
}

pub spec fn has_batch_for_each_loss(results: Table, done: Set<Batch>) -> Bool {
  kept = suite.choose(results)
  every dropped in kept {
    every bug in 0..results.bug_count {
      if suite.depends_on(results, kept, dropped, bug) {
        done.has(Batch { bug, order: kept.filter(test => test != dropped) })
      }
    }
  }
}
