// Makes the extra runs that confirm the table.
//
// Tests that share a process can still affect each other through the standard library, and then
// one gets credit for what another did. So each bug's catch by the smaller suite is repeated with
// the test alone, and the ones that don't repeat are struck from the table.
//
// One test can also hide another's catch. Repeating each miss alone would take a process for each
// test and bug, so the misses that decide the report get one more run, in other company.
import ./batches { Batch, run_batches }
import ./bugs { Bugs }
import ./catches { Catch, Table }
import ./doubts {
  catches_to_repeat, has_batch_for_each_loss, is_settled, misses_to_rerun, pinned_to_rerun,
}
import ./evidence {
  only_loses_credit, was_caught, was_confirmed, was_missed, was_missed_alone, was_missed_among,
  was_missed_by_all, were_losses_tried,
}
import ./ledger { Ledger, credited }
import ./projects { Project }
import ./repeats { repeat_all }
import ./runner { Test }
import ./suite

// A ledger, and the extra runs that have been made to check it.
type Inquiry {
  ledger: Ledger,
  confirmed: Set<Catch> = Set(),
  suspect_bugs: Set<Int> = Set(),  // The runs with these bugs have disagreed.
  done: Set<Batch> = Set(),
}

// Returns the ledger as the extra runs leave it, with its table.
pub fn confirm(
  project: Project,
  found: Bugs,
  tests: [Test],
  pinned: Set<Int>,
  first: Ledger,
) -> (Ledger, Table) {
  proved require first.standings.size == tests.size
  claim result.0.has_table(result.1, pinned, found.edits.size)
  claim only_loses_credit(found, tests, first.standings, result.0.standings)
  claim only_follows_runs(found, tests, first, result.0)
  claim were_losses_tried(found, tests, result.1)
  claim every bug in 0..found.edits.size {
    kept = suite.choose(result.1)
    if suite.is_caught(result.1, kept, bug) {
      any test in kept {
        result.1.catches(test, bug) and was_confirmed(found, tests, test, bug)
      }
    }
  }

  // Which runs are made depends on the smaller suite. So that pinning skips none of them, the table
  // is first settled as if nothing were pinned.
  var inquiry = Inquiry { ledger: first }
  if not pinned.is_empty() { _ = inquiry.settle(project, found, tests, Set()) }
  results = inquiry.settle(project, found, tests, pinned)

  prove every each in inquiry.confirmed { was_confirmed(found, tests, each.test, each.bug) }
  prove every batch in inquiry.done { is_entered(found, tests, batch, inquiry.ledger) }
  spec kept = suite.choose(results)
  prove every dropped in kept {
    every bug in 0..found.edits.size {
      if suite.depends_on(results, kept, dropped, bug) {
        was_missed_by_all(found, tests, kept.filter(test => test != dropped), bug)
      }
    }
  } by {
    spec rest = kept.filter(test => test != dropped)
    prove if suite.depends_on(results, kept, dropped, bug) {
      inquiry.done.has(Batch { bug, order: rest })
    }

    prove if suite.depends_on(results, kept, dropped, bug) {
      every test in rest { not inquiry.ledger.catches.has(Catch { test, bug }) }
    }

    prove if suite.depends_on(results, kept, dropped, bug) {
      is_entered(found, tests, Batch { bug, order: rest }, inquiry.ledger)
    }
  }

  (inquiry.ledger, results)
}

// Returns the table once nothing in it is in doubt. Any run can change the smaller suite, and with
// it what's in doubt.
fn Inquiry.settle(
  edit self,
  project: Project,
  found: Bugs,
  tests: [Test],
  pinned: Set<Int>,
) -> Table {
  claim has_advanced(found, tests, old self, self)
  claim @ledger.has_table(result, pinned, found.edits.size)
  claim every bug in 0..result.bug_count {
    is_settled(result, suite.choose(result), @confirmed, bug)
  }

  claim has_batch_for_each_loss(result, @done)

  loop {
    invariant has_advanced(found, tests, old self, self)

    results = @ledger.table(pinned, found.edits.size)
    doubts = catches_to_repeat(results, @confirmed, @suspect_bugs)
    if not doubts.is_empty() {
      @repeat_catches(project, found, tests, doubts)
      continue
    }

    reruns =
      misses_to_rerun(results, credited(@ledger.standings), @done) + pinned_to_rerun(results, @done)
    if reruns.is_empty() { return results }
    @rerun_misses(project, found, tests, reruns)
  }
}

fn Inquiry.repeat_catches(
  edit self,
  project: Project,
  found: Bugs,
  tests: [Test],
  doubts: [Catch],
) {
  claim has_advanced(found, tests, old self, self)

  repeats = repeat_all(project, found, tests, doubts)
  for at, doubt in doubts {
    invariant has_advanced(found, tests, old self, self)

    match repeats[at] {
      :caught(import_line) => {
        @ledger.set_line(doubt, import_line)
        @confirmed.add(doubt)
      }
      :missed => {
        @ledger.strike(doubt)
        @suspect_bugs.add(doubt.bug)
      }
      :loses_credit(outcome) => {
        @ledger.withdraw_credit(doubt.test, outcome)
        @suspect_bugs.add(doubt.bug)
      }
    }
  }
}

fn Inquiry.rerun_misses(edit self, project: Project, found: Bugs, tests: [Test], reruns: [Batch]) {
  claim has_advanced(found, tests, old self, self)

  hidden = run_batches(project, found, tests, reruns)
  @ledger.enter(hidden)
  @done.extend(reruns)
  for each, _ in hidden.catches { @suspect_bugs.add(each.bug) }
}

// Whether all that has changed is borne out by the runs that were made in between.
spec fn has_advanced(found: Bugs, tests: [Test], before: Inquiry, after: Inquiry) -> Bool {
  only_loses_credit(found, tests, before.ledger.standings, after.ledger.standings)
    and only_follows_runs(found, tests, before.ledger, after.ledger)
    and (every each in after.confirmed {
      before.confirmed.has(each) or was_confirmed(found, tests, each.test, each.bug)
    })
    and every batch in after.done {
      before.done.has(batch) or is_entered(found, tests, batch, after.ledger)
    }
}

// A catch is only added if the test was seen to fail, and only struck if it then missed alone.
pub spec fn only_follows_runs(found: Bugs, tests: [Test], before: Ledger, after: Ledger) -> Bool {
  (every each, _ in after.catches {
    before.catches.has(each) or was_caught(found, tests, each.test, each.bug)
  })
    and every each, _ in before.catches {
      after.catches.has(each)
        or (was_missed(found, tests, each.test, each.bug)
          and was_missed_alone(found, tests, each.test, each.bug))
    }
}

// Each failure in the batch is among the catches, unless the test then missed the bug alone.
spec fn is_entered(found: Bugs, tests: [Test], batch: Batch, ledger: Ledger) -> Bool {
  every test in batch.order {
    ledger.catches.has(Catch { test, bug: batch.bug })
      or was_missed_among(found, tests, batch.order, test, batch.bug)
      or was_missed_alone(found, tests, test, batch.bug)
  }
}
