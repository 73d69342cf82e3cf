// The rules on how a test earns its way back.
part of state

// NOTES.md, rule 5: the run of passes is unbroken.
inline fn keep_failure_rules(before: State, after: State, edit tx: Tx) {
  State { tests, runs, newest_failures, .. } = after

  failures_noted = runs.all_changes(before.runs, ((name, _), _, now) => {
    run = now else return true
    run.outcome is :passed
      or (newest_failures.get(name) is some(newest) and newest >= run.revision.number)
  })
    and newest_failures.all_changes(before.newest_failures, (_, was, now) => {
      (was else return true) <= (now else return false)
    })

  kept_failures_noted = tx.keeps_rule("a failure is never forgotten", failures_noted)
  proved require kept_failures_noted

  probations_clean = tests.all_changes(before.tests, (name, _, _) => is_clean(after, name))
    and newest_failures.all_changes(before.newest_failures, (name, _, _) => is_clean(after, name))
  tx.guard_rule("a test on probation hasn't failed since its fix", probations_clean)
  if not tx.skips_proof {
    proved require if before.has_clean_probations() { after.has_clean_probations() }
  }
}

// NOTES.md, rule 5: its passes are real.
inline fn keep_pass_rules(before: State, after: State, edit tx: Tx) {
  State { tests, .. } = after

  is_farm = is_farm_key(tx.user_id)
  passes_by_farm = tests.all_changes(before.tests, (_, was, now) => {
    probation = now?.stage.probation() else return true
    is_farm or probation.passes.is_empty() or was?.stage.probation() == probation
  })

  tx.guard_rule("only the build farm advances a probation", passes_by_farm)

  // The first of these guards against counting too many, and the second proves the exact count.
  recorded = new_passes(before, after)
  passes_recorded = tests.all_changes(before.tests, (name, was, now) => {
    probation = now?.stage.probation() else return true
    earlier = if was?.stage.probation() is some(same) and same.fix == probation.fix {
      same.passes
    } else {
      Map()
    }

    probation.passes.all(
      (setup, count) => count - (earlier.get(setup) else 0) <= (recorded.get((name, setup)) else 0)
    )
  })

  tx.guard_rule("a probation counts only the passes that were recorded", passes_recorded)
  if not tx.skips_proof {
    proved require counts_new_passes(before, after)
  }
}

// NOTES.md, rule 5: it follows a fix, and is served in full.
inline fn keep_return_rules(before: State, after: State, edit tx: Tx) {
  State { tests, revisions, newest_failures, .. } = after

  length_fixed = tests.all_changes(before.tests, (_, was, now) => {
    stays_out = was?.stage.blocks_builds() == false and now?.stage.blocks_builds() == false
    not stays_out or case_as_granted(was) == case_as_granted(now)
  })

  kept_length_fixed =
    tx.keeps_rule("a quarantine keeps the rates and approvals that it started with", length_fixed)
  proved require kept_length_fixed

  fix_built = tests.all_new_values(
    before.tests,
    test => test.stage.probation()?.fix,
    fix => {
      Revision { name, number } = fix else return true
      revisions.get(name) == number
    },
  )

  kept_fix_built = tx.keeps_rule("a fix is a revision that the farm has built", fix_built)
  proved require kept_fix_built

  return_earned = tests.all_changes(before.tests, (name, was, now) => {
    stage = was?.stage else return true
    stays_out = now?.stage.blocks_builds() == false
    has_new_failure = newest_failures.get(name) != before.newest_failures.get(name)
    stage.blocks_builds() or stays_out or (stage.status() is :recommended and not has_new_failure)
  })

  kept_return_earned =
    tx.keeps_rule("a test only returns after a complete probation", return_earned)
  proved require kept_return_earned

  // This decides which runs are still evidence.
  last_fix_served = tests.all_changes(before.tests, (_, was, now) => {
    test = now else return true
    if was?.stage.probation() is some(served) and test.stage.blocks_builds() {
      test.last_fix == served.fix.number
    } else {
      test.last_fix == (was?.last_fix else 0)
    }
  })

  kept_last_fix_served =
    tx.keeps_rule("a test's last fix is the one that brought it back", last_fix_served)
  proved require kept_last_fix_served
}

fn is_clean(state: State, name: Str) -> Bool {
  probation = state.tests.get(name)?.stage.probation() else return true
  (state.newest_failures.get(name) else return true) < probation.fix.number
}

spec fn State.has_clean_probations(self) -> Bool {
  every name: Text { is_clean(self, name) }
}

pub proof fn new_state_has_clean_probations() { claim State {}.has_clean_probations() }

// Counts the passes that a change has recorded at a probation's fix or later, by test and setup.
fn new_passes(before: State, after: State) -> Map<(Text, Text), Int> {
  var counts = Map<(Text, Text), Int>()
  _ = after.runs.all_changes(before.runs, ((name, _), _, now) => {
    run = now else return true
    fix = after.tests.get(name)?.stage.probation()?.fix else return true
    if run.outcome is :passed and run.revision.number >= fix.number {
      counts.increment((name, run.setup))
    }

    true
  })

  counts
}

// A probation starts from 0. After that its counts grow just as the test's stored passes do.
spec fn counts_new_passes(before: State, after: State) -> Bool {
  every name: Text {
    if after.tests.row(name)?.stage.probation() is some(now) {
      if before.tests.row(name)?.stage.probation()?.fix == now.fix {
        counts_on(before, after, name)
      } else {
        now.passes.is_empty()
      }
    }
  }
}

// If the test is on probation, it's the same one as before, with just the new passes added.
pub spec fn counts_on(before: State, after: State, name: Str) -> Bool {
  now = after.tests.row(name)?.stage.probation() else return true
  was = before.tests.row(name)?.stage.probation() else return false
  was.fix == now.fix and every setup: Text {
    now.passes_on(setup) - was.passes_on(setup)
      == after.stored_passes(name, setup, now.fix) - before.stored_passes(name, setup, now.fix)
  }
}

spec fn State.stored_passes(self, name: Str, setup: Str, fix: Revision) -> Int {
  @runs.entries().count(
    row => row.0.0 == name
      and row.1.outcome is :passed
      and row.1.setup == setup
      and row.1.revision.number >= fix.number
  )
}

// Leaves out the added and dropped setups, which do change in quarantine. setups.stet has their
// rules.
fn case_as_granted(test: Test?) -> Case? {
  Case { ..try test?.stage.case(), added_setups: [], dropped_setups: Set() }
}
