// The terms that the claims about observing a run use.
part of supervision

// Whether the test is in or out of quarantine as it was, on the same case.
pub spec fn keeps_case(before: State, after: State, name: Str) -> Bool {
  (was, now) = (before.tests.row(name)?.stage, after.tests.row(name)?.stage)
  was?.blocks_builds() == now?.blocks_builds() and match (was?.case(), now?.case()) {
    (some(earlier), some(later)) => only_gains_setups(earlier, later)
    (none, none) => true
    else => false
  }
}

// If the test is on probation, it's the same one as before, with at most this run added.
spec fn counts_just(before: State, after: State, name: Str, run: Run?) -> Bool {
  opaque
  now = after.tests.row(name)?.stage.probation() else return true
  was = before.tests.row(name)?.stage.probation() else return false
  was.fix == now.fix and every setup: Text {
    counts = run is some(pass)
      and pass.outcome is :passed
      and pass.setup == setup
      and pass.revision.number >= now.fix.number
    now.passes_on(setup) - was.passes_on(setup) == if counts { 1 } else { 0 }
  }
}

// Whether the test has to pass on this setup, if it's in quarantine.
pub spec fn awaits_setup(state: State, name: Str, setup: Str) -> Bool {
  match state.tests.row(name)?.stage {
    some(:quarantined(case) | :on_probation(case, _)) =>
      has_quota(setup, case.evidence.rates, case.added_setups, case.dropped_setups)
    else => true
  }
}

// Whether each test has kept its case, and has to pass wherever a new run of it failed.
pub spec fn has_observed_new_runs(before: State, after: State) -> Bool {
  (every name: Text { keeps_case(before, after, name) }) and every key: (Text, Int) {
    if after.runs.row(key) is some(run) and run.outcome is :failed {
      before.runs.row(key) == run or awaits_setup(after, key.0, run.setup)
    }
  }
}
