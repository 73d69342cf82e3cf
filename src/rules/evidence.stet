// The rules on what a request for quarantine rests on.
part of state

// NOTES.md, rule 1. What a `flaky` verdict shows is claimed in `diagnose`.
inline fn keep_evidence_rules(before: State, after: State, edit tx: Tx) {
  State { tests, .. } = after

  evidence_recorded = tests.all_changes(before.tests, (name, was, now) => {
    evidence = evidence_relied_on(was, now) else return true
    has_run(before, name, evidence.pass) and has_run(before, name, evidence.failure)
  })

  kept_evidence_recorded =
    tx.keeps_rule("evidence is made of the test's own recorded runs", evidence_recorded)
  proved require kept_evidence_recorded

  // This is only proved, since testing it would repeat the diagnosis.
  if not tx.skips_proof {
    proved require every name: Text { follows_verdict(before, after, name, tx.now) }
  }
}

// Returns the evidence if this edit opens a request, starts a quarantine or replaces the evidence.
fn evidence_relied_on(was: Test?, now: Test?) -> Evidence? {
  evidence = (try now?.stage.case()).evidence
  is_carried_over = was?.stage.case()?.evidence == evidence
    and was?.stage.blocks_builds() == now?.stage.blocks_builds()
  if is_carried_over { none } else { evidence }
}

// This starts from the newest run, so it seldom reads many.
fn has_run(state: State, name: Str, run: Run) -> Bool {
  claim result == state.rows_of(name).any(row => row.1 == run)

  for row in state.runs.all().under(name).reversed() {
    if row.value() == run { return true }
  }

  false
}

// Evidence is just what the test's verdict gives at that moment, rates and all.
spec fn follows_verdict(before: State, after: State, name: Str, now: Moment) -> Bool {
  evidence = evidence_relied_on(before.tests.row(name), after.tests.row(name)) else return true
  runs = before.runs_in_evidence(name, now)
  diagnose(runs) returns _ and diagnose(runs) is :flaky(found) and found == evidence
}
