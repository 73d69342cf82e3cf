// The rules on which setups a test has to pass on.
part of state

// NOTES.md, rule 5: it passes wherever it failed, unless a lead drops that setup.
inline fn keep_setup_rules(before: State, after: State, edit tx: Tx) {
  State { tests, runs, .. } = after

  failed_setups_count = runs.all_changes(before.runs, ((name, _), _, now) => {
    run = now else return true
    run.outcome is :passed
      or (before.tests.get(name)?.stage.blocks_builds() else true)
      or has_to_pass_on(tests.get(name), run.setup)
  })
    and tests.all_changes(before.tests, (_, was, now) => {
      case = was?.stage.case() else return true
      later = now?.stage.case() else return true
      case.added_setups.all(setup => is_flaky_or_added(later, setup))
    })

  kept_failed_setups_count =
    tx.keeps_rule("a test has to pass wherever it failed in quarantine", failed_setups_count)
  proved require kept_failed_setups_count

  // By the rule above, no setup is left dropped by a change that stores a failure on it. So one
  // that's dropped now was dropped by a lead, after its last failure.
  drops_by_lead = tests.all_changes(before.tests, (_, was, now) => {
    case = now?.stage.case() else return true
    before.role_of(tx.user_id) == :quality_lead
      or (was?.stage.case()?.dropped_setups else Set()).has_all(case.dropped_setups)
  })

  kept_drops_by_lead = tx.keeps_rule("only a quality lead drops a setup", drops_by_lead)
  proved require kept_drops_by_lead

  // With none left, a probation would be complete without a single pass.
  setup_left = tests.all_changes(
    before.tests,
    (_, was, now) => not has_valid_drops(was) or has_valid_drops(now),
  )
  kept_setup_left =
    tx.keeps_rule("a setup is only dropped in quarantine, and never the last", setup_left)
  proved require kept_setup_left
}

// NOTES.md, rule 5: whatever is dropped, one setup has as many passes as one of the flaky setups
// called for. The last rule above keeps a test's drops valid.
pub proof fn one_setup_left_takes_passes(test: Test) {
  claim if test.stage.status() is :recommended and has_valid_drops(test) {
    test.stage is :on_probation(case, served) and any setup: Text {
      served.passes_on(setup) >= 5
        and case.evidence.rates.any(
          rate => served.passes_on(setup) * rate.failures >= 5 * rate.runs
        )
    }
  }
}

fn has_to_pass_on(test: Test?, setup: Str) -> Bool {
  case = test?.stage.case() else return false
  is_flaky_or_added(case, setup) and not case.dropped_setups.has(setup)
}

fn is_flaky_or_added(case: Case, setup: Str) -> Bool {
  case.evidence.rates.any(rate => rate.setup == setup) or case.added_setups.any(it => it == setup)
}

fn has_valid_drops(test: Test?) -> Bool {
  case = test?.stage.case() else return true
  is_before_quarantine = test?.stage is some(:requested(_))
  if is_before_quarantine { case.dropped_setups.is_empty() } else { has_setup_left(case) }
}

fn has_setup_left(case: Case) -> Bool {
  case.evidence.rates.any(rate => not case.dropped_setups.has(rate.setup))
    or case.added_setups.any(setup => not case.dropped_setups.has(setup))
}
