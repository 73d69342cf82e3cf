// The rules on every change, which are in rules/ by subject. They're worded apart from the code
// that makes the changes, so that one slip can't change both.
//
// Each group names the rule of NOTES.md that it keeps. Rules 9 and 10 aren't about what's stored:
// `cause_of` claims the first, and scenes/names.tests tests the second.
part of state

pub State is saved_state.Stored {
  keeps_members = true

  // This runs after every change, whichever route made it. If a rule is broken, nothing is saved.
  // The groups are inline, so that it's each route that has to prove their rules.
  fn rules(before: State, after: State, edit tx: Tx) {
    // A new table won't compile until it's listed here, so give it its rules then.
    State {
      people: _,
      tests: _,
      revisions: _,
      builds: _,
      runs: _,
      branch_runs: _,
      history,
      failures: _,
      newest_failures: _,
      frozen_release: _,
      last_serial: _,
    } = after

    // rules/catalog.stet
    keep_catalog_rules(before, after, edit tx)

    // rules/results.stet
    keep_result_rules(before, after, edit tx)
    keep_ruling_rule(before, after, edit tx)
    keep_branch_rule(before, after, edit tx)
    keep_order_rule(before, after, edit tx)

    // rules/evidence.stet
    keep_evidence_rules(before, after, edit tx)

    // rules/approvals.stet
    keep_owner_rules(before, after, edit tx)
    keep_last_check_rule(before, after, edit tx)
    keep_freeze_rules(before, after, edit tx)
    keep_approver_rule(before, after, edit tx)

    // rules/probation.stet
    keep_failure_rules(before, after, edit tx)
    keep_pass_rules(before, after, edit tx)
    keep_return_rules(before, after, edit tx)

    // rules/setups.stet, where `one_setup_left_takes_passes` proves what these are for
    keep_setup_rules(before, after, edit tx)

    history_is_final = history.all_old_rows(before.history, _ => false)
    kept_history_is_final = tx.keeps_rule("history is never rewritten", history_is_final)
    proved require kept_history_is_final
  }
}
