// The rules on whose approval a quarantine needs.
part of state

// NOTES.md, rule 2.
inline fn keep_owner_rules(before: State, after: State, edit tx: Tx) {
  State { tests, .. } = after

  own_approvals = tests.all_changes(before.tests, (_, was, now) => {
    adds_only_approvals_by(tx.user_id, approvals_of(was), approvals_of(now))
  })

  kept_own_approvals = tx.keeps_rule("nobody approves in another's name", own_approvals)
  proved require kept_own_approvals

  owner_agreed = tests.all_changes(before.tests, (_, was, now) => {
    test = newly_silenced(was, now) else return true
    approvals_of(now).owner_id == test.owner_id and before.role_of(test.owner_id) is not none
  })

  kept_owner_agreed = tx.keeps_rule("quarantine needs the owner's approval", owner_agreed)
  proved require kept_owner_agreed
}

// NOTES.md, rule 3.
inline fn keep_last_check_rule(before: State, after: State, edit tx: Tx) {
  State { tests, .. } = after

  lead_agreed = tests.all_changes(before.tests, (_, was, now) => {
    test = newly_silenced(was, now) else return true
    test.features.all(feature => after.check_count(feature) > 0 or is_waived(before, test, feature))
  })

  kept_lead_agreed =
    tx.keeps_rule("taking a feature's last check needs a quality lead", lead_agreed)
  proved require kept_lead_agreed
}

// NOTES.md, rule 4.
inline fn keep_freeze_rules(before: State, after: State, edit tx: Tx) {
  State { tests, frozen_release, .. } = after

  is_manager = before.role_of(tx.user_id) == :release_manager
  manager_agreed = tests.all_changes(before.tests, (_, was, now) => {
    newly_silenced(was, now) is none or before.frozen_release is none or is_manager
  })

  kept_manager_agreed =
    tx.keeps_rule("in a freeze, only a release manager starts a quarantine", manager_agreed)
  proved require kept_manager_agreed

  freeze_by_manager = frozen_release == before.frozen_release or is_manager
  kept_freeze_by_manager =
    tx.keeps_rule("only a release manager starts or ends a freeze", freeze_by_manager)
  proved require kept_freeze_by_manager
}

// NOTES.md, rules 2 to 4. Nobody else has a say, even once all the approvals are in.
inline fn keep_approver_rule(before: State, after: State, edit tx: Tx) {
  State { tests, .. } = after

  approver_needed = tests.all_changes(before.tests, (_, was, now) => {
    test = was else return true
    not is_approval(was, now)
      or tx.user_id == test.owner_id
      or (before.role_of(tx.user_id) == :release_manager and before.frozen_release is not none)
      or (before.role_of(tx.user_id) == :quality_lead and lacks_waiver(before, test))
  })

  kept_approver_needed =
    tx.keeps_rule("only the owner, or someone who's needed, approves a request", approver_needed)
  proved require kept_approver_needed
}

// Returns the test if this edit stops it from blocking builds.
fn newly_silenced(was: Test?, now: Test?) -> Test? {
  test = try now
  was_blocking = was?.stage.blocks_builds() else true
  if was_blocking and not test.stage.blocks_builds() { test } else { none }
}

fn approvals_of(test: Test?) -> Approvals { test?.stage.case()?.approvals else Approvals {} }

fn adds_only_approvals_by(person_id: Str, was: Approvals, now: Approvals) -> Bool {
  (now.owner_id is none or now.owner_id == was.owner_id or now.owner_id == person_id)
    and (now.waiver is none or now.waiver == was.waiver or now.waiver?.lead_id == person_id)
    and (now.manager_id is none or now.manager_id == was.manager_id or now.manager_id == person_id)
}

// Returns whether this edit records an approval or starts a quarantine.
fn is_approval(was: Test?, now: Test?) -> Bool {
  newly_silenced(was, now) is not none
    or (now?.stage.case() is not none and approvals_of(now) != approvals_of(was))
}

fn lacks_waiver(state: State, test: Test) -> Bool {
  test.features.any(
    feature => state.check_count(feature) <= 1 and not is_waived(state, test, feature)
  )
}

fn is_waived(state: State, test: Test, feature: Str) -> Bool {
  waiver = approvals_of(test).waiver else return false
  waiver.features.has(feature)
    and state.role_of(waiver.lead_id) == :quality_lead
    and waiver.lead_id != test.owner_id
}
