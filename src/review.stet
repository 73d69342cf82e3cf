// Decides requests for quarantine: what evidence they need, and whose approval.
import error
import ./diagnosis { diagnose, Evidence }
import ./runs { Run }
import ./stages { Approvals, Case, Waiver }
import ./state { State, Test }

pub fn request_quarantine(edit state: State, name: Str, person_id: Str, reason: Str, now: Moment) {
  test = error.found(state.tests.get(name))
  if test.stage is not :active {
    fail error.conflict("This test is already {test.stage.status()}.", code: "not_active")
  }

  evidence = demand_evidence(state.recent_runs(name, now))
  case = Case { requester_id: person_id, reason, evidence }
  state.tests.put(name, Test { ..test, stage: :requested(case) })
}

fn demand_evidence(runs: [Run]) -> Evidence {
  claim if succeeds { diagnosis.is_shown_by(runs, result) }
  claim if diagnose(runs) returns verdict {
    if verdict is :flaky(found) { succeeds and identical(result, found) } else { fails }
  }

  match diagnose(runs) {
    :flaky(evidence) => evidence
    :broken(_) => fail error.conflict("It keeps failing at its newest revision.", code: "broken")
    :needs_rerun(_) => fail error.conflict(
      "Run it again at the revision where it last failed, on a good machine.",
      code: "needs_rerun",
    )
    :bad_machine(_) =>
      fail error.conflict("A bad machine explains its failures.", code: "bad_machine")
    :passing | :no_results => fail error.conflict(
      "It hasn't both passed and failed on the same revision and setup.",
      code: "no_evidence",
    )
  }
}

pub type Approver = owner | quality_lead | release_manager

// Returns whose approval a request still needs, going by the board as it is now.
pub fn waiting_for(state: State, test: Test, approvals: Approvals) -> List<Approver> {
  var waiting = List<Approver>()
  if not has_owners_approval(state, test, approvals) { waiting.push(:owner) }
  if needs_lead(state, test, approvals) { waiting.push(:quality_lead) }
  if state.is_frozen() { waiting.push(:release_manager) }

  // The freeze has ended, or the feature has another check. Neither silences a test by itself.
  if waiting.is_empty() { waiting.push(:owner) }
  waiting
}

// Returns whether a request has all the approvals that it would need outside a freeze.
fn is_agreed(state: State, test: Test, approvals: Approvals) -> Bool {
  has_owners_approval(state, test, approvals) and not needs_lead(state, test, approvals)
}

fn manages_freeze(state: State, person_id: Str) -> Bool {
  state.is_frozen() and state.role_of(person_id) == :release_manager
}

fn has_owners_approval(state: State, test: Test, approvals: Approvals) -> Bool {
  approvals.owner_id == test.owner_id and state.role_of(test.owner_id) is not none
}

// Returns the features whose last check is this test, which has to be one that blocks builds.
pub fn features_at_risk(state: State, test: Test) -> List<Text> {
  test.features.filter(feature => state.check_count(feature) <= 1)
}

// The lead is a second opinion, so a lead who owns the test needs another one.
fn can_join_as_lead(state: State, test: Test, person_id: Str) -> Bool {
  state.role_of(person_id) == :quality_lead and person_id != test.owner_id
}

fn needs_lead(state: State, test: Test, approvals: Approvals) -> Bool {
  // This saves the rules about a lead's approval a long search.
  claim result == test.features.any(
    feature => state.check_count(feature) <= 1
      and not (approvals.waiver is some(given)
        and given.features.has(feature)
        and can_join_as_lead(state, test, given.lead_id))
  )

  features_at_risk(state, test).any(feature => {
    waiver = approvals.waiver else return true
    not waiver.features.has(feature) or not can_join_as_lead(state, test, waiver.lead_id)
  })
}

fn add_approval(state: State, test: Test, edit approvals: Approvals, person_id: Str) {
  if person_id == test.owner_id {
    approvals.owner_id = person_id
  } else if can_join_as_lead(state, test, person_id) and needs_lead(state, test, approvals) {
    approvals.waiver = Waiver { lead_id: person_id, features: features_at_risk(state, test) }
  } else if manages_freeze(state, person_id) {
    // An early approval isn't kept, so that none can be left over for a later freeze.
    if not is_agreed(state, test, approvals) {
      fail error.conflict("The release manager approves last.", code: "too_early")
    }
  } else {
    fail error.forbidden("This request isn't yours to approve.", code: "not_approver")
  }
}

// Records this person's approval, and starts the quarantine if it was the last one needed.
pub fn approve(edit state: State, name: Str, person_id: Str, now: Moment) {
  test = error.found(state.tests.get(name))
  var case = open_request(test)
  add_approval(state, test, edit case.approvals, person_id)

  // A change may have broken the test since the request was made.
  case.evidence = demand_evidence(state.recent_runs(name, now))
  is_granted = is_agreed(state, test, case.approvals)
    and (not state.is_frozen() or manages_freeze(state, person_id))
  if is_granted and state.is_frozen() { case.approvals.manager_id = person_id }

  state.tests.put(name, Test {
    ..test,
    stage: if is_granted { :quarantined(case) } else { :requested(case) },
  })
}

// Whoever made a request withdraws it this way too.
pub fn reject(edit state: State, name: Str, person_id: Str) {
  test = error.found(state.tests.get(name))
  case = open_request(test)
  has_a_say = person_id == test.owner_id
    or person_id == case.requester_id
    or state.role_of(person_id) is some(:quality_lead | :release_manager)
  if not has_a_say {
    fail error.forbidden("This request isn't yours to reject.", code: "not_allowed")
  }

  state.tests.put(name, Test { ..test, stage: :active })
}

fn open_request(test: Test) -> Case {
  :requested(case) =
    test.stage else fail error.conflict("This test has no open request.", code: "not_requested")
  case
}
