// Decides requests for quarantine: what evidence they need, and whose approval.
import error
import ./diagnosis { diagnose, Evidence }
import ./runs { Run }
import ./stages { Approvals, Case }
import ./state { State, Test }

pub fn request_quarantine(edit state: State, name: Str, person_id: Str, reason: Str, now: Moment) {
  test = error.found(state.tests.get(name))
  if test.stage is not :active {
    fail error.conflict("This test is already {test.stage.status()}.", code: "not_active")
  }

  evidence = demand_evidence(state.recent_runs(name, now))
  case = Case { requester_id: person_id, reason, evidence }
  state.tests.put(name, Test { ..test, stage: :requested(case) })
}

fn demand_evidence(runs: [Run]) -> Evidence {
  match diagnose(runs) {
    :flaky(evidence) => evidence
    :broken(_) => fail error.conflict("It keeps failing at its newest revision.", code: "broken")
    :needs_rerun(_) =>
      fail error.conflict("Run it again where it last failed.", code: "needs_rerun")
    :bad_machine(_) =>
      fail error.conflict("A bad machine explains its failures.", code: "bad_machine")
    :passing | :no_results => fail error.conflict(
      "It hasn't both passed and failed on the same revision and setup.",
      code: "no_evidence",
    )
  }
}

pub type Approver = owner

// Returns whose approval a request still needs, going by the board as it is now.
pub fn waiting_for(state: State, test: Test, approvals: Approvals) -> List<Approver> {
  var waiting = List<Approver>()
  if not has_owners_approval(state, test, approvals) { waiting.push(:owner) }
  waiting
}

fn has_owners_approval(state: State, test: Test, approvals: Approvals) -> Bool {
  approvals.owner_id == test.owner_id and state.role_of(test.owner_id) is not none
}

// Records this person's approval, and starts the quarantine if it was the last one needed.
pub fn approve(edit state: State, name: Str, person_id: Str, now: Moment) {
  test = error.found(state.tests.get(name))
  var case = open_request(test)
  if person_id != test.owner_id {
    fail error.forbidden("This request isn't yours to approve.", code: "not_approver")
  }

  case.approvals.owner_id = person_id

  // A change may have broken the test since the request was made.
  case.evidence = demand_evidence(state.recent_runs(name, now))
  is_granted = has_owners_approval(state, test, case.approvals)
  state.tests.put(name, Test {
    ..test,
    stage: if is_granted { :quarantined(case) } else { :requested(case) },
  })
}

// Whoever made a request withdraws it this way too.
pub fn reject(edit state: State, name: Str, person_id: Str) {
  test = error.found(state.tests.get(name))
  case = open_request(test)
  has_a_say = person_id == test.owner_id
    or person_id == case.requester_id
    or state.role_of(person_id) is some(:quality_lead | :release_manager)
  if not has_a_say {
    fail error.forbidden("This request isn't yours to reject.", code: "not_allowed")
  }

  state.tests.put(name, Test { ..test, stage: :active })
}

fn open_request(test: Test) -> Case {
  :requested(case) =
    test.stage else fail error.conflict("This test has no open request.", code: "not_requested")
  case
}
