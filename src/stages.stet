// Where a test is on its way into quarantine and back.
import ./diagnosis { Evidence }
import ./probation { any_quota, has_quota, has_served, Probation, Quota }
import ./runs { Run }

// A quality lead's agreement to leave these features with no check.
pub data Waiver { lead_id: Text, features: List<Text> }

// Who has approved a request. An approval only counts while its giver still has the right to it.
pub data Approvals { owner_id: Text? = none, waiver: Waiver? = none, manager_id: Text? = none }

// One request for quarantine, which stays with the test until it's rejected or the test returns.
pub data Case {
  requester_id: Text,
  reason: Text,
  evidence: Evidence,
  approvals: Approvals = Approvals {},
  added_setups: List<Text> = [],  // where it has failed in quarantine, but wasn't flaky
  // These stay in the rates or in `added_setups`, so that each can come back as it was.
  dropped_setups: Set<Text> = Set(),
}

pub fn Case.any_quota(self, matches: fn(Quota) -> Bool) -> Bool {
  any_quota(@evidence.rates, @added_setups, @dropped_setups, matches)
}

pub fn Case.is_served_by(self, probation: Probation) -> Bool {
  claim result == has_served(probation, @evidence.rates, @added_setups, @dropped_setups)

  not @any_quota(quota => probation.passes_on(quota.setup) < quota.needed)
}

pub fn Case.needs_passes_on(self, setup: Str) -> Bool {
  claim result == has_quota(setup, @evidence.rates, @added_setups, @dropped_setups)

  @any_quota(quota => quota.setup == setup)
}

pub fn Case.has_setup_left(self) -> Bool { @any_quota(_ => true) }

// Returns false if the test already has to pass there.
fn Case.add_setup(edit self, setup: Str) -> Bool {
  claim only_gains_setups(old self, self)
  claim has_quota(setup, @evidence.rates, @added_setups, @dropped_setups)
  claim result or identical(self, old self)

  was_dropped = @dropped_setups.swap_remove(setup)
  if @needs_passes_on(setup) { return was_dropped }
  @added_setups.push(setup)
  true
}

pub type Stage = active | requested(Case) | quarantined(Case) | on_probation(Case, Probation)

pub fn Stage.case(self) -> Case? {
  match self {
    :active => none
    :requested(case) | :quarantined(case) | :on_probation(case, _) => case
  }
}

pub fn Stage.probation(self) -> Probation? {
  if self is :on_probation(_, probation) { probation } else { none }
}

pub fn Stage.blocks_builds(self) -> Bool {
  // The rules and the routes both call this, so only this claim would notice a mistake in it.
  claim result == (self is :active or self is :requested(_))

  match self {
    :active | :requested(_) => true
    :quarantined(_) | :on_probation(_, _) => false
  }
}

// A test has to pass wherever it fails in quarantine. Returns whether that adds this setup, or
// brings it back.
pub fn Stage.note_failure_on(edit self, setup: Str) -> Bool {
  match edit self {
    :active | :requested(_) => false
    :quarantined(case) | :on_probation(case, _) => case.add_setup(setup)
  }
}

// Counts a run toward the probation, or ends it. Returns false if the test isn't on probation.
pub fn Stage.advance_probation(edit self, run: Run) -> Bool {
  claim identical(@case(), (old self).case())

  match edit self {
    :active | :requested(_) | :quarantined(_) => return false
    :on_probation(case, probation) => match probation.after(run) {
      some(next) => probation = next
      none => self = :quarantined(case)
    }
  }

  true
}

// A stage as callers name it. A test is `recommended` for reinstatement once its probation is
// complete.
pub type Status = active | requested | quarantined | on_probation | recommended

pub fn Stage.status(self) -> Status {
  claim (result is :recommended)
    == (self is :on_probation(granted, served)
      and has_served(served, granted.evidence.rates, granted.added_setups, granted.dropped_setups))

  match self {
    :active => :active
    :requested(_) => :requested
    :quarantined(_) => :quarantined
    :on_probation(case, probation) if case.is_served_by(probation) => :recommended
    :on_probation(_, _) => :on_probation
  }
}

// Whether the case is the same, except that setups may have been added or brought back.
pub spec fn only_gains_setups(was: Case, now: Case) -> Bool {
  identical(now, Case { ..was, added_setups: now.added_setups, dropped_setups: now.dropped_setups })
    and was.added_setups.all(setup => now.added_setups.has(setup))
    and every setup: Text {
      was.dropped_setups.has(setup) or not now.dropped_setups.has(setup)
    }
}
