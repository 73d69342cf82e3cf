// Takes a quarantined test through probation, and back into the builds.
part specs/supervision

import error
import server/saved_state { Tx }
import ./events { Action, Event }
import ./probation { has_quota, Probation }
import ./runs { Revision, Run }
import ./stages { Case, only_gains_setups, Stage, Status }
import ./state { State, Test }

// Starts a probation. Reporting another fix during one starts it again.
pub fn report_fix(edit state: State, name: Str, revision: Str) {
  test = error.found(state.tests.get(name))
  case = match test.stage {
    :on_probation(_, current) if current.fix.name == revision =>
      fail error.conflict("That fix is already on probation.", code: "already_reported")
    :quarantined(granted) | :on_probation(granted, _) => granted
    :active | :requested(_) => fail not_quarantined()
  }

  number = state.revisions.get(revision)
    else fail error.conflict("The farm hasn't built that revision yet.", code: "unknown_revision")
  if state.has_failed_since(name, number) {
    fail error.conflict("The test has failed at that revision or a newer one.", code: "not_fixed")
  }

  probation = Probation { fix: Revision { name: revision, number } }
  state.tests.put(name, Test { ..test, stage: :on_probation(case, probation) })
}

fn not_quarantined() -> error.Error {
  error.conflict("This test isn't in quarantine.", code: "not_quarantined")
}

pub fn drop_setup(edit state: State, tx: Tx, name: Str, setup: Str, reason: Str) {
  test = error.found(state.tests.get(name))
  stage: Stage = match test.stage {
    :quarantined(case) => :quarantined(without_setup(case, setup))
    :on_probation(case, probation) => :on_probation(without_setup(case, setup), probation)
    :active | :requested(_) => fail not_quarantined()
  }

  state.note(tx, name, :setup_dropped, "{setup}: {reason}")
  save_progress(edit state, name, test.stage.status(), Test { ..test, stage }, tx.now, build: none)
}

fn without_setup(take case: Case, setup: Str) -> Case {
  // It drops that setup, and no other.
  claim if succeeds {
    every other: Text {
      result.dropped_setups.has(other) == (other == setup or (old case).dropped_setups.has(other))
    }
  }

  if not case.needs_passes_on(setup) {
    fail error.conflict("This test doesn't have to pass on that setup.", code: "unknown_setup")
  }

  case.dropped_setups.add(setup)
  if not case.has_setup_left() {
    fail error.conflict("A test has to pass on at least one setup to return.", code: "last_setup")
  }

  case
}

// Every shared run comes through here, in the change that records it.
pub fn observe(edit state: State, name: Str, run: Run) {
  // These save the stored rules a long search.
  claim every other: Text { keeps_case(old state, state, other) }
  claim if run.outcome is :failed { awaits_setup(state, name, run.setup) }
  claim every other: Text {
    counts_just(old state, state, other, if other == name { run } else { none })
  }

  if run.outcome is :failed { remember_failure(edit state, name, run.revision) }

  var test = state.tests.get(name) else return
  was = test.stage.status()
  gains_setup = run.outcome is :failed and test.stage.note_failure_on(run.setup)
  was_on_probation = test.stage.advance_probation(run)
  if gains_setup or was_on_probation {
    save_progress(edit state, name, was, test, run.uploaded_at, run.build)
  }
}

// No fix can be reported at this revision or an older one.
fn remember_failure(edit state: State, name: Str, revision: Revision) {
  if not state.has_failed_since(name, revision.number) {
    state.newest_failures.put(name, revision.number)
  }
}

// Saves a test after a run or a drop, with an event if that completed or ended its probation.
fn save_progress(
  edit state: State,
  name: Str,
  was: Status,
  take test: Test,
  at: Moment,
  build: Str?,
) {
  milestone = milestone_between(was, test.stage.status())
  state.tests.put(name, test)
  if milestone is some(action) { state.add_event(name, Event { at, action, detail: build }) }
}

// A pass or a drop can complete a probation. So can a failure, if it brings back a flaky setup that
// has its passes.
table milestone_between(was: Status, now: Status) -> Action? {
  :on_probation                 | :recommended => :recommended
  :on_probation or :recommended | :quarantined => :probation_failed
  _                             | _            => none
}

pub fn reinstate(edit state: State, name: Str) {
  test = error.found(state.tests.get(name))
  :on_probation(case, probation) =
    test.stage else fail error.conflict("This test isn't on probation.", code: "not_on_probation")
  if not case.is_served_by(probation) {
    fail error.conflict("This test needs more passes.", code: "probation_incomplete")
  }

  state.tests.put(name, Test { ..test, stage: :active, last_fix: probation.fix.number })
}
