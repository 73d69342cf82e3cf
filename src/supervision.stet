// Takes a quarantined test through probation, and back into the builds.
import error
import ./events { Event }
import ./probation { Probation }
import ./runs { Revision, Run }
import ./stages { Case, Stage }
import ./state { State, Test }

// Starts a probation. Reporting another fix during one starts it again.
pub fn report_fix(edit state: State, name: Str, revision: Str) {
  test = error.found(state.tests.get(name))
  case = match test.stage {
    :on_probation(_, current) if current.fix.name == revision =>
      fail error.conflict("That fix is already on probation.", code: "already_reported")
    :quarantined(granted) | :on_probation(granted, _) => granted
    :active | :requested(_) => fail not_quarantined()
  }

  number = state.revisions.get(revision)
    else fail error.conflict("The farm hasn't built that revision yet.", code: "unknown_revision")
  if state.has_failed_since(name, number) {
    fail error.conflict("The test has failed at that revision or a newer one.", code: "not_fixed")
  }

  probation = Probation { fix: Revision { name: revision, number } }
  state.tests.put(name, Test { ..test, stage: :on_probation(case, probation) })
}

fn not_quarantined() -> error.Error {
  error.conflict("This test isn't in quarantine.", code: "not_quarantined")
}

// Returns whether that completes the test's probation.
pub fn drop_setup(edit state: State, name: Str, setup: Str) -> Bool {
  test = error.found(state.tests.get(name))
  stage: Stage = match test.stage {
    :quarantined(case) => :quarantined(without_setup(case, setup))
    :on_probation(case, probation) => :on_probation(without_setup(case, setup), probation)
    :active | :requested(_) => fail not_quarantined()
  }

  state.tests.put(name, Test { ..test, stage })
  stage.status() is :recommended and test.stage.status() is not :recommended
}

fn without_setup(take case: Case, setup: Str) -> Case {
  // It drops that setup, and no other.
  claim if succeeds {
    every other: Text {
      result.dropped_setups.has(other) == (other == setup or (old case).dropped_setups.has(other))
    }
  }

  if not case.needs_passes_on(setup) {
    fail error.conflict("This test doesn't have to pass on that setup.", code: "unknown_setup")
  }

  case.dropped_setups.add(setup)
  if case.quotas().is_empty() {
    fail error.conflict("A test has to pass on at least one setup to return.", code: "last_setup")
  }

  case
}

// Every run comes through here, in the change that records it.
pub fn observe(edit state: State, name: Str, run: Run) {
  if run.outcome is :failed and not state.has_failed_since(name, run.revision.number) {
    state.newest_failures.put(name, run.revision.number)
  }

  var test = state.tests.get(name) else return

  // A failure can complete a probation too, if it brings back a flaky setup that has its passes.
  was_recommended = test.stage.status() is :recommended
  if run.outcome is :failed and test.stage.note_failure_on(run.setup) {
    state.tests.put(name, test)
  }

  :on_probation(case, probation) = test.stage else return
  if probation.after(run) is some(next) {
    state.tests.put(name, Test { ..test, stage: :on_probation(case, next) })
    if case.is_served_by(next) and not was_recommended {
      state.add_event(name, Event { at: run.uploaded_at, action: :recommended, detail: run.build })
    }
  } else {
    state.tests.put(name, Test { ..test, stage: :quarantined(case) })
    state.add_event(name, Event {
      at: run.uploaded_at,
      action: :probation_failed,
      detail: run.build,
    })
  }
}

pub fn reinstate(edit state: State, name: Str) {
  test = error.found(state.tests.get(name))
  :on_probation(case, probation) =
    test.stage else fail error.conflict("This test isn't on probation.", code: "not_on_probation")
  if not case.is_served_by(probation) {
    fail error.conflict("This test needs more passes.", code: "probation_incomplete")
  }

  state.tests.put(name, Test { ..test, stage: :active, last_fix: probation.fix.number })
}
