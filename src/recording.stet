// Stores a build, with its ruling and its runs.
part specs/recording

import error
import ./builds { Build, Result }
import ./rulings { excuses_every_failure, rule_on, Summary }
import ./runs { BranchRun, Revision, Run }
import ./state { counts_on, Fingerprint, State, Upload }
import ./supervision { has_observed_new_runs }

// This keeps the results of tests that aren't in the catalog too, as evidence for when they are.
pub fn record_build(
  edit state: State,
  build: Build,
  fingerprint: Fingerprint,
  now: Moment,
) -> Summary {
  // A build is refused only if its name has been used, or its base isn't a shared revision.
  claim fails
    == ((old state).builds.row(build.name) is not none
      or (build.base is some(name) and (old state).revisions.row(name) is none))

  // Each of its results is stored once, under its test and as it was sent, and no other run is.
  claim if succeeds and build.base is none {
    adds_just(old state, state, build, build.results, now)
      and identical(state.branch_runs, (old state).branch_runs)
  }

  claim if succeeds and build.base is not none {
    adds_just_branch_runs(old state, state, build, build.results, now)
  }

  // A branch changes nothing that a verdict, a status, a probation or a fix goes by.
  claim if build.base is not none {
    identical(state.tests, (old state).tests)
      and identical(state.runs, (old state).runs)
      and identical(state.revisions, (old state).revisions)
      and identical(state.newest_failures, (old state).newest_failures)
  }

  // It passes exactly when every test that failed it was in quarantine, and that ruling is stored.
  claim if succeeds {
    (result.ruling() is :passed) == excuses_every_failure(old state, build.results)
  }

  claim if succeeds { state.builds.row(build.name)?.summary == result }

  // This saves the rules about setups a long search.
  claim has_observed_new_runs(old state, state)

  if state.builds.get(build.name) is some(earlier) {
    fail refusal_after(earlier, build, fingerprint)
  }

  base = find_base(state, build)
  (summary, failures) = rule_on(state, build, base)
  state.builds.insert(build.name, Upload { at: now, fingerprint, summary })
  for place, failure in failures { state.failures.insert((build.name, place), failure) }
  match base {
    some(revision) => record_branch_runs(edit state, build, revision.name, now)
    none => record_shared_runs(edit state, build, now)
  }

  summary
}

fn refusal_after(earlier: Upload, build: Build, fingerprint: Fingerprint) -> error.Error {
  // All that's known of a build with no fingerprint is that it had no base.
  if (earlier.fingerprint is none and build.base is none) or earlier.fingerprint == fingerprint {
    error.conflict("A build of this name is already recorded.", code: "already_uploaded")
  } else {
    error.conflict(
      "A different build has this name, so nothing was stored. Send it under a new name.",
      code: "name_in_use",
    )
  }
}

// Returns none for a shared build.
fn find_base(state: State, build: Build) -> Revision? {
  name = try build.base
  number = state.revisions.get(name) else fail error.conflict(
    "No shared build has had that base as its revision.",
    code: "unknown_base",
  )
  Revision { name, number }
}

fn record_branch_runs(edit state: State, build: Build, base: Str, now: Moment) {
  require build.base == base
  claim adds_just_branch_runs(old state, state, build, build.results, now)

  for done, attempt in build.results {
    invariant adds_just_branch_runs(old state, state, build, build.results[..done], now)

    state.branch_runs.insert((attempt.test, state.take_serial()), BranchRun {
      build: build.name,
      revision: build.revision,
      base,
      setup: build.setup,
      machine: build.machine,
      outcome: attempt.outcome,
      uploaded_at: now,
    })
  }
}

fn record_shared_runs(edit state: State, build: Build, now: Moment) {
  claim adds_just(old state, state, build, build.results, now)
  claim has_observed_new_runs(old state, state)

  revision = number_revision(edit state, build.revision)
  for done, attempt in build.results {
    invariant has_observed_new_runs(old state, state)
    invariant adds_just(old state, state, build, build.results[..done], now)
    invariant every name: Text { counts_on(old state, state, name) }

    run = Run {
      build: build.name,
      revision,
      setup: build.setup,
      machine: build.machine,
      outcome: attempt.outcome,
      uploaded_at: now,
    }

    record_run(edit state, attempt.test, run)
  }
}

fn number_revision(edit state: State, name: Str) -> Revision {
  if state.revisions.get(name) is some(number) { return Revision { name, number } }

  next = state.revisions.size()
  state.revisions.insert(name, next)
  Revision { name, number: next }
}

fn record_run(edit state: State, name: Str, run: Run) {
  claim every other: Text { counts_on(old state, state, other) }
  claim has_observed_new_runs(old state, state)

  state.runs.insert((name, state.take_serial()), run)
  supervision.observe(edit state, name, run)
}
