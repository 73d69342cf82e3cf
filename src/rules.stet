// The rules on every change. They're worded apart from the code in review.stet and
// supervision.stet, so that one slip can't change both.
part of state

pub State is saved_state.Stored {
  keeps_members = true

  // This runs after every change, whichever route made it. If a rule is broken, nothing is saved.
  fn rules(before: State, after: State, edit tx: Tx) {
    // A new table won't compile until it's listed here.
    State {
      people,
      tests,
      revisions,
      builds,
      runs,
      branch_runs,
      history,
      failures,
      newest_failures,
      frozen_release,
      last_serial,
    } = after

    roles_by_admin = people.all_changes(before.people, (_, _, _) => tx.role >= admin_role)
    tx.guard_rule("only an admin gives out roles", roles_by_admin)

    catalog_by_lead = tests.all_changes(before.tests, (_, was, now) => {
      before.role_of(tx.user_id) == :quality_lead
        or (was?.owner_id == now?.owner_id and was?.features == now?.features)
    })

    kept_catalog_by_lead = tx.keeps_rule("only a quality lead edits the catalog", catalog_by_lead)
    proved require kept_catalog_by_lead

    none_taken = tests.all_changes(before.tests, (_, was, now) => {
      test = was else return true
      test.owner_id == tx.user_id or now?.owner_id != tx.user_id
    })

    kept_none_taken = tx.keeps_rule("nobody takes another's test for themselves", none_taken)
    proved require kept_none_taken

    // The library gives a key this kind of id, and the farm's are the only keys.
    is_farm = tx.user_id.starts_with("key:")
    results_by_farm = runs.all_changes(before.runs, (_, _, _) => is_farm)
      and branch_runs.all_changes(before.branch_runs, (_, _, _) => is_farm)
      and builds.all_changes(before.builds, (_, _, _) => is_farm)
      and revisions.all_changes(before.revisions, (_, _, _) => is_farm)
    tx.guard_rule("only the build farm supplies results", results_by_farm)

    results_are_final = runs.all_old_rows(before.runs, _ => false)
      and branch_runs.all_old_rows(before.branch_runs, _ => false)
      and builds.all_old_rows(before.builds, _ => false)
      and revisions.all_old_rows(before.revisions, _ => false)
    kept_results_are_final =
      tx.keeps_rule("results are never changed or removed", results_are_final)
    proved require kept_results_are_final

    // A build's row is final, so no later change can add to its runs.
    of_one_new_build = builds.total_change(before.builds, _ => 1) <= 1
      and runs.all_changes(before.runs, (_, _, now) => {
        run = now else return true
        builds.has(run.build) and not before.builds.has(run.build)
      })
      and branch_runs.all_changes(before.branch_runs, (_, _, now) => {
        run = now else return true
        builds.has(run.build) and not before.builds.has(run.build)
      })

    kept_of_one_new_build =
      tx.keeps_rule("the runs that a change adds belong to one new build", of_one_new_build)
    proved require kept_of_one_new_build

    // Without one, anything that's sent under its name would be taken for a retry.
    fingerprinted = builds.all_new_values(before.builds, it => it.fingerprint, it => it is not none)
    kept_fingerprinted = tx.keeps_rule("a new build has a fingerprint", fingerprinted)
    proved require kept_fingerprinted

    // The ruling itself is in the build's row, which is final.
    ruled_once = builds.all_new_values(before.builds, it => it.summary, it => it is not none)
      and failures.all_changes(before.failures, ((build, _), _, _) => {
        builds.has(build) and not before.builds.has(build)
      })

    kept_ruled_once =
      tx.keeps_rule("a build is ruled on at its upload, and never again", ruled_once)
    proved require kept_ruled_once

    // Verdicts, statuses, probations and fixes go by these four tables alone.
    adds_no_branch = branch_runs.all_changes(before.branch_runs, (_, _, _) => false)
      and builds.all_changes(before.builds, (_, _, now) => now?.summary?.base is none)
    branch_apart = adds_no_branch
      or (tests.all_changes(before.tests, (_, _, _) => false)
        and runs.all_changes(before.runs, (_, _, _) => false)
        and revisions.all_changes(before.revisions, (_, _, _) => false)
        and newest_failures.all_changes(before.newest_failures, (_, _, _) => false))
    kept_branch_apart =
      tx.keeps_rule("a branch build changes nothing that a test is judged by", branch_apart)
    proved require kept_branch_apart

    // Verdicts and probations go by these numbers and times to tell which run is newer.
    in_order = last_serial >= before.last_serial
      and revisions.all_changes(
        before.revisions,
        (_, _, number) => number == before.revisions.size(),
      )
      and revisions.size() <= before.revisions.size() + 1
      and runs.all_changes(before.runs, ((_, serial), _, now) => {
        run = now else return true
        before.last_serial < serial <= last_serial
          and run.uploaded_at == tx.now
          and revisions.get(run.revision.name) == run.revision.number
      })

    kept_in_order = tx.keeps_rule("runs and revisions are numbered as they arrive", in_order)
    proved require kept_in_order

    history_is_final = history.all_old_rows(before.history, _ => false)
    kept_history_is_final = tx.keeps_rule("history is never rewritten", history_is_final)
    proved require kept_history_is_final

    evidence_recorded = tests.all_changes(before.tests, (name, was, now) => {
      evidence = evidence_relied_on(was, now) else return true
      has_run(before, name, evidence.pass) and has_run(before, name, evidence.failure)
    })

    kept_evidence_recorded =
      tx.keeps_rule("evidence is made of the test's own recorded runs", evidence_recorded)
    proved require kept_evidence_recorded

    // This is only proved, since testing it would repeat the diagnosis.
    if not tx.skips_proof {
      proved require every name: Text { follows_verdict(before, after, name, tx.now) }
    }

    own_approvals = tests.all_changes(before.tests, (_, was, now) => {
      adds_only_approvals_by(tx.user_id, approvals_of(was), approvals_of(now))
    })

    kept_own_approvals = tx.keeps_rule("nobody approves in another's name", own_approvals)
    proved require kept_own_approvals

    owner_agreed = tests.all_changes(before.tests, (_, was, now) => {
      test = newly_silenced(was, now) else return true
      approvals_of(now).owner_id == test.owner_id and before.role_of(test.owner_id) is not none
    })

    kept_owner_agreed = tx.keeps_rule("quarantine needs the owner's approval", owner_agreed)
    proved require kept_owner_agreed

    lead_agreed = tests.all_changes(before.tests, (_, was, now) => {
      test = newly_silenced(was, now) else return true
      test.features.all(
        feature => after.check_count(feature) > 0 or is_waived(before, test, feature)
      )
    })

    kept_lead_agreed =
      tx.keeps_rule("taking a feature's last check needs a quality lead", lead_agreed)
    proved require kept_lead_agreed

    is_manager = before.role_of(tx.user_id) == :release_manager
    manager_agreed = tests.all_changes(before.tests, (_, was, now) => {
      newly_silenced(was, now) is none or before.frozen_release is none or is_manager
    })

    kept_manager_agreed =
      tx.keeps_rule("in a freeze, only a release manager starts a quarantine", manager_agreed)
    proved require kept_manager_agreed

    approver_needed = tests.all_changes(before.tests, (_, was, now) => {
      test = was else return true
      not is_approval(was, now)
        or tx.user_id == test.owner_id
        or (is_manager and before.frozen_release is not none)
        or (before.role_of(tx.user_id) == :quality_lead and lacks_waiver(before, test))
    })

    kept_approver_needed =
      tx.keeps_rule("only the owner, or someone who's needed, approves a request", approver_needed)
    proved require kept_approver_needed

    freeze_by_manager = frozen_release == before.frozen_release or is_manager
    kept_freeze_by_manager =
      tx.keeps_rule("only a release manager starts or ends a freeze", freeze_by_manager)
    proved require kept_freeze_by_manager

    failures_noted = runs.all_changes(before.runs, ((name, _), _, now) => {
      run = now else return true
      run.outcome is :passed
        or (newest_failures.get(name) is some(newest) and newest >= run.revision.number)
    })
      and newest_failures.all_changes(before.newest_failures, (_, was, now) => {
        (was else return true) <= (now else return false)
      })

    kept_failures_noted = tx.keeps_rule("a failure is never forgotten", failures_noted)
    proved require kept_failures_noted

    probations_clean = tests.all_changes(before.tests, (name, _, _) => is_clean(after, name))
      and newest_failures.all_changes(before.newest_failures, (name, _, _) => is_clean(after, name))
    tx.guard_rule("a test on probation hasn't failed since its fix", probations_clean)
    if not tx.skips_proof {
      proved require if before.has_clean_probations() { after.has_clean_probations() }
    }

    passes_by_farm = tests.all_changes(before.tests, (_, was, now) => {
      probation = now?.stage.probation() else return true
      is_farm or probation.passes.is_empty() or was?.stage.probation() == probation
    })

    tx.guard_rule("only the build farm advances a probation", passes_by_farm)

    // The first of these guards against counting too many, and the second proves the exact count.
    recorded = new_passes(before, after)
    passes_recorded = tests.all_changes(before.tests, (name, was, now) => {
      probation = now?.stage.probation() else return true
      earlier = if was?.stage.probation() is some(same) and same.fix == probation.fix {
        same.passes
      } else {
        Map()
      }

      probation.passes.all(
        (setup, count) => count - (earlier.get(setup) else 0)
          <= (recorded.get((name, setup)) else 0)
      )
    })

    tx.guard_rule("a probation counts only the passes that were recorded", passes_recorded)
    if not tx.skips_proof {
      proved require counts_new_passes(before, after)
    }

    length_fixed = tests.all_changes(before.tests, (_, was, now) => {
      stays_out = was?.stage.blocks_builds() == false and now?.stage.blocks_builds() == false
      not stays_out or case_as_granted(was) == case_as_granted(now)
    })

    kept_length_fixed =
      tx.keeps_rule("a quarantine keeps the rates and approvals that it started with", length_fixed)
    proved require kept_length_fixed

    fix_built = tests.all_new_values(
      before.tests,
      test => test.stage.probation()?.fix,
      fix => {
        Revision { name, number } = fix else return true
        revisions.get(name) == number
      },
    )

    kept_fix_built = tx.keeps_rule("a fix is a revision that the farm has built", fix_built)
    proved require kept_fix_built

    return_earned = tests.all_changes(before.tests, (name, was, now) => {
      stage = was?.stage else return true
      stays_out = now?.stage.blocks_builds() == false
      has_new_failure = newest_failures.get(name) != before.newest_failures.get(name)
      stage.blocks_builds() or stays_out or (stage.status() is :recommended and not has_new_failure)
    })

    kept_return_earned =
      tx.keeps_rule("a test only returns after a complete probation", return_earned)
    proved require kept_return_earned

    failed_setups_count = runs.all_changes(before.runs, ((name, _), _, now) => {
      run = now else return true
      run.outcome is :passed
        or (before.tests.get(name)?.stage.blocks_builds() else true)
        or has_to_pass_on(tests.get(name), run.setup)
    })
      and tests.all_changes(before.tests, (_, was, now) => {
        case = was?.stage.case() else return true
        later = now?.stage.case() else return true
        case.added_setups.all(setup => is_flaky_or_added(later, setup))
      })

    kept_failed_setups_count =
      tx.keeps_rule("a test has to pass wherever it failed in quarantine", failed_setups_count)
    proved require kept_failed_setups_count

    // By the rule above, no setup is left dropped by a change that stores a failure on it. So one
    // that's dropped now was dropped by a lead, after its last failure.
    drops_by_lead = tests.all_changes(before.tests, (_, was, now) => {
      case = now?.stage.case() else return true
      before.role_of(tx.user_id) == :quality_lead
        or (was?.stage.case()?.dropped_setups else Set()).has_all(case.dropped_setups)
    })

    kept_drops_by_lead = tx.keeps_rule("only a quality lead drops a setup", drops_by_lead)
    proved require kept_drops_by_lead

    // With none left, a probation would be complete without a single pass.
    setup_left = tests.all_changes(
      before.tests,
      (_, was, now) => has_dropped_too_many(was) or not has_dropped_too_many(now),
    )
    kept_setup_left =
      tx.keeps_rule("a setup is only dropped in quarantine, and never the last", setup_left)
    proved require kept_setup_left

    // This decides which runs are still evidence.
    last_fix_served = tests.all_changes(before.tests, (_, was, now) => {
      test = now else return true
      if was?.stage.probation() is some(served) and test.stage.blocks_builds() {
        test.last_fix == served.fix.number
      } else {
        test.last_fix == (was?.last_fix else 0)
      }
    })

    kept_last_fix_served =
      tx.keeps_rule("a test's last fix is the one that brought it back", last_fix_served)
    proved require kept_last_fix_served
  }
}

// Returns the test if this edit stops it from blocking builds.
fn newly_silenced(was: Test?, now: Test?) -> Test? {
  test = try now
  was_blocking = was?.stage.blocks_builds() else true
  if was_blocking and not test.stage.blocks_builds() { test } else { none }
}

// Returns the evidence if this edit opens a request, starts a quarantine or replaces the evidence.
fn evidence_relied_on(was: Test?, now: Test?) -> Evidence? {
  evidence = (try now?.stage.case()).evidence
  is_carried_over = was?.stage.case()?.evidence == evidence
    and was?.stage.blocks_builds() == now?.stage.blocks_builds()
  if is_carried_over { none } else { evidence }
}

// This starts from the newest run, so it seldom reads many.
fn has_run(state: State, name: Str, run: Run) -> Bool {
  claim result == state.rows_of(name).any(row => row.1 == run)

  for row in state.runs.all().under(name).reversed() {
    if row.value() == run { return true }
  }

  false
}

// Evidence is just what the test's verdict gives at that moment, rates and all.
spec fn follows_verdict(before: State, after: State, name: Str, now: Moment) -> Bool {
  evidence = evidence_relied_on(before.tests.row(name), after.tests.row(name)) else return true
  runs = before.runs_in_evidence(name, now)
  diagnose(runs) returns _ and diagnose(runs) is :flaky(found) and found == evidence
}

fn approvals_of(test: Test?) -> Approvals { test?.stage.case()?.approvals else Approvals {} }

fn adds_only_approvals_by(person_id: Str, was: Approvals, now: Approvals) -> Bool {
  (now.owner_id is none or now.owner_id == was.owner_id or now.owner_id == person_id)
    and (now.waiver is none or now.waiver == was.waiver or now.waiver?.lead_id == person_id)
    and (now.manager_id is none or now.manager_id == was.manager_id or now.manager_id == person_id)
}

// Returns whether this edit records an approval or starts a quarantine.
fn is_approval(was: Test?, now: Test?) -> Bool {
  newly_silenced(was, now) is not none
    or (now?.stage.case() is not none and approvals_of(now) != approvals_of(was))
}

fn lacks_waiver(state: State, test: Test) -> Bool {
  test.features.any(
    feature => state.check_count(feature) <= 1 and not is_waived(state, test, feature)
  )
}

fn is_waived(state: State, test: Test, feature: Str) -> Bool {
  waiver = approvals_of(test).waiver else return false
  waiver.features.has(feature)
    and state.role_of(waiver.lead_id) == :quality_lead
    and waiver.lead_id != test.owner_id
}

fn case_as_granted(test: Test?) -> Case? {
  Case { ..try test?.stage.case(), added_setups: [], dropped_setups: Set() }
}

fn has_to_pass_on(test: Test?, setup: Str) -> Bool {
  case = test?.stage.case() else return false
  is_flaky_or_added(case, setup) and not case.dropped_setups.has(setup)
}

fn has_dropped_too_many(test: Test?) -> Bool {
  case = test?.stage.case() else return false
  if test?.stage is some(:requested(_)) { return not case.dropped_setups.is_empty() }
  case.evidence.rates.all(rate => case.dropped_setups.has(rate.setup))
    and case.added_setups.all(setup => case.dropped_setups.has(setup))
}

// Whatever is dropped, one setup has as many passes as one of the flaky setups called for.
pub proof fn one_setup_left_takes_passes(test: Test) {
  claim if test.stage.status() is :recommended and not has_dropped_too_many(test) {
    test.stage is :on_probation(case, served) and any setup: Text {
      served.passes_on(setup) >= 5
        and case.evidence.rates.any(
          rate => served.passes_on(setup) * rate.failures >= 5 * rate.runs
        )
    }
  }
}

fn is_flaky_or_added(case: Case, setup: Str) -> Bool {
  case.evidence.rates.any(rate => rate.setup == setup) or case.added_setups.any(it => it == setup)
}

// Counts the passes that a change has recorded at a probation's fix or later, by test and setup.
fn new_passes(before: State, after: State) -> Map<(Text, Text), Int> {
  var counts = Map<(Text, Text), Int>()
  _ = after.runs.all_changes(before.runs, ((name, _), _, now) => {
    run = now else return true
    fix = after.tests.get(name)?.stage.probation()?.fix else return true
    if run.outcome is :passed and run.revision.number >= fix.number {
      counts.increment((name, run.setup))
    }

    true
  })

  counts
}

// A probation starts from 0. After that its counts grow just as the test's stored passes do.
spec fn counts_new_passes(before: State, after: State) -> Bool {
  every name: Text {
    if after.tests.row(name)?.stage.probation() is some(now) {
      if before.tests.row(name)?.stage.probation()?.fix == now.fix {
        counts_on(before, after, name)
      } else {
        now.passes.is_empty()
      }
    }
  }
}

// If the test is on probation, it's the same one as before, with just the new passes added.
pub spec fn counts_on(before: State, after: State, name: Str) -> Bool {
  now = after.tests.row(name)?.stage.probation() else return true
  was = before.tests.row(name)?.stage.probation() else return false
  was.fix == now.fix and every setup: Text {
    now.passes_on(setup) - was.passes_on(setup)
      == after.stored_passes(name, setup, now.fix) - before.stored_passes(name, setup, now.fix)
  }
}

spec fn State.stored_passes(self, name: Str, setup: Str, fix: Revision) -> Int {
  @runs.entries().count(
    row => row.0.0 == name
      and row.1.outcome is :passed
      and row.1.setup == setup
      and row.1.revision.number >= fix.number
  )
}

fn is_clean(state: State, name: Str) -> Bool {
  probation = state.tests.get(name)?.stage.probation() else return true
  (state.newest_failures.get(name) else return true) < probation.fix.number
}

spec fn State.has_clean_probations(self) -> Bool {
  every name: Text { is_clean(self, name) }
}

pub proof fn new_state_has_clean_probations() { claim State {}.has_clean_probations() }
