// The rules on builds and their runs.
part of state

// NOTES.md, rule 6.
inline fn keep_result_rules(before: State, after: State, edit tx: Tx) {
  State { revisions, builds, runs, branch_runs, .. } = after

  is_farm = is_farm_key(tx.user_id)
  results_by_farm = runs.all_changes(before.runs, (_, _, _) => is_farm)
    and branch_runs.all_changes(before.branch_runs, (_, _, _) => is_farm)
    and builds.all_changes(before.builds, (_, _, _) => is_farm)
    and revisions.all_changes(before.revisions, (_, _, _) => is_farm)
  tx.guard_rule("only the build farm supplies results", results_by_farm)

  results_are_final = runs.all_old_rows(before.runs, _ => false)
    and branch_runs.all_old_rows(before.branch_runs, _ => false)
    and builds.all_old_rows(before.builds, _ => false)
    and revisions.all_old_rows(before.revisions, _ => false)
  kept_results_are_final = tx.keeps_rule("results are never changed or removed", results_are_final)
  proved require kept_results_are_final

  // A build's row is final, so no later change can add to its runs.
  of_one_new_build = builds.total_change(before.builds, _ => 1) <= 1
    and runs.all_changes(before.runs, (_, _, now) => {
      run = now else return true
      builds.has(run.build) and not before.builds.has(run.build)
    })
    and branch_runs.all_changes(before.branch_runs, (_, _, now) => {
      run = now else return true
      builds.has(run.build) and not before.builds.has(run.build)
    })

  kept_of_one_new_build =
    tx.keeps_rule("the runs that a change adds belong to one new build", of_one_new_build)
  proved require kept_of_one_new_build

  // Without one, anything that's sent under its name would be taken for a retry.
  fingerprinted = builds.all_new_values(before.builds, it => it.fingerprint, it => it is not none)
  kept_fingerprinted = tx.keeps_rule("a new build has a fingerprint", fingerprinted)
  proved require kept_fingerprinted
}

// NOTES.md, rule 8. What the ruling has to be is claimed in `record_build`.
inline fn keep_ruling_rule(before: State, after: State, edit tx: Tx) {
  State { builds, failures, .. } = after

  // The ruling itself is in the build's row, which is final.
  ruled_once = builds.all_new_values(before.builds, it => it.summary, it => it is not none)
    and failures.all_changes(before.failures, ((build, _), _, _) => {
      builds.has(build) and not before.builds.has(build)
    })

  kept_ruled_once = tx.keeps_rule("a build is ruled on at its upload, and never again", ruled_once)
  proved require kept_ruled_once
}

// NOTES.md, rule 7.
inline fn keep_branch_rule(before: State, after: State, edit tx: Tx) {
  State { tests, revisions, builds, runs, branch_runs, newest_failures, .. } = after

  // Verdicts, statuses, probations and fixes go by these four tables alone.
  adds_no_branch = branch_runs.all_changes(before.branch_runs, (_, _, _) => false)
    and builds.all_changes(before.builds, (_, _, now) => now?.summary?.base is none)
  branch_apart = adds_no_branch
    or (tests.all_changes(before.tests, (_, _, _) => false)
      and runs.all_changes(before.runs, (_, _, _) => false)
      and revisions.all_changes(before.revisions, (_, _, _) => false)
      and newest_failures.all_changes(before.newest_failures, (_, _, _) => false))
  kept_branch_apart =
    tx.keeps_rule("a branch build changes nothing that a test is judged by", branch_apart)
  proved require kept_branch_apart
}

// NOTES.md, rules 1 and 5.
inline fn keep_order_rule(before: State, after: State, edit tx: Tx) {
  State { revisions, runs, last_serial, .. } = after

  // Verdicts and probations go by these numbers and times to tell which run is newer.
  in_order = last_serial >= before.last_serial
    and revisions.all_changes(before.revisions, (_, _, number) => number == before.revisions.size())
    and revisions.size() <= before.revisions.size() + 1
    and runs.all_changes(before.runs, ((_, serial), _, now) => {
      run = now else return true
      before.last_serial < serial <= last_serial
        and run.uploaded_at == tx.now
        and revisions.get(run.revision.name) == run.revision.number
    })

  kept_in_order = tx.keeps_rule("runs and revisions are numbered as they arrive", in_order)
  proved require kept_in_order
}

// The library gives a key this kind of id, and the farm's are the only keys.
fn is_farm_key(user_id: Str) -> Bool { user_id.starts_with("key:") }
