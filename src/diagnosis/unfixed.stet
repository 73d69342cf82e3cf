// A failure is unfixed while its revision is newer than any that has passed on its setup.
part of diagnosis

// Returns the failures at revisions that are newer than any which passed on the same setup.
fn failures_since_last_good_revision(runs: [Run]) -> List<Run> {
  claim result.is_empty() == is_settled(runs)

  last_good = last_good_revisions(runs)
  runs.filter(run => is_newer(run, last_good))
}

// Leaves out the failures that `failures_since_last_good_revision` returns.
pub fn without_unfixed_failures(runs: [Run]) -> List<Run> {
  claim is_settled(result)
  claim every run in runs {
    if is_fluke(runs, run) { result.has(run) and is_fluke(result, run) }
  }

  last_good = last_good_revisions(runs)
  runs.filter(run => not is_newer(run, last_good))
}

// Returns the number of the newest revision that passed on each setup.
fn last_good_revisions(runs: [Run]) -> Map<Text, Size> {
  claim every run in runs { is_newer(run, result) != has_passed_since(runs, run) }

  var last_good = Map<Text, Size>()
  for done, run in runs {
    invariant every setup, number in last_good {
      runs.any(
        good => good.outcome is :passed and good.setup == setup and good.revision.number == number
      )
    }

    invariant every good in runs[..done] {
      good.outcome is :failed or not is_newer(good, last_good)
    }

    if run.outcome is :passed and is_newer(run, last_good) {
      last_good[run.setup] = run.revision.number
    }
  }

  last_good
}

fn is_newer(run: Run, revision_by_setup: Map<Text, Size>) -> Bool {
  run.revision.number > (revision_by_setup.get(run.setup) else return true)
}
