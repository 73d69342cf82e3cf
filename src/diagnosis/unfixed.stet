// A failure is unfixed while its revision is newer than any that has passed on its setup.
part of diagnosis

fn unfixed_failures(runs: [Run]) -> List<Run> {
  claim result.is_empty() == has_none_unfixed(runs)

  newest = newest_passes(runs)
  runs.filter(run => is_newer(run, newest))
}

pub fn without_unfixed_failures(runs: [Run]) -> List<Run> {
  claim has_none_unfixed(result)
  claim every run in runs {
    if is_fluke(runs, run) { result.has(run) and is_fluke(result, run) }
  }

  newest = newest_passes(runs)
  runs.filter(run => not is_newer(run, newest))
}

// Returns the number of the newest revision that passed on each setup.
fn newest_passes(runs: [Run]) -> Map<Text, Size> {
  claim every run in runs { is_newer(run, result) == is_unfixed_in(runs, run) }

  var newest = Map<Text, Size>()
  for done, run in runs {
    invariant every setup, number in newest {
      runs.any(
        pass => pass.outcome is :passed and pass.setup == setup and pass.revision.number == number
      )
    }

    invariant every seen in runs[..done] { seen.outcome is :failed or not is_newer(seen, newest) }

    if run.outcome is :passed and is_newer(run, newest) { newest[run.setup] = run.revision.number }
  }

  newest
}

fn is_newer(run: Run, revision_by_setup: Map<Text, Size>) -> Bool {
  run.revision.number > (revision_by_setup.get(run.setup) else return true)
}
