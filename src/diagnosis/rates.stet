// Counts how often a test fails on each setup.
part of diagnosis

fn rates_in(sample: [Run]) -> List<Rate> {
  claim every rate in result { is_rate_of(sample, rate) }
  claim every setup: Text {
    if count_on(sample, setup, :failed) > 0 { result.any(rate => rate.setup == setup) }
  }

  var rates = List<Rate>()
  tallies = tally_by_setup(without_repeated_failures(sample))
  for setup, tally in tallies {
    if tally.failures > 0 {
      rates.push(Rate { setup, failures: tally.failures, runs: tally.runs })
    }
  }

  rates
}

// A build's tries often fail together, so counting each would make a rare failure look frequent.
fn without_repeated_failures(runs: [Run]) -> List<Run> {
  claim every setup: Text { has_one_per_streak(runs, result, setup) }

  var kept = List<Run>()
  for done, run in runs {
    invariant every setup: Text { has_one_per_streak(runs[..done], kept, setup) }
    invariant kept.last() == runs[..done].last()

    if not repeats_failure(run, kept) { kept.push(run) }
  }

  kept
}

// A run doesn't say which try it was. But a build's tries of a test are stored together and differ
// only in their outcomes, so a retry that fails again is equal to the run before it.
fn repeats_failure(run: Run, earlier: [Run]) -> Bool {
  run.outcome is :failed and earlier.last() == run
}

data Tally { failures: Size = 0, runs: Size = 0 }

fn Tally.count(edit self, run: Run) {
  @runs += 1
  if run.outcome is :failed { @failures += 1 }
}

fn tally_by_setup(runs: [Run]) -> Map<Text, Tally> {
  claim every setup: Text { is_tally_of(runs, setup, result.get(setup) else Tally {}) }

  var tallies = Map<Text, Tally>()
  for done, run in runs {
    invariant every setup: Text {
      is_tally_of(runs[..done], setup, tallies.get(setup) else Tally {})
    }

    tallies.get_or_insert(run.setup, Tally {}).count(run)
  }

  tallies
}
