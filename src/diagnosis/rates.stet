// Counts how often a test fails on each setup.
part of diagnosis

fn rates_in(sample: [Run]) -> List<Rate> {
  claim every rate in result { is_not_overstated(sample, rate) }
  claim every rate in result { rate.failures == failing_streaks(sample, rate.setup) }
  claim every setup: Text {
    if count_on(sample, setup, :failed) > 0 { result.any(rate => rate.setup == setup) }
  }

  var rates = List<Rate>()
  tallies = tally_by_setup(without_repeated_failures(sample))
  for setup, tally in tallies {
    if tally.failures > 0 {
      rates.push(Rate { setup, failures: tally.failures, runs: tally.runs })
    }
  }

  rates
}

// A build's tries often fail together, so counting each would make a rare failure look frequent.
fn without_repeated_failures(runs: [Run]) -> List<Run> {
  claim every setup: Text { has_one_per_streak(runs, result, setup) }

  var kept = List<Run>()
  for done, run in runs {
    invariant every setup: Text { has_one_per_streak(runs[..done], kept, setup) }
    invariant kept.last() == runs[..done].last()

    if run.outcome is :passed or kept.last() != run { kept.push(run) }
  }

  kept
}

data Tally { failures: Size = 0, runs: Size = 0 }

fn Tally.count(edit self, run: Run) {
  @runs += 1
  if run.outcome is :failed { @failures += 1 }
}

fn tally_by_setup(runs: [Run]) -> Map<Text, Tally> {
  claim every setup: Text { is_tally_of(runs, setup, result.get(setup) else Tally {}) }

  var tallies = Map<Text, Tally>()
  for done, run in runs {
    invariant every setup: Text {
      is_tally_of(runs[..done], setup, tallies.get(setup) else Tally {})
    }

    tallies.get_or_insert(run.setup, Tally {}).count(run)
  }

  tallies
}
