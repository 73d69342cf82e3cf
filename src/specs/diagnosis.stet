// The terms that the claims about verdicts use. They're worded apart from the code, so that one
// slip can't change both.
part of diagnosis

pub spec fn is_shown_by(runs: [Run], evidence: Evidence) -> Bool {
  Evidence { pass, failure, .. } = evidence
  runs.has(pass)
    and pass.outcome is :passed
    and runs.has(failure)
    and failure.outcome is :failed
    and pass.revision.name == failure.revision.name
    and pass.setup == failure.setup
}

// Whether the test has yet to pass on this run's setup, at its revision or a newer one.
spec fn is_unfixed_in(runs: [Run], run: Run) -> Bool {
  not runs.any(
    pass => pass.outcome is :passed
      and pass.setup == run.setup
      and pass.revision.number >= run.revision.number
  )
}

pub spec fn has_none_unfixed(runs: [Run]) -> Bool {
  every run in runs { not is_unfixed_in(runs, run) }
}

// Whether this is a failure at a revision where the test also passed on its setup.
pub spec fn is_fluke(runs: [Run], failure: Run) -> Bool {
  failure.outcome is :failed
    and runs.any(
      pass => pass.outcome is :passed
        and pass.revision == failure.revision
        and pass.setup == failure.setup
    )
}

spec fn accounts_for(verdict: Diagnosis, failure: Run) -> Bool {
  match verdict {
    :flaky(evidence) => evidence.rates.any(rate => rate.setup == failure.setup)
    :bad_machine(machines) => machines.has(failure.machine)
    else => false
  }
}

spec fn disagree(pass: Run, failure: Run) -> Bool {
  pass.outcome is :passed
    and failure.outcome is :failed
    and pass.revision.name == failure.revision.name
    and pass.setup == failure.setup
}

// Whether a machine both passed and failed, or one other than this failed where the test passed.
spec fn shows_chance(runs: [Run], machine: Str) -> Bool {
  runs.any(
    failure => runs.any(
      pass => disagree(pass, failure)
        and (pass.machine == failure.machine or failure.machine != machine)
    )
  )
}

spec fn has_pass_for_each(runs: [Run]) -> Bool {
  every run in runs {
    run.outcome is :passed or runs.any(pass => disagree(pass, run))
  }
}

// A rate counts every pass on its setup, and no failure that didn't happen there.
pub spec fn is_not_overstated(runs: [Run], rate: Rate) -> Bool {
  rate.runs - rate.failures == count_on(runs, rate.setup, :passed)
    and rate.failures <= count_on(runs, rate.setup, :failed)
}

spec fn count_on(runs: [Run], setup: Str, outcome: Outcome) -> Int {
  runs.count(run => run.setup == setup and run.outcome == outcome)
}

spec fn failures_beside_passes(runs: [Run], setup: Str) -> Int {
  runs.count(run => run.setup == setup and runs.any(pass => disagree(pass, run)))
}

// Counts a build's failures in a row as one. They're equal runs, as `repeats_failure` explains.
spec fn failing_streaks(runs: [Run], setup: Str) -> Int {
  claim min(count_on(runs, setup, :failed), 1) <= result <= count_on(runs, setup, :failed)

  last = runs.last() else return 0
  earlier = runs[..runs.size - 1]
  starts_one = last.setup == setup and last.outcome is :failed and earlier.last() != last
  failing_streaks(earlier, setup) + if starts_one { 1 } else { 0 }
}

spec fn is_tally_of(runs: [Run], setup: Str, tally: Tally) -> Bool {
  tally.failures == count_on(runs, setup, :failed)
    and tally.runs - tally.failures == count_on(runs, setup, :passed)
}

spec fn has_one_per_streak(runs: [Run], kept: [Run], setup: Str) -> Bool {
  count_on(kept, setup, :passed) == count_on(runs, setup, :passed)
    and count_on(kept, setup, :failed) == failing_streaks(runs, setup)
}

spec fn drops_only_failures(runs: [Run], kept: [Run]) -> Bool {
  every setup: Text {
    count_on(kept, setup, :passed) == count_on(runs, setup, :passed)
      and count_on(kept, setup, :failed) <= count_on(runs, setup, :failed)
  }
}

spec fn adds_no_streaks(runs: [Run], kept: [Run]) -> Bool {
  every setup: Text { failing_streaks(kept, setup) <= failing_streaks(runs, setup) }
}

// A filter keeps all of a streak or none of it, so it can't split one.
proof fn filter_adds_no_streaks(runs: [Run], keeps: fn(Run) -> Bool) {
  claim adds_no_streaks(runs, runs.filter(keeps))
  claim if runs.last() is some(last) and keeps(last) { runs.filter(keeps).last() == last }

  if runs.size > 0 { filter_adds_no_streaks(runs[..runs.size - 1], keeps) }
}

spec fn is_part_of(runs: [Run], kept: [Run]) -> Bool {
  every run in kept { runs.has(run) }
}

spec fn is_rate_of(runs: [Run], rate: Rate) -> Bool {
  is_not_overstated(runs, rate) and rate.failures == failing_streaks(runs, rate.setup)
}

// What the sample shows is true of the runs that it was taken from.
proof fn sample_speaks_for_runs(runs: [Run], trusted: [Run], sample: [Run], evidence: Evidence) {
  require is_part_of(runs, trusted), is_part_of(trusted, sample)
  require drops_only_failures(runs, trusted), drops_only_failures(trusted, sample)
  require adds_no_streaks(runs, trusted), adds_no_streaks(trusted, sample)
  require is_shown_by(sample, evidence), shows_chance(sample, evidence.failure.machine)
  require every rate in evidence.rates { is_rate_of(sample, rate) }
  claim is_shown_by(runs, evidence) and shows_chance(runs, evidence.failure.machine)
  claim every rate in evidence.rates {
    is_not_overstated(runs, rate) and rate.failures <= failing_streaks(runs, rate.setup)
  }
}
