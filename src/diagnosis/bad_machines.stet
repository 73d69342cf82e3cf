// Finds the machines that fail a test far more than the others do.
part of diagnosis

// A build's tries may all fail together by chance. If this many outliers have each failed just one
// build, that's likelier than that they're all bad.
const min_one_offs = 3

// Returns the outliers that get the blame, as pairs of a setup and a machine.
pub fn bad_machines(runs: [Run]) -> Set<(Text, Text)> {
  var bad = outliers(where_able_to_pass(runs))
  one_offs = with_one_failed_build(Set.of(bad.map(((_, machine)) => machine)), runs)
  if one_offs.size >= min_one_offs { bad.retain(((_, machine)) => not one_offs.has(machine)) }
  bad
}

fn with_one_failed_build(machines: Set<Text>, runs: [Run]) -> Set<Text> {
  failures = runs.filter(run => run.outcome is :failed and machines.has(run.machine))
  var found = Set<Text>()
  for machine, own in failures.group_by(run => run.machine) {
    if own.all(run => run.build == own[0].build) { found.add(machine) }
  }

  found
}

// Returns pairs of a setup and a machine. Rates are only compared within a setup, so that the
// farm's only Mac isn't blamed for a test that's flaky on any Mac. But a machine's failures add up
// over the setups where it's suspect.
fn outliers(sample: [Run]) -> Set<(Text, Text)> {
  var found = Set<(Text, Text)>()
  for _, suspect in compare_machines(sample)
      .filter(it => it.is_suspect())
      .group_by(it => it.machine) {
    has_enough_in_all =
      suspect.sum(it => it.own.failures) >= far_more_than(suspect.sum(it => it.others.failures))
    for one in suspect {
      if has_enough_in_all or one.has_enough_failures() { found.add((one.setup, one.machine)) }
    }
  }

  found
}

// One machine's runs on a setup, beside those of the other machines there.
data Comparison { setup: Text, machine: Text, own: Tally, others: Tally }

fn compare_machines(sample: [Run]) -> List<Comparison> {
  var by_machine = Map<(Text, Text), Tally>()
  for run in sample {
    by_machine.get_or_insert((run.setup, run.machine), Tally {}).count(run)
  }

  by_setup = tally_by_setup(sample)
  by_machine.map(((setup, machine), own) => {
    whole = by_setup.get(setup) else panic("both tallies count the same runs")
    others = Tally { failures: whole.failures - own.failures, runs: whole.runs - own.runs }
    Comparison { setup, machine, own, others }
  })
}

const outlier_factor = 3

// The others are given one more failure, so that a few lucky passes can't condemn a machine.
fn far_more_than(others_failures: Int) -> Int { outlier_factor * (others_failures + 1) }

fn Comparison.never_passes(self) -> Bool { @own.failures == @own.runs }

fn Comparison.is_suspect(self) -> Bool {
  @never_passes() or @own.failures * @others.runs >= far_more_than(@others.failures) * @own.runs
}

fn Comparison.has_enough_failures(self) -> Bool {
  @own.failures >= if @never_passes() { outlier_factor } else { far_more_than(@others.failures) }
}

fn without_failures_on(bad: Set<(Text, Text)>, runs: [Run]) -> List<Run> {
  claim drops_only_failures(runs, result) and adds_no_streaks(runs, result)
  claim every setup: Text {
    failures_beside_passes(result, setup) <= failures_beside_passes(runs, setup)
  }

  claim if is_settled(runs) { is_settled(result) }
  claim every run in runs {
    if is_fluke(runs, run) and not bad.has((run.setup, run.machine)) {
      result.has(run) and is_fluke(result, run)
    }
  }

  proof filter_adds_no_streaks(
    runs,
    run => run.outcome is :passed or not bad.has((run.setup, run.machine)),
  )
  runs.filter(run => run.outcome is :passed or not bad.has((run.setup, run.machine)))
}

// Returns whether only this machine failed, and it never passed under the same conditions. Nothing
// then shows that chance had a part, however few the failures are.
fn explains_every_failure(machine: Str, sample: [Run]) -> Bool {
  claim result or sample.any(run => clears(run, machine))
  claim if result {
    every run in sample { run.outcome is :passed or run.machine == machine }
  }

  claim if has_pass_for_each(sample) { result or shows_chance(sample, machine) }

  own = sample.filter(run => run.machine == machine)
  sample.all(run => run.outcome is :passed or run.machine == machine)
    and where_able_to_pass(own).all(run => run.outcome is :passed)
}
