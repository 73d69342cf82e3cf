// Finds the machines that fail a test far more than the others do.
part of diagnosis

// A machine can be bad on one setup and sound on another.
pub data MachineOnSetup { machine: Text, setup: Text }

fn machine_of(run: Run) -> MachineOnSetup {
  MachineOnSetup { machine: run.machine, setup: run.setup }
}

// A build's tries may all fail together by chance. If this many outliers have each failed just one
// build, that's likelier than that they're all bad.
const min_one_offs = 3

// Returns the outliers that get the blame.
pub fn bad_machines(runs: [Run]) -> Set<MachineOnSetup> {
  var bad = outliers(where_able_to_pass(runs))
  one_offs = with_one_failed_build(Set.of(bad.map(it => it.machine)), runs)
  if one_offs.size >= min_one_offs { bad.retain(it => not one_offs.has(it.machine)) }
  bad
}

fn with_one_failed_build(machines: Set<Text>, runs: [Run]) -> Set<Text> {
  failures = runs.filter(run => run.outcome is :failed and machines.has(run.machine))
  var found = Set<Text>()
  for machine, own in failures.group_by(run => run.machine) {
    if own.all(run => run.build == own[0].build) { found.add(machine) }
  }

  found
}

// Rates are only compared within a setup, so that the farm's only Mac isn't blamed for a test
// that's flaky on any Mac. But a machine's failures add up over the setups where it's suspect.
fn outliers(sample: [Run]) -> Set<MachineOnSetup> {
  var found = Set<MachineOnSetup>()
  suspects = compare_machines(sample).filter(it => it.is_suspect())
  for _, suspect in suspects.group_by(it => it.place.machine) {
    has_enough_in_all =
      suspect.sum(it => it.own.failures) >= far_more_than(suspect.sum(it => it.others.failures))
    for one in suspect {
      if has_enough_in_all or one.has_enough_failures() { found.add(one.place) }
    }
  }

  found
}

// One machine's runs on a setup, beside those of the other machines there.
data Comparison { place: MachineOnSetup, own: Tally, others: Tally }

fn compare_machines(sample: [Run]) -> List<Comparison> {
  var by_machine = Map<MachineOnSetup, Tally>()
  for run in sample {
    by_machine.get_or_insert(machine_of(run), Tally {}).count(run)
  }

  by_setup = tally_by_setup(sample)
  by_machine.map((place, own) => {
    whole = by_setup.get(place.setup) else panic("both tallies count the same runs")
    others = Tally { failures: whole.failures - own.failures, runs: whole.runs - own.runs }
    Comparison { place, own, others }
  })
}

const outlier_factor = 3

// The others are given one more failure, so that a few lucky passes can't condemn a machine.
fn far_more_than(others_failures: Int) -> Int { outlier_factor * (others_failures + 1) }

fn Comparison.never_passes(self) -> Bool { @own.failures == @own.runs }

fn Comparison.is_suspect(self) -> Bool {
  @never_passes() or @own.failures * @others.runs >= far_more_than(@others.failures) * @own.runs
}

fn Comparison.has_enough_failures(self) -> Bool {
  @own.failures >= if @never_passes() { outlier_factor } else { far_more_than(@others.failures) }
}

fn without_failures_on(bad: Set<MachineOnSetup>, runs: [Run]) -> List<Run> {
  claim drops_only_failures(runs, result) and adds_no_streaks(runs, result)
  claim is_part_of(runs, result)
  claim every setup: Text {
    failures_beside_passes(result, setup) <= failures_beside_passes(runs, setup)
  }

  claim if has_none_unfixed(runs) { has_none_unfixed(result) }
  claim every run in runs {
    if is_fluke(runs, run) and not bad.has(machine_of(run)) {
      result.has(run) and is_fluke(result, run)
    }
  }

  proof filter_adds_no_streaks(runs, run => run.outcome is :passed or not bad.has(machine_of(run)))
  runs.filter(run => run.outcome is :passed or not bad.has(machine_of(run)))
}

// Returns whether only this machine failed, and it never passed under the same conditions. Nothing
// then shows that chance had a part, however few the failures are.
fn explains_every_failure(machine: Str, sample: [Run]) -> Bool {
  claim if result {
    every run in sample { run.outcome is :passed or run.machine == machine }
  }

  claim if has_pass_for_each(sample) { result or shows_chance(sample, machine) }

  own = sample.filter(run => run.machine == machine)
  sample.all(run => run.outcome is :passed or run.machine == machine)
    and where_able_to_pass(own).all(run => run.outcome is :passed)
}
