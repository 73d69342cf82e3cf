// Tells a test that fails at random from one that's broken by a change, or by one bad machine.
import ./runs { Outcome, Run }

// How often a test failed on one setup, at the revisions where it was able to pass. A build's
// failures in a row count as one failure and one run.
pub data Rate { setup: Text, failures: Size, runs: Size } where 1 <= failures <= runs

// `rates` has an entry for each setup on which the test failed at random.
pub data Evidence { pass: Run, failure: Run, rates: List<Rate> }
  where pass.outcome is :passed
    and failure.outcome is :failed
    and pass.revision.name == failure.revision.name
    and pass.setup == failure.setup
    and rates.size > 0

pub type Diagnosis =
  | flaky(Evidence)
  | broken(first_failure: Run)
  | needs_rerun(failure: Run)  // One failure, or a bad machine's, could have any cause.
  | bad_machine(machines: List<Text>)
  | passing
  | no_results

pub fn diagnose(runs: [Run]) -> Diagnosis {
  // Flaky takes a real pass and a real failure, on the same revision and setup.
  claim if result is :flaky(evidence) { is_shown_by(runs, evidence) }

  // Nor is a test flaky if all of its failures are on one machine that has never passed it.
  claim if result is :flaky(evidence) { runs.any(run => clears(run, evidence.failure.machine)) }

  // A pass on that machine at some other revision or setup isn't enough, as it may have gone bad.
  claim if result is :flaky(evidence) { shows_chance(runs, evidence.failure.machine) }

  // Nor while it has only failed at its newest revisions on some setup, even on a bad machine.
  claim if result is :flaky(_) {
    every run in runs { has_passed_since(runs, run) }
  }

  // No rate makes failures look more frequent than they were, which would shorten a probation.
  claim if result is :flaky(evidence) {
    every rate in evidence.rates { is_not_overstated(runs, rate) }
  }

  // Nor does a rate count a breakage's failures.
  claim if result is :flaky(evidence) {
    every rate in evidence.rates { rate.failures <= failures_beside_passes(runs, rate.setup) }
  }

  // Nor does trying again after a failure add to it, however often that fails too.
  claim if result is :flaky(evidence) {
    every rate in evidence.rates { rate.failures <= failing_streaks(runs, rate.setup) }
  }

  // The setup where it was seen to be flaky is one of those that it has to pass on.
  claim if result is :flaky(evidence) {
    evidence.rates.any(rate => rate.setup == evidence.failure.setup)
  }

  // Unless something looks broken, it accounts for each failure where the test can pass.
  claim if is_settled(runs) and bad_machines(runs) returns aside {
    every run in runs {
      if is_fluke(runs, run) {
        aside.has((run.setup, run.machine)) or accounts_for(result, run)
      }
    }
  }

  if runs.is_empty() { return :no_results }

  bad = bad_machines(runs)
  trusted = without_failures_on(bad, runs)

  // This comes first, or a history of flakiness would be an excuse to silence a real breakage.
  unfixed = failures_since_last_good_revision(trusted)
  if unfixed.min_by(run => run.revision.number) is some(first) {
    return if unfixed.size == 1 { :needs_rerun(first) } else { :broken(first) }
  }

  sample = where_able_to_pass(trusted)
  prove every run in sample { runs.has(run) }  // This saves the claims above a long search.
  prove every run in runs {
    if is_fluke(runs, run) and not bad.has((run.setup, run.machine)) { sample.has(run) }
  }

  var blamed = Set.of(bad.map(((_, machine)) => machine))
  if sample.last_where(run => run.outcome is :failed) is some(failure) {
    if not explains_every_failure(failure.machine, sample) {
      // A bad machine's failures don't show a breakage, but they could be hiding one.
      doubted = failures_since_last_good_revision(runs)
      if doubted.min_by(run => run.revision.number) is some(first) { return :needs_rerun(first) }

      // What the sample shows is true of the runs that it was taken from.
      prove shows_chance(sample, failure.machine)
      prove shows_chance(runs, failure.machine)

      return :flaky(evidence_for(failure, sample))
    }

    blamed.add(failure.machine)
  }

  prove every run in sample {
    run.outcome is :passed or blamed.keys().sorted().has(run.machine)
  }

  if blamed.is_empty() { :passing } else { :bad_machine(blamed.keys().sorted()) }
}

pub spec fn is_shown_by(runs: [Run], evidence: Evidence) -> Bool {
  Evidence { pass, failure, .. } = evidence
  runs.has(pass)
    and pass.outcome is :passed
    and runs.has(failure)
    and failure.outcome is :failed
    and pass.revision.name == failure.revision.name
    and pass.setup == failure.setup
}

// Whether the test has passed on this run's setup, at its revision or a newer one.
pub spec fn has_passed_since(runs: [Run], run: Run) -> Bool {
  runs.any(
    good => good.outcome is :passed
      and good.setup == run.setup
      and good.revision.number >= run.revision.number
  )
}

// Whether no failure is at a revision newer than any that passed on its setup.
pub spec fn is_settled(runs: [Run]) -> Bool {
  every run in runs { has_passed_since(runs, run) }
}

// Whether this is a failure at a revision where the test also passed on its setup.
pub spec fn is_fluke(runs: [Run], failure: Run) -> Bool {
  failure.outcome is :failed
    and runs.any(
      pass => pass.outcome is :passed
        and pass.revision == failure.revision
        and pass.setup == failure.setup
    )
}

spec fn accounts_for(verdict: Diagnosis, failure: Run) -> Bool {
  match verdict {
    :flaky(evidence) => evidence.rates.any(rate => rate.setup == failure.setup)
    :bad_machine(machines) => machines.has(failure.machine)
    else => false
  }
}

// A rate counts every pass on its setup, and no failure that didn't happen there.
pub spec fn is_not_overstated(runs: [Run], rate: Rate) -> Bool {
  rate.runs - rate.failures == count_on(runs, rate.setup, :passed)
    and rate.failures <= count_on(runs, rate.setup, :failed)
}

spec fn count_on(runs: [Run], setup: Str, outcome: Outcome) -> Int {
  runs.count(run => run.setup == setup and run.outcome == outcome)
}

// Counts a build's failures in a row as one. Its tries of a test differ only in their outcomes, so
// those failures are equal.
spec fn failing_streaks(runs: [Run], setup: Str) -> Int {
  claim min(count_on(runs, setup, :failed), 1) <= result <= count_on(runs, setup, :failed)

  last = runs.last() else return 0
  earlier = runs[..runs.size - 1]
  starts_one = last.setup == setup and last.outcome is :failed and earlier.last() != last
  failing_streaks(earlier, setup) + if starts_one { 1 } else { 0 }
}

// A pass on a machine, or a failure on another, shows that it isn't simply that machine's fault.
spec fn clears(run: Run, machine: Str) -> Bool {
  (run.machine == machine) == (run.outcome is :passed)
}

spec fn disagree(pass: Run, failure: Run) -> Bool {
  pass.outcome is :passed
    and failure.outcome is :failed
    and pass.revision.name == failure.revision.name
    and pass.setup == failure.setup
}

// Whether a machine both passed and failed, or one other than this failed where the test passed.
spec fn shows_chance(runs: [Run], machine: Str) -> Bool {
  runs.any(
    failure => runs.any(
      pass => disagree(pass, failure)
        and (pass.machine == failure.machine or failure.machine != machine)
    )
  )
}

spec fn has_pass_for_each(runs: [Run]) -> Bool {
  every run in runs {
    run.outcome is :passed or runs.any(pass => disagree(pass, run))
  }
}

spec fn failures_beside_passes(runs: [Run], setup: Str) -> Int {
  runs.count(run => run.setup == setup and runs.any(pass => disagree(pass, run)))
}

spec fn drops_only_failures(runs: [Run], kept: [Run]) -> Bool {
  every setup: Text {
    count_on(kept, setup, :passed) == count_on(runs, setup, :passed)
      and count_on(kept, setup, :failed) <= count_on(runs, setup, :failed)
  }
}

spec fn adds_no_streaks(runs: [Run], kept: [Run]) -> Bool {
  every setup: Text { failing_streaks(kept, setup) <= failing_streaks(runs, setup) }
}

// A filter keeps all of a streak or none of it, so it can't split one.
proof fn filter_adds_no_streaks(runs: [Run], keeps: fn(Run) -> Bool) {
  claim adds_no_streaks(runs, runs.filter(keeps))
  claim if runs.last() is some(last) and keeps(last) { runs.filter(keeps).last() == last }

  if runs.size > 0 { filter_adds_no_streaks(runs[..runs.size - 1], keeps) }
}

fn without_failures_on(bad: Set<(Text, Text)>, runs: [Run]) -> List<Run> {
  claim drops_only_failures(runs, result) and adds_no_streaks(runs, result)
  claim every setup: Text {
    failures_beside_passes(result, setup) <= failures_beside_passes(runs, setup)
  }

  claim if is_settled(runs) { is_settled(result) }
  claim every run in runs {
    if is_fluke(runs, run) and not bad.has((run.setup, run.machine)) {
      result.has(run) and is_fluke(result, run)
    }
  }

  proof filter_adds_no_streaks(
    runs,
    run => run.outcome is :passed or not bad.has((run.setup, run.machine)),
  )
  runs.filter(run => run.outcome is :passed or not bad.has((run.setup, run.machine)))
}

// Keeps the runs of each revision and setup on which the test passed at least once. Those where it
// only passed stay too, or a rare failure with one retry would look like a failure in every two.
fn where_able_to_pass(runs: [Run]) -> List<Run> {
  claim drops_only_failures(runs, result) and adds_no_streaks(runs, result)
  claim has_pass_for_each(result)
  claim every run in runs {
    if is_fluke(runs, run) { result.has(run) }
  }

  claim every setup: Text {
    count_on(result, setup, :failed) <= failures_beside_passes(runs, setup)
  }

  passed = Set.of(runs.filter(run => run.outcome is :passed).map(run => run.conditions()))
  prove every run in runs {
    if run.outcome is :failed and passed.has(run.conditions()) {
      runs.any(pass => disagree(pass, run))
    }
  }

  proof filter_adds_no_streaks(runs, run => passed.has(run.conditions()))
  runs.filter(run => passed.has(run.conditions()))
}

// Returns the failures at revisions that are newer than any which passed on the same setup.
fn failures_since_last_good_revision(runs: [Run]) -> List<Run> {
  claim result.is_empty() == is_settled(runs)

  last_good = last_good_revisions(runs)
  runs.filter(run => is_newer(run, last_good))
}

// Leaves out the failures that `failures_since_last_good_revision` returns.
pub fn without_unfixed_failures(runs: [Run]) -> List<Run> {
  claim is_settled(result)
  claim every run in runs {
    if is_fluke(runs, run) { result.has(run) and is_fluke(result, run) }
  }

  last_good = last_good_revisions(runs)
  runs.filter(run => not is_newer(run, last_good))
}

// Returns the number of the newest revision that passed on each setup.
fn last_good_revisions(runs: [Run]) -> Map<Text, Size> {
  claim every run in runs { is_newer(run, result) != has_passed_since(runs, run) }

  var last_good = Map<Text, Size>()
  for done, run in runs {
    invariant every setup, number in last_good {
      runs.any(
        good => good.outcome is :passed and good.setup == setup and good.revision.number == number
      )
    }

    invariant every good in runs[..done] {
      good.outcome is :failed or not is_newer(good, last_good)
    }

    if run.outcome is :passed and is_newer(run, last_good) {
      last_good[run.setup] = run.revision.number
    }
  }

  last_good
}

fn is_newer(run: Run, revision_by_setup: Map<Text, Size>) -> Bool {
  run.revision.number > (revision_by_setup.get(run.setup) else return true)
}

data Tally { failures: Size = 0, runs: Size = 0 }

fn Tally.count(edit self, run: Run) {
  @runs += 1
  if run.outcome is :failed { @failures += 1 }
}

spec fn is_tally_of(runs: [Run], setup: Str, tally: Tally) -> Bool {
  tally.failures == count_on(runs, setup, :failed)
    and tally.runs - tally.failures == count_on(runs, setup, :passed)
}

fn tally_by_setup(runs: [Run]) -> Map<Text, Tally> {
  claim every setup: Text { is_tally_of(runs, setup, result.get(setup) else Tally {}) }

  var tallies = Map<Text, Tally>()
  for done, run in runs {
    invariant every setup: Text {
      is_tally_of(runs[..done], setup, tallies.get(setup) else Tally {})
    }

    tallies.get_or_insert(run.setup, Tally {}).count(run)
  }

  tallies
}

// One machine's runs on a setup, beside those of the other machines there.
data Comparison { setup: Text, machine: Text, own: Tally, others: Tally }

fn compare_machines(sample: [Run]) -> List<Comparison> {
  var by_machine = Map<(Text, Text), Tally>()
  for run in sample {
    by_machine.get_or_insert((run.setup, run.machine), Tally {}).count(run)
  }

  by_setup = tally_by_setup(sample)
  by_machine.map(((setup, machine), own) => {
    whole = by_setup.get(setup) else panic("both tallies count the same runs")
    others = Tally { failures: whole.failures - own.failures, runs: whole.runs - own.runs }
    Comparison { setup, machine, own, others }
  })
}

const outlier_factor = 3

// The others are given one more failure, so that a few lucky passes can't condemn a machine.
fn far_more_than(others_failures: Int) -> Int { outlier_factor * (others_failures + 1) }

fn Comparison.never_passes(self) -> Bool { @own.failures == @own.runs }

fn Comparison.is_suspect(self) -> Bool {
  @never_passes() or @own.failures * @others.runs >= far_more_than(@others.failures) * @own.runs
}

fn Comparison.has_enough_failures(self) -> Bool {
  @own.failures >= if @never_passes() { outlier_factor } else { far_more_than(@others.failures) }
}

// Returns pairs of a setup and a machine. Rates are only compared within a setup, so that the
// farm's only Mac isn't blamed for a test that's flaky on any Mac. But a machine's failures add up
// over the setups where it's suspect.
fn outliers(sample: [Run]) -> Set<(Text, Text)> {
  var found = Set<(Text, Text)>()
  for _, suspect in compare_machines(sample)
      .filter(it => it.is_suspect())
      .group_by(it => it.machine) {
    has_enough_in_all =
      suspect.sum(it => it.own.failures) >= far_more_than(suspect.sum(it => it.others.failures))
    for one in suspect {
      if has_enough_in_all or one.has_enough_failures() { found.add((one.setup, one.machine)) }
    }
  }

  found
}

// A build's tries may all fail together by chance. If this many outliers have each failed just one
// build, that's likelier than that they're all bad.
const min_one_offs = 3

// Returns the outliers that get the blame, as pairs of a setup and a machine.
pub fn bad_machines(runs: [Run]) -> Set<(Text, Text)> {
  var bad = outliers(where_able_to_pass(runs))
  one_offs = with_one_failed_build(Set.of(bad.map(((_, machine)) => machine)), runs)
  if one_offs.size >= min_one_offs { bad.retain(((_, machine)) => not one_offs.has(machine)) }
  bad
}

fn with_one_failed_build(machines: Set<Text>, runs: [Run]) -> Set<Text> {
  failures = runs.filter(run => run.outcome is :failed and machines.has(run.machine))
  var found = Set<Text>()
  for machine, own in failures.group_by(run => run.machine) {
    if own.all(run => run.build == own[0].build) { found.add(machine) }
  }

  found
}

// Returns whether only this machine failed, and it never passed under the same conditions. Nothing
// then shows that chance had a part, however few the failures are.
fn explains_every_failure(machine: Str, sample: [Run]) -> Bool {
  claim result or sample.any(run => clears(run, machine))
  claim if result {
    every run in sample { run.outcome is :passed or run.machine == machine }
  }

  claim if has_pass_for_each(sample) { result or shows_chance(sample, machine) }

  own = sample.filter(run => run.machine == machine)
  sample.all(run => run.outcome is :passed or run.machine == machine)
    and where_able_to_pass(own).all(run => run.outcome is :passed)
}

fn evidence_for(failure: Run, sample: [Run]) -> Evidence {
  claim result.failure == failure and sample.has(result.pass)
  claim every run in sample {
    if run.outcome is :failed { result.rates.any(rate => rate.setup == run.setup) }
  }

  pass = sample.last_where(
    run => run.outcome is :passed and run.conditions() == failure.conditions()
  ) else panic("the sample has a pass under each of its conditions")

  prove every run in sample {
    if run.outcome is :failed { count_on(sample, run.setup, :failed) > 0 }
  }

  Evidence { pass, failure, rates: rates_in(sample) }
}

fn rates_in(sample: [Run]) -> List<Rate> {
  claim every rate in result { is_not_overstated(sample, rate) }
  claim every rate in result { rate.failures == failing_streaks(sample, rate.setup) }
  claim every setup: Text {
    if count_on(sample, setup, :failed) > 0 { result.any(rate => rate.setup == setup) }
  }

  var rates = List<Rate>()
  tallies = tally_by_setup(without_repeated_failures(sample))
  for setup, tally in tallies {
    if tally.failures > 0 {
      rates.push(Rate { setup, failures: tally.failures, runs: tally.runs })
    }
  }

  rates
}

// A build's tries often fail together, so counting each would make a rare failure look frequent.
fn without_repeated_failures(runs: [Run]) -> List<Run> {
  claim every setup: Text { has_one_per_streak(runs, result, setup) }

  var kept = List<Run>()
  for done, run in runs {
    invariant every setup: Text { has_one_per_streak(runs[..done], kept, setup) }
    invariant kept.last() == runs[..done].last()

    if run.outcome is :passed or kept.last() != run { kept.push(run) }
  }

  kept
}

spec fn has_one_per_streak(runs: [Run], kept: [Run], setup: Str) -> Bool {
  count_on(kept, setup, :passed) == count_on(runs, setup, :passed)
    and count_on(kept, setup, :failed) == failing_streaks(runs, setup)
}
