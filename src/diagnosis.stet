// Tells a test that fails at random from one that's broken by a change, or by one bad machine.
part diagnosis/bad_machines, diagnosis/rates, diagnosis/unfixed, specs/diagnosis

import ./runs { Outcome, Run }

// How often a test failed on one setup, at the revisions where it was able to pass. A build's
// failures in a row count as one failure and one run.
pub data Rate { setup: Text, failures: Size, runs: Size } where 1 <= failures <= runs

// `rates` has an entry for each setup on which the test failed at random.
pub data Evidence { pass: Run, failure: Run, rates: List<Rate> }
  where pass.outcome is :passed
    and failure.outcome is :failed
    and pass.revision.name == failure.revision.name
    and pass.setup == failure.setup
    and rates.size > 0

pub type Diagnosis =
  | flaky(Evidence)
  | broken(first_failure: Run)
  | needs_rerun(failure: Run)  // One failure, or a bad machine's, could have any cause.
  | bad_machine(machines: List<Text>)
  | passing
  | no_results

pub fn diagnose(runs: [Run]) -> Diagnosis {
  // Flaky takes a real pass and a real failure, on the same revision and setup.
  claim if result is :flaky(evidence) { is_shown_by(runs, evidence) }

  // Nor is a test flaky if just one machine fails it, and never passes it under those conditions. A
  // pass there at some other revision or setup isn't enough, as the machine may have gone bad.
  claim if result is :flaky(evidence) { shows_chance(runs, evidence.failure.machine) }

  // Nor while it has an unfixed failure, even on a bad machine.
  claim if result is :flaky(_) { has_none_unfixed(runs) }

  // No rate makes failures look more frequent than they were, which would shorten a probation.
  claim if result is :flaky(evidence) {
    every rate in evidence.rates { is_not_overstated(runs, rate) }
  }

  // Nor does a rate count a breakage's failures.
  claim if result is :flaky(evidence) {
    every rate in evidence.rates { rate.failures <= failures_beside_passes(runs, rate.setup) }
  }

  // Nor does trying again after a failure add to it, however often that fails too.
  claim if result is :flaky(evidence) {
    every rate in evidence.rates { rate.failures <= failing_streaks(runs, rate.setup) }
  }

  // The setup where it was seen to be flaky is one of those that it has to pass on.
  claim if result is :flaky(evidence) {
    evidence.rates.any(rate => rate.setup == evidence.failure.setup)
  }

  // Unless a failure is unfixed, it accounts for each failure where the test can pass.
  claim if has_none_unfixed(runs) and bad_machines(runs) returns aside {
    every run in runs {
      if is_fluke(runs, run) { aside.has(machine_of(run)) or accounts_for(result, run) }
    }
  }

  if runs.is_empty() { return :no_results }

  bad = bad_machines(runs)
  trusted = without_failures_on(bad, runs)

  // This comes first, or a history of flakiness would be an excuse to silence a real breakage.
  unfixed = unfixed_failures(trusted)
  if unfixed.min_by(run => run.revision.number) is some(first) {
    return if unfixed.size == 1 { :needs_rerun(first) } else { :broken(first) }
  }

  sample = where_able_to_pass(trusted)
  failure = sample.last_where(run => run.outcome is :failed) else return blame(bad, none)
  if explains_every_failure(failure.machine, sample) { return blame(bad, failure.machine) }

  // A bad machine's failures don't show a breakage, but they could be hiding one.
  doubted = unfixed_failures(runs)
  if doubted.min_by(run => run.revision.number) is some(first) { return :needs_rerun(first) }

  found = evidence_for(failure, sample)
  proof sample_speaks_for_runs(runs, trusted, sample, found)
  :flaky(found)
}

// The verdict when nothing is put down to chance. `lone` is a machine that explains all the
// failures which weren't set aside.
fn blame(bad: Set<MachineOnSetup>, lone: Str?) -> Diagnosis {
  claim result is :passing | :bad_machine(_)
  claim if lone is some(name) { result is :bad_machine(machines) and machines.has(name) }

  var blamed = Set.of(bad.map(it => it.machine))
  if lone is some(machine) { blamed.add(machine) }
  if blamed.is_empty() { :passing } else { :bad_machine(blamed.keys().sorted()) }
}

// Keeps the runs of each revision and setup on which the test passed at least once. Those where it
// only passed stay too, or a rare failure with one retry would look like a failure in every two.
fn where_able_to_pass(runs: [Run]) -> List<Run> {
  claim drops_only_failures(runs, result) and adds_no_streaks(runs, result)
  claim has_pass_for_each(result) and is_part_of(runs, result)
  claim every run in runs {
    if is_fluke(runs, run) { result.has(run) }
  }

  claim every setup: Text {
    count_on(result, setup, :failed) <= failures_beside_passes(runs, setup)
  }

  passed = Set.of(runs.filter(run => run.outcome is :passed).map(run => run.conditions()))
  prove every run in runs {
    if run.outcome is :failed and passed.has(run.conditions()) {
      runs.any(pass => disagree(pass, run))
    }
  }

  proof filter_adds_no_streaks(runs, run => passed.has(run.conditions()))
  runs.filter(run => passed.has(run.conditions()))
}

fn evidence_for(failure: Run, sample: [Run]) -> Evidence {
  claim result.failure == failure and sample.has(result.pass)
  claim every rate in result.rates { is_rate_of(sample, rate) }
  claim every run in sample {
    if run.outcome is :failed { result.rates.any(rate => rate.setup == run.setup) }
  }

  pass = sample.last_where(
    run => run.outcome is :passed and run.conditions() == failure.conditions()
  ) else panic("the sample has a pass under each of its conditions")

  prove every run in sample {
    if run.outcome is :failed { count_on(sample, run.setup, :failed) > 0 }
  }

  Evidence { pass, failure, rates: rates_in(sample) }
}
