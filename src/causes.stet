// Why a test failed a build, going by the runs that its verdict rests on.
import ./diagnosis { diagnose, Diagnosis }
import ./rulings { Summary }
import ./runs { Revision, Run }

// The first six are the verdicts.
pub type Cause =
  | flaky
  | broken
  | needs_rerun
  | bad_machine
  | passing
  | no_results
  | needs_rebase
  | already_failing
  | this_change
  | no_baseline

// `last_fix` is the number of the revision whose fix last got the test reinstated.
pub fn cause_of(build: Summary, runs: [Run], last_fix: Size) -> Cause {
  base = build.base else return of_verdict(diagnose(runs))
  if base.number < last_fix { return :needs_rebase }

  passed = passed_at_baseline(runs, build.setup, base)
  if passed == false { return :already_failing }

  match diagnose(runs) {
    :bad_machine(machines) if machines.has(build.machine) => :bad_machine
    :flaky(evidence) if evidence.rates.any(rate => rate.setup == build.setup) => :flaky
    else => if passed is none { :no_baseline } else { :this_change }
  }
}

fn of_verdict(verdict: Diagnosis) -> Cause {
  match verdict {
    :flaky(_) => :flaky
    :broken(_) => :broken
    :needs_rerun(_) => :needs_rerun
    :bad_machine(_) => :bad_machine
    :passing => :passing
    :no_results => :no_results
  }
}

// The baseline is the newest revision that was run on this setup and is no newer than the base.
// Returns none if there isn't one.
fn passed_at_baseline(runs: [Run], setup: Str, base: Revision) -> Bool? {
  up_to_base = runs.filter(run => run.setup == setup and run.revision.number <= base.number)
  baseline = try up_to_base.map(run => run.revision.number).max()
  up_to_base.any(run => run.revision.number == baseline and run.outcome is :passed)
}
