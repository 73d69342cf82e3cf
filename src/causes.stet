// Why a test failed a build, going by the runs that its verdict rests on.
import ./diagnosis {
  bad_machines, diagnose, Diagnosis, is_fluke, MachineOnSetup, without_unfixed_failures,
}
import ./rulings { Summary }
import ./runs { Revision, Run }

// The first six are the verdicts.
pub type Cause =
  | flaky
  | broken
  | needs_rerun
  | bad_machine
  | passing
  | no_results
  | needs_rebase
  | already_failing
  | this_change
  | no_baseline

// `last_fix` is the number of the revision whose fix last got the test reinstated.
pub fn cause_of(build: Summary, runs: [Run], last_fix: Size) -> Cause {
  // Nobody's change is blamed unless the test has passed on that setup without it, and has no runs
  // there between that revision and the base.
  claim if result is :this_change {
    build.base is some(shared) and runs.any(run => is_latest_pass(runs, run, build.setup, shared))
  }

  // Nor if it has failed on that machine and setup without it, at a revision where it can pass.
  claim if result is :this_change {
    not runs.any(
      run => run.setup == build.setup and run.machine == build.machine and is_fluke(runs, run)
    )
  }

  // A rebase is advised just when it would bring in the test's fix.
  claim (result is :needs_rebase) == (build.base is some(shared) and shared.number < last_fix)

  base = build.base else return of_verdict(diagnose(runs))
  if base.number < last_fix { return :needs_rebase }

  passed = passed_at_baseline(runs, build.setup, base)
  if passed == false { return :already_failing }

  // A verdict puts a breakage first, and flakiness before a bad machine. Neither makes what's known
  // of this setup and machine any less true.
  rest = without_unfixed_failures(runs)
  place = MachineOnSetup { machine: build.machine, setup: build.setup }
  if bad_machines(rest).has(place) { return :bad_machine }

  match diagnose(rest) {
    :bad_machine(machines) if machines.has(build.machine) => :bad_machine
    :flaky(evidence) if evidence.rates.any(rate => rate.setup == build.setup) => :flaky
    else => if passed is none { :no_baseline } else { :this_change }
  }
}

spec fn is_latest_pass(runs: [Run], pass: Run, setup: Str, base: Revision) -> Bool {
  pass.outcome is :passed
    and pass.setup == setup
    and pass.revision.number <= base.number
    and not runs.any(
      run => run.setup == setup and pass.revision.number < run.revision.number <= base.number
    )
}

fn of_verdict(verdict: Diagnosis) -> Cause {
  match verdict {
    :flaky(_) => :flaky
    :broken(_) => :broken
    :needs_rerun(_) => :needs_rerun
    :bad_machine(_) => :bad_machine
    :passing => :passing
    :no_results => :no_results
  }
}

// The baseline is the newest revision that was run on this setup and is no newer than the base.
// Returns none if there isn't one.
fn passed_at_baseline(runs: [Run], setup: Str, base: Revision) -> Bool? {
  up_to_base = runs.filter(run => run.setup == setup and run.revision.number <= base.number)
  baseline = try up_to_base.map(run => run.revision.number).max()
  up_to_base.any(run => run.revision.number == baseline and run.outcome is :passed)
}
