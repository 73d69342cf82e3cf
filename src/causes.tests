import ./made_up_runs { new_run, runs_in }
import ./runs { Outcome }

type Number = Int where 0 <= it <= 3
type Setup = linux | mac
type Machine = m1 | m2
data Seen { number: Number, setup: Setup, machine: Machine, outcome: Outcome }

fn revision(number: Number) -> Revision { Revision { name: "r{number}", number } }

fn Seen.run(self) -> Run { new_run(0, @number, @setup.name, @machine.name, @outcome) }

const shared_build = Summary {
  revision: "c1",
  base: none,
  setup: "linux",
  machine: "m1",
  blocking: 1,
  excused: 0,
}

fn branch_on(base: Number) -> Summary { Summary { ..shared_build, base: revision(base) } }

// Returns the cause for a branch of r2 that failed on linux and m1.
fn cause_after(builds: [Str], last_fix: Size = 0) -> Cause {
  cause_of(branch_on(2), runs_in(builds), last_fix)
}

test "a shared build's cause is the verdict" {
  expect cause_of(shared_build, [], 0) == :no_results
  expect cause_of(shared_build, runs_in(["1 linux m1 P"]), 1) == :passing
  expect cause_of(shared_build, runs_in(["1 linux m1 F"]), 0) == :needs_rerun
  expect cause_of(shared_build, runs_in(["1 linux m1 FF"]), 0) == :broken
  expect cause_of(shared_build, runs_in(["1 mac m2 FP"]), 0) == :flaky
  expect cause_of(shared_build, runs_in(["1 linux m1 P", "1 linux m2 F"]), 0) == :bad_machine
}

test "only a base that's older than the last fix needs a rebase" {
  expect cause_after(["3 linux m1 FP"], last_fix: 3) == :needs_rebase
  expect cause_after(["2 linux m1 P"], last_fix: 2) == :this_change
}

test "the baseline is the setup's newest revision up to the base, whenever it was run" {
  expect cause_after([]) == :no_baseline
  expect cause_after(["3 linux m1 P", "2 mac m1 P"]) == :no_baseline
  expect cause_after(["2 linux m1 P", "1 linux m1 F", "3 linux m1 FF"]) == :this_change
  expect cause_after(["1 linux m1 F", "0 linux m1 P", "3 linux m1 P"]) == :already_failing
  expect cause_after(["1 linux m1 F", "1 mac m1 P", "2 mac m1 P"]) == :already_failing
}

test "flakiness or a bad machine explains only its own failures, and no failing baseline" {
  expect cause_after(["3 linux m2 FP"]) == :flaky
  expect cause_after(["1 mac m1 FP", "1 linux m1 P"]) == :this_change
  expect cause_after(["2 linux m1 F", "3 linux m1 FP"]) == :already_failing
  expect cause_after(["1 mac m1 FFF", "1 mac m2 P"]) == :bad_machine
  expect cause_after(["1 linux m2 FFF", "1 linux m1 P"]) == :this_change
  expect cause_after(["1 linux m1 FFF", "1 linux m2 P", "2 linux m1 F"]) == :already_failing
}

test "a bad machine is blamed only where it's set aside, while the test is flaky" {
  expect cause_after(["1 linux m1 FF", "1 linux m2 PPPF"]) == :flaky
  expect cause_after(["1 linux m1 FFFFF", "1 linux m2 PPPF"]) == :bad_machine
  expect cause_after(["1 mac m1 FFF", "1 mac m2 P", "1 linux m1 FP"]) == :flaky
}

test "unfixed failures neither hide a cause nor give one" {
  expect cause_after(["1 linux m1 F", "1 linux m2 P", "3 linux m2 FF"]) == :bad_machine
  expect cause_after(["1 linux m2 FP", "1 mac m2 F"]) == :flaky
  expect cause_after(["1 linux m2 P", "3 linux m1 FFF"]) == :this_change
  expect cause_after(["3 linux m1 FFF"]) == :no_baseline
}

test "a branch's cause is the first that applies in README.md's table" (
  seen: List<Seen>,
  base: Number,
  last_fix: Number,
) {
  runs = seen.map(one => one.run())
  rest = runs.filter(run => runs.any(pass => {
    pass.outcome is :passed
      and pass.setup == run.setup
      and pass.revision.number >= run.revision.number
  }))

  verdict = diagnose(rest)
  var at_baseline = List<Seen>()
  for number in 0..=base {
    at_number = seen.filter(one => one.setup is :linux and one.number == number)
    if not at_number.is_empty() { at_baseline = at_number }
  }

  has_baseline = not at_baseline.is_empty()
  rows: List<(Cause, Bool)> = [
    (:needs_rebase, base < last_fix),
    (:already_failing, has_baseline and at_baseline.all(one => one.outcome is :failed)),
    (:bad_machine, verdict is :bad_machine(machines) and machines.has("m1")),
    (:bad_machine, bad_machines(rest).has(MachineOnSetup { machine: "m1", setup: "linux" })),
    (:flaky, verdict is :flaky(evidence) and evidence.rates.any(rate => rate.setup == "linux")),
    (:this_change, has_baseline),
    (:no_baseline, true),
  ]

  expect cause_of(branch_on(base), runs, last_fix) == rows.filter(row => row.1)[0].0
}
