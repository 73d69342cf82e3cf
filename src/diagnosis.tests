import ./made_up_runs { new_run, runs_in }

fn describe(diagnosis: Diagnosis) -> Text {
  match diagnosis {
    :flaky(evidence) => {
      rates = evidence.rates.map(rate => "{rate.setup} {rate.failures}/{rate.runs}")
      "flaky {rates.sorted().join(" ")}"
    }
    :broken(run) => "broken {run.revision.name}"
    :needs_rerun(run) => "rerun {run.revision.name}"
    :bad_machine(machines) => "bad {machines.join(" ")}"
    :passing => "passing"
    :no_results => "no results"
  }
}

fn verdict(builds: [Str]) -> Text { describe(diagnose(runs_in(builds))) }

test "flaky takes a pass and a failure on the same revision and setup" {
  expect verdict([]) == "no results"
  expect verdict(["1 linux a PPP"]) == "passing"
  expect verdict(["1 linux a FP"]) == "flaky linux 1/2"
  expect verdict(["1 linux a F", "1 linux b P", "1 linux c F"]) == "flaky linux 2/3"
  expect verdict(["1 linux a F", "2 linux a P"]) == "passing"
  expect verdict(["1 linux a P", "1 mac a FF"]) == "broken r1"
}

test "a breakage outweighs earlier flakiness, until it's mended" {
  expect verdict(["1 linux a FP", "2 linux a F"]) == "rerun r2"
  expect verdict(["1 linux a FP", "3 linux a F", "2 linux b F"]) == "broken r2"
  expect verdict(["1 linux a FP", "2 linux a FF", "1 linux a P"]) == "broken r2"
  expect verdict(["1 linux a FP", "2 linux a FF", "3 linux a PP"]) == "flaky linux 1/4"
}

test "one bad machine doesn't make a test flaky" {
  expect verdict(["1 linux a F", "1 linux b P"]) == "bad a"
  expect verdict(["1 linux a PPPP", "2 linux a FFF", "2 linux b P"]) == "bad a"
  expect verdict(["1 linux a FFF", "1 linux b P", "2 linux a FF"]) == "bad a"

  // This one passes each retry, but fails far too often for the others' passes to be luck.
  expect verdict(["1 linux a FPFPFP", "2 linux b PPPPPP"]) == "bad a"
  expect verdict(["1 linux a FPFPFP", "2 linux b PPPPP"]) == "flaky linux 3/11"
  expect verdict(["1 mac a FPFPFP", "1 linux b PPPPPPPP"]) == "flaky mac 3/6"
}

test "nor does it by failing a little on each of several setups" {
  linux: List<Str> = ["1 linux a FFP", "1 linux b PPPPPP"]
  mac: List<Str> = ["1 mac a FP", "1 mac b PPPPPP"]
  expect verdict(linux + mac) == "bad a"

  // More failures don't clear a machine that's already blamed.
  blamed: List<Str> = ["1 linux a FFF", "1 linux b P"]
  expect verdict(blamed) == "bad a"
  expect verdict(blamed + mac) == "bad a"

  // But it isn't blamed on a setup where no other machine has done far better.
  expect verdict(blamed + ["1 mac a FP"]) == "flaky mac 1/2"
  expect verdict(blamed + ["1 mac a FP", "1 mac b PPPPP"]) == "flaky mac 1/7"
  expect verdict(linux + mac + ["1 windows a FP", "1 windows b FP"]) == "flaky windows 2/4"
}

test "the others' failures add up over those setups too" {
  spread: List<Str> = ["1 linux a FF", "1 linux b FP", "1 mac a FF", "1 mac b P", "1 windows b P"]
  expect verdict(spread + ["1 windows a F"]) == "flaky linux 2/3 mac 1/2 windows 1/2"
  expect verdict(spread + ["1 windows a FF"]) == "flaky linux 1/2"
}

test "a bad machine neither hides flakiness nor makes it look more frequent" {
  expect verdict(["1 linux a FFFFF", "1 linux b PPPF"]) == "flaky linux 1/4"
}

test "a breakage that only a bad machine has seen isn't taken for flakiness" {
  // Machine a used to pass every other run, and hasn't passed since r2.
  flaky_at_r1: List<Str> = ["1 linux a FPFPFPFPFPFP", "1 linux b PPPPPPPPPPPF"]
  expect verdict(flaky_at_r1) == "flaky linux 1/18"

  failing = flaky_at_r1 + ["2 linux a FFFFFFFFFF", "3 linux a FFFFFFFFFF"]
  expect verdict(failing) == "rerun r2"
  expect verdict(failing + ["3 linux b FF"]) == "broken r3"
  expect verdict(failing + ["3 linux b P"]) == "flaky linux 1/19"
}

test "three machines that each failed one build aren't bad" {
  two: List<Str> = ["1 linux m1 FFF", "1 linux m2 P", "2 linux m3 FFF", "2 linux m4 P"]
  expect verdict(two) == "bad m1 m3"

  three = two + ["3 linux m5 FFF", "3 linux m6 P"]
  expect verdict(three) == "flaky linux 3/6"
  expect verdict(three + ["3 mac m1 P"]) == "flaky linux 3/6"

  // One that failed two builds stays bad beside them.
  expect verdict(three + ["1 linux m7 FFF", "2 linux m7 FFF"]) == "flaky linux 3/6"

  // A machine that wasn't bad doesn't make up the three.
  expect verdict(two + ["2 linux m5 F"]) == "bad m1 m3 m5"

  // Nor does one that failed another build, even on another setup or where the test never passed.
  for another in ["1 linux m1 F", "1 mac m1 F", "0 linux m1 F"] {
    expect verdict(three + ["3 mac m6 P", another]) == "bad m1 m3 m5"
  }
}

test "three machines that each failed two builds are bad" {
  first: List<Str> = ["1 linux m1 FFF", "1 linux m2 FFF", "1 linux m3 FFF", "1 linux m4 P"]
  second: List<Str> = ["2 linux m1 FFF", "2 linux m2 FFF", "2 linux m3 FFF", "2 linux m4 P"]
  expect verdict(first + second) == "bad m1 m2 m3"
}

type Few = Int where 0 <= it <= 2
data Spell { revision: Few, setup: Few, more_failures: Few, passes: Few }

// This goes by what's wrong with the farm, and not by the rule that the code and the model share.
test "a sound test isn't flaky, wherever one machine's failures fall" (spells: List<Spell>) {
  var history = List<Run>()
  for at, spell in spells {
    (revision, setup, failures) = (spell.revision, "s{spell.setup}", 1 + spell.more_failures)
    history += List.filled(failures, new_run(at, revision, setup, "a", :failed))
    history += List.filled(spell.passes, new_run(at, revision, setup, "a", :passed))
    for machine in ["b", "c", "d"] {
      history += List.filled(
        failures + spell.passes,
        new_run(at, revision, setup, machine, :passed),
      )
    }

    if history.count(run => run.outcome is :failed) >= 3 {
      expect describe(diagnose(history)) == "bad a"
    }
  }
}

data Job { revision: Few, setup: Few, flakes: Bool }
type Tries = Int where 1 <= it <= 6

// This goes by the cause too. Here the machines are sound, and a job that fails is run again.
test "a test that has flaked in three jobs is flaky, though no machine is used twice" (
  jobs: List<Job>,
  tries: Tries,
) {
  var history = List<Run>()
  for at, job in jobs {
    (revision, setup) = (job.revision, "s{job.setup}")
    if job.flakes {
      history += List.filled(tries, new_run(at, revision, setup, "first{at}", :failed))
    }

    history.push(new_run(at, revision, setup, "last{at}", :passed))
    flakes = jobs[..at + 1].count(it => it.flakes)
    if flakes >= 3 {
      found = diagnose(history)
      expect describe(found).starts_with("flaky")
      expect found is :flaky(evidence) and evidence.rates.sum(it => it.failures) == flakes
    }
  }
}

// A failure is tried this many times. Then its build either passes and goes on, or ends.
data Flake { tries: Tries, passes: Few }

// This goes by what happened, whatever the farm does about a failure.
test "a rate counts each flake once, however often it's retried" (flakes: List<Flake>) {
  var history: List<Run> = [new_run(0, 1, "linux", "a", :passed)]
  var build = 0, passes = 1
  for done, flake in flakes {
    history += List.filled(flake.tries, new_run(build, 1, "linux", "a", :failed))
    history += List.filled(flake.passes, new_run(build, 1, "linux", "a", :passed))
    passes += flake.passes
    if flake.passes == 0 { build += 1 }
    expect describe(diagnose(history)) == "flaky linux {done + 1}/{done + 1 + passes}"
  }
}

data Batch { revision: Few, is_mac: Bool, machine: Few, outcome: Outcome, repeats: Few }

fn has_pass_like(history: [Run], run: Run) -> Bool {
  history.any(it => it.outcome is :passed and it.revision == run.revision and it.setup == run.setup)
}

fn failure_count(history: [Run]) -> Int { history.count(it => it.outcome is :failed) }

// Returns a machine's runs on a setup and the others', where the test has passed.
fn split_peers(history: [Run], setup: Str, machine: Str) -> (List<Run>, List<Run>) {
  peers = history.filter(it => it.setup == setup and has_pass_like(history, it))
  (peers.filter(it => it.machine == machine), peers.filter(it => it.machine != machine))
}

fn is_on_outlier(history: [Run], run: Run) -> Bool {
  if run.outcome is :passed { return false }

  var all_mine = 0, all_theirs = 0
  for setup in ["linux", "mac"] {
    (own, others) = split_peers(history, setup, run.machine)
    (mine, theirs) = (failure_count(own), failure_count(others))
    is_suspect =
      mine > 0 and (mine == own.size or mine * others.size >= 3 * (theirs + 1) * own.size)
    if setup == run.setup {
      if not is_suspect { return false }
      if mine >= 3 * (theirs + 1) or (mine >= 3 and mine == own.size) { return true }
    }

    if is_suspect {
      all_mine += mine
      all_theirs += theirs
    }
  }

  all_mine >= 3 * (all_theirs + 1)
}

fn failed_one_build(history: [Run], failure: Run) -> Bool {
  history.all(
    it => it.outcome is :passed or it.machine != failure.machine or it.build == failure.build
  )
}

fn faults_of_machines(history: [Run]) -> List<Run> {
  blamed = history.filter(run => is_on_outlier(history, run))
  lone = blamed.filter(run => failed_one_build(history, run))
  if Set.of(lone.map(run => run.machine)).size < 3 { return blamed }
  blamed.filter(run => not lone.has(run))
}

fn is_unfixed(history: [Run], run: Run) -> Bool {
  not history.any(it => {
    it.outcome is :passed and it.setup == run.setup and it.revision.number >= run.revision.number
  })
}

// Leaves out each failure that its build's next try repeats.
fn counted_in_rates(history: [Run]) -> List<Run> {
  var counted = List<Run>()
  for at, run in history {
    next_try = history[at + 1..].first_where(it => it.build == run.build)
    if run.outcome is :passed or next_try?.outcome != :failed { counted.push(run) }
  }

  counted
}

// The verdicts as README.md words them, worked out the slow way.
fn model(history: [Run]) -> Text {
  if history.is_empty() { return "no results" }

  faults = faults_of_machines(history)
  rest = history.filter(run => not faults.has(run))
  unfixed = rest.filter(run => is_unfixed(rest, run))
  if unfixed.map(run => run.revision.number).min() is some(first) {
    return if unfixed.size == 1 { "rerun r{first}" } else { "broken r{first}" }
  }

  odd = rest.filter(run => run.outcome is :failed and has_pass_like(rest, run))
  is_spread = odd.any(run => run.machine != odd[0].machine)
  if is_spread or odd.any(run => has_pass_like(rest.filter(it => it.machine == run.machine), run)) {
    doubted = history.filter(run => is_unfixed(history, run))
    if doubted.map(run => run.revision.number).min() is some(first) { return "rerun r{first}" }

    var text = "flaky"
    for setup in ["linux", "mac"] {
      counted = counted_in_rates(history)
        .filter(run => run.setup == setup and not faults.has(run) and has_pass_like(rest, run))
      (failures, total) = (failure_count(counted), counted.size)
      if failures > 0 { text.add(" {setup} {failures}/{total}") }
    }

    return text
  }

  blamed = Set.of((faults + odd).map(run => run.machine))
  if blamed.is_empty() { "passing" } else { "bad {blamed.keys().sorted().join(" ")}" }
}

test "diagnose agrees with a slow model" (batches: List<Batch>) {
  var history = List<Run>()
  for at, batch in batches {
    setup = if batch.is_mac { "mac" } else { "linux" }
    history += List.filled(
      batch.repeats + 1,
      new_run(at, batch.revision, setup, "m{batch.machine}", batch.outcome),
    )
  }

  expect describe(diagnose(history)) == model(history)
}

type Machine = Int where 0 <= it <= 7
data FailedBuild { revision: Few, is_mac: Bool, machine: Machine, failures: Tries }

// The model is slow, and after this many builds few machines have failed just one.
type FailedBuilds = List<FailedBuild> where it.size <= 16

// The histories above seldom have three bad machines.
test "diagnose agrees with the model when many machines fail" (builds: FailedBuilds) {
  // It never passes at r0, so failures there aren't compared, but their builds still count.
  var history = List<Run>()
  for revision in 1..=2 {
    for setup in ["linux", "mac"] {
      history.push(new_run(history.size, revision, setup, "good", :passed))
    }
  }

  for at, build in builds {
    setup = if build.is_mac { "mac" } else { "linux" }
    failure = new_run(at, build.revision, setup, "m{build.machine}", :failed)
    history += List.filled(build.failures, failure)
    expect describe(diagnose(history)) == model(history)
  }
}
