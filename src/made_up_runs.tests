// Makes runs for the tests of verdicts and causes.
import ./runs { Outcome, Revision, Run }

pub fn new_run(build: Int, revision: Size, setup: Str, machine: Str, outcome: Outcome) -> Run {
  Run {
    build: "{machine} {build}",
    revision: Revision { name: "r{revision}", number: revision },
    setup,
    machine,
    outcome,
    uploaded_at: Moment.epoch(),
  }
}

// Each build is a revision's number, a setup, a machine, and a P or an F for each attempt, as in
// "1 linux m1 FP".
pub fn runs_in(builds: [Str]) -> List<Run> {
  var runs = List<Run>()
  for build, line in builds {
    [revision, setup, machine, outcomes] = line.words().list() else panic("four words")
    number = revision.to_int() else panic("a number")
    for letter in outcomes.bytes {
      outcome: Outcome = if letter == 'P' { :passed } else { :failed }
      runs.push(new_run(build, number, setup, machine, outcome))
    }
  }

  runs
}
