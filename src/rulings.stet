// Whether a build's failures block it. That's decided once, at its upload.
part specs/rulings

import json { Json }
import ./builds { Build, Result }
import ./runs { Outcome, Revision }
import ./state { State }

// A test whose last attempt in a build failed.
pub data Failure { test: Text, blocks: Bool }

// What's kept of a build for its report. Only a branch build has a base.
pub data Summary {
  revision: Text,
  base: Revision?,
  setup: Text,
  machine: Text,
  blocking: Int,
  excused: Int,
}

pub type Ruling = passed | failed

pub Ruling is Json {
  passed as "pass"
  failed as "fail"
}

pub fn Summary.ruling(self) -> Ruling {
  if @blocking > 0 { :failed } else { :passed }
}

// Returns the build's ruling, and its failures in the order that its report lists them.
pub fn rule_on(state: State, build: Build, base: Revision?) -> (Summary, List<Failure>) {
  claim (result.0.ruling() is :passed) == excuses_every_failure(state, build.results)

  failures = find_failures(state, build.results)
  prove every test: Text {
    failures.has(Failure { test, blocks: true })
      == (fails_in(build.results, test) and not is_in_quarantine(state, test))
  }

  summary = Summary {
    revision: build.revision,
    base,
    setup: build.setup,
    machine: build.machine,
    blocking: failures.count(failure => failure.blocks),
    excused: failures.count(failure => not failure.blocks),
  }

  (summary, failures)
}

// Returns the blocking failures and then the excused ones, each in order of name.
fn find_failures(state: State, results: [Result]) -> List<Failure> {
  claim every failure: Failure {
    result.has(failure)
      == (fails_in(results, failure.test)
        and failure.blocks != is_in_quarantine(state, failure.test))
  }

  var last_outcomes = Map<Text, Outcome>()
  for done, attempt in results {
    invariant every test: Text {
      last_outcomes.get(test) == results[..done].last_where(it => it.test == test)?.outcome
    }

    last_outcomes[attempt.test] = attempt.outcome
  }

  var failures = List<Failure>()
  for test, outcome in last_outcomes {
    invariant every failure: Failure {
      failures.has(failure)
        == (not _rest.has(failure.test)
          and last_outcomes.get(failure.test) == :failed
          and failure.blocks != is_in_quarantine(state, failure.test))
    }

    if outcome is :failed {
      failures.push(Failure {
        test,
        blocks: state.tests.get(test)?.stage.blocks_builds() else true,
      })
    }
  }

  failures.sort_by(failure => (not failure.blocks, failure.test[..]))
  failures
}
