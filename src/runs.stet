// One result of one test, as the build farm reported it.

pub type Outcome = passed | failed

// Revisions' names say nothing about their order, so they're numbered as they're first uploaded.
pub data Revision { name: Text, number: Size }

// A run in a shared build.
pub data Run {
  build: Text,
  revision: Revision,
  setup: Text,
  machine: Text,
  outcome: Outcome,
  uploaded_at: Moment,
}

// Two runs under the same conditions ought to end the same way.
pub fn Run.conditions(self) -> (Text, Text) { (@revision.name, @setup) }

// A run in a build of an unmerged change. Its revision has no number, so it can't be given to a
// verdict or a probation by mistake.
pub data BranchRun {
  build: Text,
  revision: Text,
  base: Text,
  setup: Text,
  machine: Text,
  outcome: Outcome,
  uploaded_at: Moment,
}
