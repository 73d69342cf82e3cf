// The terms that the claims about recording a build use.
part of recording

// Whether each test has gained just the runs that these results of the build describe.
spec fn adds_just(
  before: State,
  after: State,
  build: Build,
  results: [Result],
  now: Moment,
) -> Bool {
  every name: Text {
    every run: Run {
      is_from_build = run.build == build.name
        and run.revision.name == build.revision
        and after.revisions.row(build.revision) == run.revision.number
        and run.setup == build.setup
        and run.machine == build.machine
        and run.uploaded_at == now
      sent = results.count(attempt => attempt.test == name and attempt.outcome == run.outcome)
      copies_of(after, name, run) - copies_of(before, name, run)
        == if is_from_build { sent } else { 0 }
    }
  }
}

spec fn copies_of(state: State, name: Str, run: Run) -> Int {
  state.runs.entries().count(row => row.0.0 == name and row.1 == run)
}

spec fn adds_just_branch_runs(
  before: State,
  after: State,
  build: Build,
  results: [Result],
  now: Moment,
) -> Bool {
  every name: Text {
    every run: BranchRun {
      is_from_build = run.build == build.name
        and run.revision == build.revision
        and build.base is some(base)
        and run.base == base
        and run.setup == build.setup
        and run.machine == build.machine
        and run.uploaded_at == now
      sent = results.count(attempt => attempt.test == name and attempt.outcome == run.outcome)
      branch_copies_of(after, name, run) - branch_copies_of(before, name, run)
        == if is_from_build { sent } else { 0 }
    }
  }
}

spec fn branch_copies_of(state: State, name: Str, run: BranchRun) -> Int {
  state.branch_runs.entries().count(row => row.0.0 == name and row.1 == run)
}
