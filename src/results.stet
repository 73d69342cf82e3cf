// The results that the build farm uploads, and what they show.
import error
import json { Json }
import sha256
import server/http { Request, Response, SignedIn }
import server/verbs { Verbs }
import ./access
import ./diagnosis { diagnose }
import ./names { Label, TestName }
import ./rulings { Failure, Ruling, Summary }
import ./runs { BranchRun, Outcome, Revision, Run }
import ./state { counts_on, database, Fingerprint, State, Upload }
import ./supervision
import ./paths { Named }
import ./views { DiagnosisView, Paging, RunView }

pub fn add_routes(edit router: http.Router<Text>) {
  router.read("GET /tests/:name*/runs", list_runs)
  router.read("GET /tests/:name*/diagnosis", show_diagnosis)

  uploads = http.Options { caller_kinds: ["team_key"], max_body: 16 << 20, cpu: 2s }
  router.with(uploads, group => group.write("POST /builds", upload))
}

data Result { test: TestName, outcome: Outcome }

// A build is saved in one change, which has to fit in the store's limits on size and time.
type Results = List<Result> where it.size <= 5_000, "can list at most 5,000 results"

// A test that was retried is listed once for each attempt, in order.
data Build is Json {
  name: Label,
  revision: Label,
  base: Label? = none,  // for a branch build, the shared revision that its change was made on
  setup: Label,
  machine: Label,
  results: Results,
}

data Receipt is Json { recorded: Int, ruling: Ruling, blocking: Int, excused: Int }

// Fingerprints are saved, so if this JSON changed, a retry of an older build would look different.
// A shared build's JSON has no `base`, not even a null.
fn Build.fingerprint(self) -> Fingerprint { sha256.sha256(json.encode(self)) }

fn upload(farm: SignedIn<Text>, request: Request, build: Build) -> Response {
  // A build is stored for good, so nothing that the farm says about it may be ignored.
  (_, query) = request.target().cut('?')
  if query is some(parameters) and not parameters.is_empty() {
    fail error.bad_request("Send all of a build's fields in the body.", code: "unexpected_query")
  }

  fingerprint = build.fingerprint()  // outside the change, so that other writers don't wait for it
  database.write(request, farm, (state, tx) => {
    summary = record_build(edit state, build, fingerprint, tx.now)
    http.json_of(201, Receipt {
      recorded: build.results.size,
      ruling: summary.ruling(),
      blocking: summary.blocking,
      excused: summary.excused,
    })
  })
}

// This keeps the results of tests that aren't in the catalog too, as evidence for when they are.
fn record_build(edit state: State, build: Build, fingerprint: Fingerprint, now: Moment) -> Summary {
  // A build is refused only if its name has been used, or its base isn't a shared revision.
  claim fails
    == ((old state).builds.row(build.name) is not none
      or (build.base is some(name) and (old state).revisions.row(name) is none))

  // Each of its results is stored once, under its test and as it was sent, and no other run is.
  claim if succeeds and build.base is none {
    adds_just(old state, state, build, build.results, now)
      and identical(state.branch_runs, (old state).branch_runs)
  }

  claim if succeeds and build.base is not none {
    adds_just_branch_runs(old state, state, build, build.results, now)
  }

  // A branch changes nothing that a verdict, a status, a probation or a fix goes by.
  claim if build.base is not none {
    identical(state.tests, (old state).tests)
      and identical(state.runs, (old state).runs)
      and identical(state.revisions, (old state).revisions)
      and identical(state.newest_failures, (old state).newest_failures)
  }

  // It passes exactly when every test that failed it was in quarantine, and that ruling is stored.
  claim if succeeds {
    (result.ruling() is :passed) == every test: Text {
      if fails_in(build.results, test) { is_in_quarantine(old state, test) }
    }
  }

  claim if succeeds { state.builds.row(build.name)?.summary == result }

  if state.builds.get(build.name) is some(earlier) {
    fail refusal_after(earlier, build, fingerprint)
  }

  base = find_base(state, build)
  failures = failures_in(state, build.results)
  prove every test: Text {
    failures.has(Failure { test, blocks: true })
      == (fails_in(build.results, test) and not is_in_quarantine(state, test))
  }

  summary = Summary {
    revision: build.revision,
    base,
    setup: build.setup,
    machine: build.machine,
    blocking: failures.count(failure => failure.blocks),
    excused: failures.count(failure => not failure.blocks),
  }

  state.builds.insert(build.name, Upload { at: now, fingerprint, summary })
  for place, failure in failures { state.failures.insert((build.name, place), failure) }
  match base {
    some(revision) => record_branch_runs(edit state, build, revision.name, now)
    none => record_shared_runs(edit state, build, now)
  }

  summary
}

// Returns the blocking failures and then the excused ones, each in order of name.
fn failures_in(state: State, results: [Result]) -> List<Failure> {
  claim every failure: Failure {
    result.has(failure)
      == (fails_in(results, failure.test)
        and failure.blocks != is_in_quarantine(state, failure.test))
  }

  var last_outcomes = Map<Text, Outcome>()
  for done, attempt in results {
    invariant every test: Text {
      last_outcomes.get(test) == results[..done].last_where(it => it.test == test)?.outcome
    }

    last_outcomes[attempt.test] = attempt.outcome
  }

  var failures = List<Failure>()
  for test, outcome in last_outcomes {
    invariant every failure: Failure {
      failures.has(failure)
        == (not _rest.has(failure.test)
          and last_outcomes.get(failure.test) == :failed
          and failure.blocks != is_in_quarantine(state, failure.test))
    }

    if outcome is :failed {
      failures.push(Failure {
        test,
        blocks: state.tests.get(test)?.stage.blocks_builds() else true,
      })
    }
  }

  failures.sort_by(failure => (not failure.blocks, failure.test[..]))
  failures
}

spec fn fails_in(results: [Result], test: Str) -> Bool {
  results.last_where(attempt => attempt.test == test)?.outcome == :failed
}

spec fn is_in_quarantine(state: State, test: Str) -> Bool {
  state.tests.row(test)?.stage is some(:quarantined(_) | :on_probation(_, _))
}

// Returns none for a shared build.
fn find_base(state: State, build: Build) -> Revision? {
  name = try build.base
  number = state.revisions.get(name) else fail error.conflict(
    "No shared build has had that base as its revision.",
    code: "unknown_base",
  )
  Revision { name, number }
}

fn record_branch_runs(edit state: State, build: Build, base: Str, now: Moment) {
  require build.base == base
  claim adds_just_branch_runs(old state, state, build, build.results, now)

  for done, attempt in build.results {
    invariant adds_just_branch_runs(old state, state, build, build.results[..done], now)

    state.branch_runs.insert((attempt.test, state.take_serial()), BranchRun {
      build: build.name,
      revision: build.revision,
      base,
      setup: build.setup,
      machine: build.machine,
      outcome: attempt.outcome,
      uploaded_at: now,
    })
  }
}

fn record_shared_runs(edit state: State, build: Build, now: Moment) {
  claim adds_just(old state, state, build, build.results, now)

  revision = number_revision(edit state, build.revision)
  for done, attempt in build.results {
    invariant every name: Text { supervision.keeps_case(old state, state, name) }
    invariant adds_just(old state, state, build, build.results[..done], now)
    invariant every name: Text { counts_on(old state, state, name) }

    run = Run {
      build: build.name,
      revision,
      setup: build.setup,
      machine: build.machine,
      outcome: attempt.outcome,
      uploaded_at: now,
    }

    record_run(edit state, attempt.test, run)
  }
}

fn refusal_after(earlier: Upload, build: Build, fingerprint: Fingerprint) -> error.Error {
  // All that's known of a build with no fingerprint is that it had no base.
  if (earlier.fingerprint is none and build.base is none) or earlier.fingerprint == fingerprint {
    error.conflict("A build of this name is already recorded.", code: "already_uploaded")
  } else {
    error.conflict(
      "A different build has this name, so nothing was stored. Send it under a new name.",
      code: "name_in_use",
    )
  }
}

// Whether each test has gained just the runs that these results of the build describe.
spec fn adds_just(
  before: State,
  after: State,
  build: Build,
  results: [Result],
  now: Moment,
) -> Bool {
  every name: Text {
    every run: Run {
      is_from_build = run.build == build.name
        and run.revision.name == build.revision
        and after.revisions.row(build.revision) == run.revision.number
        and run.setup == build.setup
        and run.machine == build.machine
        and run.uploaded_at == now
      sent = results.count(attempt => attempt.test == name and attempt.outcome == run.outcome)
      copies_of(after, name, run) - copies_of(before, name, run)
        == if is_from_build { sent } else { 0 }
    }
  }
}

spec fn copies_of(state: State, name: Str, run: Run) -> Int {
  state.runs.entries().count(row => row.0.0 == name and row.1 == run)
}

spec fn adds_just_branch_runs(
  before: State,
  after: State,
  build: Build,
  results: [Result],
  now: Moment,
) -> Bool {
  every name: Text {
    every run: BranchRun {
      is_from_build = run.build == build.name
        and run.revision == build.revision
        and build.base is some(base)
        and run.base == base
        and run.setup == build.setup
        and run.machine == build.machine
        and run.uploaded_at == now
      sent = results.count(attempt => attempt.test == name and attempt.outcome == run.outcome)
      branch_copies_of(after, name, run) - branch_copies_of(before, name, run)
        == if is_from_build { sent } else { 0 }
    }
  }
}

spec fn branch_copies_of(state: State, name: Str, run: BranchRun) -> Int {
  state.branch_runs.entries().count(row => row.0.0 == name and row.1 == run)
}

fn number_revision(edit state: State, name: Str) -> Revision {
  if state.revisions.get(name) is some(number) { return Revision { name, number } }

  next = state.revisions.size()
  state.revisions.insert(name, next)
  Revision { name, number: next }
}

fn record_run(edit state: State, name: Str, run: Run) {
  claim every other: Text { counts_on(old state, state, other) }

  state.runs.insert((name, state.take_serial()), run)
  supervision.observe(edit state, name, run)
}

data RunFilter is http.Query { branches: Bool = false }
data RunList is Json { runs: List<RunView>, next: Text? }

fn list_runs(
  caller: SignedIn<Text>,
  request: Request,
  name: Named,
  filter: RunFilter,
  paging: Paging,
) -> RunList {
  database.read(request, state => {
    access.check_has_role(state, caller.id)
    test = error.found(TestName.of(name.text))
    page = if filter.branches {
      newest_first = state.branch_runs.all().under(test).reversed()
      newest_first.page(paging.from, paging.limit, (_, run) => views.of_branch_run(run))
    } else {
      newest_first = state.runs.all().under(test).reversed()
      newest_first.page(paging.from, paging.limit, (_, run) => views.of_run(run))
    }

    RunList { runs: page.items, next: page.next }
  })
}

fn show_diagnosis(caller: SignedIn<Text>, request: Request, name: Named) -> DiagnosisView {
  now = Clock.now()
  database.read(request, state => {
    access.check_has_role(state, caller.id)
    views.of_diagnosis(diagnose(state.recent_runs(error.found(TestName.of(name.text)), now)))
  })
}
