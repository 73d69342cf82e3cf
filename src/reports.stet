// Shows a build's ruling, and why each of its tests failed.
import error
import json { Json }
import server/http { Request, SignedIn }
import server/verbs { Verbs }
import ./access
import ./causes { Cause, cause_of }
import ./names { Label }
import ./paging { ReportPaging }
import ./paths { Named }
import ./rulings { Failure, Ruling, Summary }
import ./state { database, State }

pub fn add_routes(edit router: http.Router<Text>) {
  // A full page may diagnose a million runs. Setting a time limit lifts the one on total CPU time.
  reports = http.Options { ..access.farm_and_people, time_limit: 5m }
  router.with(reports, group => group.read("GET /builds/:name*", show))
}

data FailureView { test: Text, blocks: Bool, cause: Cause }

data Report is Json {
  name: Text,
  revision: Text,
  base: Text?,
  setup: Text,
  machine: Text,
  ruling: Ruling,
  blocking: Int,
  excused: Int,
  failures: List<FailureView>,
  next: Text?,
}

fn show(caller: SignedIn<Text>, request: Request, name: Named, paging: ReportPaging) -> Report {
  now = Clock.now()
  (summary, page) = access.read_for_farm_or_role(caller, request, state => {
    found = find_summary(state, name.text)
    (found, state.failures.all().under(name.text).page(paging.from, paging.limit, (_, it) => it))
  })

  // Each test gets a read of its own, since the store may end one that lasts 10 seconds.
  var failures = List<FailureView>()
  for failure in page.items {
    failures.push(database.read(request, state => explain(state, summary, failure, now)))
  }

  Report {
    name: name.text,
    revision: summary.revision,
    base: summary.base?.name,
    setup: summary.setup,
    machine: summary.machine,
    ruling: summary.ruling(),
    blocking: summary.blocking,
    excused: summary.excused,
    failures,
    next: page.next,
  }
}

fn find_summary(state: State, name: Str) -> Summary {
  upload = error.found(state.builds.get(error.found(Label.of(name))))
  upload.summary
    else fail error.conflict("This build was saved before builds were ruled on.", code: "no_ruling")
}

fn explain(state: State, build: Summary, failure: Failure, now: Moment) -> FailureView {
  Failure { test, blocks } = failure
  last_fix = state.tests.get(test)?.last_fix else 0
  FailureView { test, blocks, cause: cause_of(build, state.recent_runs(test, now), last_fix) }
}
