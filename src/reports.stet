// Shows a build's ruling, and why each of its tests failed.
import error
import json { Json }
import server/api_keys
import server/http { Request, SignedIn }
import server/verbs { Verbs }
import ./access
import ./causes { Cause, cause_of }
import ./names { Label }
import ./paths { Named }
import ./rulings { Failure, Ruling, Summary }
import ./state { database, State }

pub fn add_routes(edit router: http.Router<Text>) {
  // A full page may diagnose a million runs. Setting a time limit lifts the one on total CPU time.
  reports = http.Options { caller_kinds: ["_", "team_key"], time_limit: 5m }
  router.with(reports, group => group.read("GET /builds/:name*", show))
}

// Pages are shorter than in the other lists, since each failure takes a diagnosis.
type PageSize = Int where 1 <= it <= 100
data Paging is http.Query { from: Text = "", limit: PageSize = 100 }

data FailureView { test: Text, blocks: Bool, cause: Cause }

data Report is Json {
  name: Text,
  revision: Text,
  base: Text?,
  setup: Text,
  machine: Text,
  ruling: Ruling,
  blocking: Int,
  excused: Int,
  failures: List<FailureView>,
  next: Text?,
}

fn show(caller: SignedIn<Text>, request: Request, name: Named, paging: Paging) -> Report {
  now = Clock.now()
  is_farm = api_keys.team_of(database.members(), caller) is not none
  (summary, page) = database.read(request, state => {
    if not is_farm { access.check_has_role(state, caller.id) }
    found = find_summary(state, name.text)
    (found, state.failures.all().under(name.text).page(paging.from, paging.limit, (_, it) => it))
  })

  // Each test gets a read of its own, since the store may end one that lasts 10 seconds.
  var failures = List<FailureView>()
  for failure in page.items {
    failures.push(database.read(request, state => explain(state, summary, failure, now)))
  }

  Report {
    name: name.text,
    revision: summary.revision,
    base: summary.base?.name,
    setup: summary.setup,
    machine: summary.machine,
    ruling: summary.ruling(),
    blocking: summary.blocking,
    excused: summary.excused,
    failures,
    next: page.next,
  }
}

fn find_summary(state: State, name: Str) -> Summary {
  upload = error.found(state.builds.get(error.found(Label.of(name))))
  upload.summary
    else fail error.conflict("This build was saved before builds were ruled on.", code: "no_ruling")
}

fn explain(state: State, build: Summary, failure: Failure, now: Moment) -> FailureView {
  Failure { test, blocks } = failure
  last_fix = state.tests.get(test)?.last_fix else 0
  FailureView { test, blocks, cause: cause_of(build, state.recent_runs(test, now), last_fix) }
}
