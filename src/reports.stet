// Shows a build's ruling, and why each of its tests failed.
import error
import json { Json }
import server/api_keys
import server/http { Request, SignedIn }
import server/verbs { Verbs }
import ./access
import ./causes { Cause, cause_of }
import ./names { Label }
import ./paths { Named }
import ./rulings { Failure, Ruling, Summary }
import ./state { database, State }

pub fn add_routes(edit router: http.Router<Text>) {
  // A full page may diagnose a million runs, which takes longer than the usual limit on CPU time.
  reports = http.Options { caller_kinds: ["_", "team_key"], slow: :finish }
  router.with(reports, group => group.read("GET /builds/:name*", show))
}

// Pages are shorter than in the other lists, since each failure takes a diagnosis.
type PageSize = Int where 1 <= it <= 100
data Paging is http.Query { from: Text = "", limit: PageSize = 100 }

data FailureView { test: Text, blocks: Bool, cause: Cause }

data Report is Json {
  name: Text,
  revision: Text,
  base: Text?,
  setup: Text,
  machine: Text,
  ruling: Ruling,
  blocking: Int,
  excused: Int,
  failures: List<FailureView>,
  next: Text?,
}

fn show(caller: SignedIn<Text>, request: Request, name: Named, paging: Paging) -> Report {
  now = Clock.now()
  is_farm = api_keys.team_of(database.members(), caller) is not none
  database.read(request, state => {
    if not is_farm { access.check_has_role(state, caller.id) }
    report_of(state, error.found(Label.of(name.text)), paging, now)
  })
}

fn report_of(state: State, name: Str, paging: Paging, now: Moment) -> Report {
  summary = error.found(state.builds.get(name)).summary
    else fail error.conflict("This build was saved before builds were ruled on.", code: "no_ruling")
  page = state.failures.all().under(name).page(paging.from, paging.limit, (_, failure) => failure)
  Report {
    name,
    revision: summary.revision,
    base: summary.base?.name,
    setup: summary.setup,
    machine: summary.machine,
    ruling: summary.ruling(),
    blocking: summary.blocking,
    excused: summary.excused,
    failures: page.items.map(failure => explain(state, summary, failure, now)),
    next: page.next,
  }
}

fn explain(state: State, build: Summary, failure: Failure, now: Moment) -> FailureView {
  Failure { test, blocks } = failure
  last_fix = state.tests.get(test)?.last_fix else 0
  FailureView { test, blocks, cause: cause_of(build, state.recent_runs(test, now), last_fix) }
}
