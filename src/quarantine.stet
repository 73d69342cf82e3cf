// The routes that take a test into quarantine and back, and the list that builds go by.
import error
import json { Json }
import server/http { Request, Response, SignedIn }
import server/verbs { Verbs }
import ./access
import ./names { Label, Reason }
import ./review
import ./state { database, State }
import ./supervision
import ./paths { Named }
import ./views

pub fn add_routes(edit router: http.Router<Text>) {
  router.write("POST /tests/:name*/request", request_quarantine)
  router.write("POST /tests/:name*/approve", approve)
  router.write("POST /tests/:name*/reject", reject)
  router.write("POST /tests/:name*/fix", report_fix)
  router.write("POST /tests/:name*/drop-setup", drop_setup)
  router.write("POST /tests/:name*/reinstate", reinstate)

  router.with(access.farm_and_people, group => group.read("GET /quarantine", list))
}

data Quarantine is Json { tests: List<Text> }

// This isn't in pages, since a build needs the whole list as it was at one moment.
fn list(caller: SignedIn<Text>, request: Request) -> Quarantine {
  access.read_for_farm_or_role(caller, request, state => {
    Quarantine { tests: state.tests.all_by(it => it.silenced).keys() }
  })
}

data Explanation is Json { reason: Reason }

fn request_quarantine(
  caller: SignedIn<Text>,
  request: Request,
  name: Named,
  body: Explanation,
) -> Response {
  database.write(request, caller, (state, tx) => {
    access.check_has_role(state, tx.user_id)
    review.request_quarantine(edit state, name.text, tx.user_id, body.reason, tx.now)
    state.note(tx, name.text, :requested, body.reason)
    http.json_of(201, show(state, name.text))
  })
}

fn approve(caller: SignedIn<Text>, request: Request, name: Named) -> Response {
  database.write(request, caller, (state, tx) => {
    access.check_has_role(state, tx.user_id)
    review.approve(edit state, name.text, tx.user_id, tx.now)
    state.note(tx, name.text, :approved)
    shown = show(state, name.text)
    if not shown.blocks_builds { state.note(tx, name.text, :quarantined) }
    http.json_of(200, shown)
  })
}

fn reject(caller: SignedIn<Text>, request: Request, name: Named) -> Response {
  database.write(request, caller, (state, tx) => {
    access.check_has_role(state, tx.user_id)
    review.reject(edit state, name.text, tx.user_id)
    state.note(tx, name.text, :rejected)
    http.json_of(200, show(state, name.text))
  })
}

data Fix is Json { revision: Label }

fn report_fix(caller: SignedIn<Text>, request: Request, name: Named, fix: Fix) -> Response {
  database.write(request, caller, (state, tx) => {
    access.check_is_owner_or_lead(state, tx.user_id, name.text)
    supervision.report_fix(edit state, name.text, fix.revision)
    state.note(tx, name.text, :fix_reported, fix.revision)
    http.json_of(200, show(state, name.text))
  })
}

data SetupDrop is Json { setup: Label, reason: Reason }

fn drop_setup(caller: SignedIn<Text>, request: Request, name: Named, body: SetupDrop) -> Response {
  database.write(request, caller, (state, tx) => {
    access.check_is(state, tx.user_id, :quality_lead)
    supervision.drop_setup(edit state, tx, name.text, body.setup, body.reason)
    http.json_of(200, show(state, name.text))
  })
}

fn reinstate(caller: SignedIn<Text>, request: Request, name: Named) -> Response {
  database.write(request, caller, (state, tx) => {
    access.check_is_owner_or_lead(state, tx.user_id, name.text)
    supervision.reinstate(edit state, name.text)
    state.note(tx, name.text, :reinstated)
    http.json_of(200, show(state, name.text))
  })
}

fn show(state: State, name: Str) -> views.TestView {
  views.of_test(state, name, error.found(state.tests.get(name)))
}
