// The release freeze, which a release manager starts and ends.
import json { Json }
import server/http { Request, Response, SignedIn }
import server/verbs { Verbs }
import ./access
import ./names { Label }
import ./state { database, State }

pub fn add_routes(edit router: http.Router<Text>) {
  router.read("GET /freeze", show)
  router.write("PUT /freeze", start)
  router.write("DELETE /freeze", end)
}

data FreezeView is Json { frozen: Bool, release: Text? }

fn view_of(state: State) -> FreezeView {
  FreezeView { frozen: state.is_frozen(), release: state.frozen_release }
}

fn show(caller: SignedIn<Text>, request: Request) -> FreezeView {
  database.read(request, state => {
    access.check_has_role(state, caller.id)
    view_of(state)
  })
}

data NewFreeze is Json { release: Label }

fn start(caller: SignedIn<Text>, request: Request, new: NewFreeze) -> Response {
  database.write(request, caller, (state, tx) => {
    access.check_is(state, tx.user_id, :release_manager)
    state.frozen_release = new.release
    http.json_of(200, view_of(state))
  })
}

fn end(caller: SignedIn<Text>, request: Request) -> Response {
  database.write(request, caller, (state, tx) => {
    access.check_is(state, tx.user_id, :release_manager)
    state.frozen_release = none
    http.empty(204)
  })
}
