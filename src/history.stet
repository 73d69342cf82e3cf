// Shows what has happened to a test, and who did it.
import error
import json { Json }
import server/http { Request, SignedIn }
import server/verbs { Verbs }
import ./access
import ./events { Action }
import ./state { database }
import ./paging { Paging }
import ./paths { Named }
import ./views

pub fn add_routes(edit router: http.Router<Text>) { router.read("GET /tests/:name*/history", list) }

data EventView { at: Moment, action: Action, by: Text?, detail: Text? }
data History is Json { events: List<EventView>, next: Text? }

fn list(caller: SignedIn<Text>, request: Request, name: Named, paging: Paging) -> History {
  database.read(request, state => {
    access.check_has_role(state, caller.id)
    _ = error.found(state.tests.get(name.text))
    page = state.history.all().under(name.text).page(paging.from, paging.limit, (_, event) => {
      person = event.person_id.map(id => views.name_of(state, id))
      EventView { at: event.at, action: event.action, by: person, detail: event.detail }
    })

    History { events: page.items, next: page.next }
  })
}
