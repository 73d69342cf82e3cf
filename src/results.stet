// Shows a test's runs, and the verdict that they give.
import error
import json { Json }
import server/http { Request, SignedIn }
import server/verbs { Verbs }
import ./access
import ./diagnosis { diagnose }
import ./names { TestName }
import ./paging { Paging }
import ./paths { Named }
import ./state { database }
import ./views { DiagnosisView, RunView }

pub fn add_routes(edit router: http.Router<Text>) {
  router.read("GET /tests/:name*/runs", list_runs)
  router.read("GET /tests/:name*/diagnosis", show_diagnosis)
}

data RunFilter is http.Query { branches: Bool = false }
data RunList is Json { runs: List<RunView>, next: Text? }

fn list_runs(
  caller: SignedIn<Text>,
  request: Request,
  name: Named,
  filter: RunFilter,
  paging: Paging,
) -> RunList {
  database.read(request, state => {
    access.check_has_role(state, caller.id)
    test = error.found(TestName.of(name.text))
    page = if filter.branches {
      newest_first = state.branch_runs.all().under(test).reversed()
      newest_first.page(paging.from, paging.limit, (_, run) => views.of_branch_run(run))
    } else {
      newest_first = state.runs.all().under(test).reversed()
      newest_first.page(paging.from, paging.limit, (_, run) => views.of_run(run))
    }

    RunList { runs: page.items, next: page.next }
  })
}

fn show_diagnosis(caller: SignedIn<Text>, request: Request, name: Named) -> DiagnosisView {
  now = Clock.now()
  database.read(request, state => {
    access.check_has_role(state, caller.id)
    views.of_diagnosis(diagnose(state.recent_runs(error.found(TestName.of(name.text)), now)))
  })
}
