// The route by which the build farm uploads a build, and is told its ruling.
import error
import json { Json }
import server/http { Request, Response, SignedIn }
import server/verbs { Verbs }
import ./access
import ./builds { Build }
import ./recording { record_build }
import ./rulings { Ruling }
import ./state { database }

pub fn add_routes(edit router: http.Router<Text>) {
  uploads = http.Options { ..access.farm_only, max_body: 16 << 20, cpu: 2s }
  router.with(uploads, group => group.write("POST /builds", upload))
}

data Receipt is Json { recorded: Int, ruling: Ruling, blocking: Int, excused: Int }

fn upload(farm: SignedIn<Text>, request: Request, build: Build) -> Response {
  // A build is stored for good, so nothing that the farm says about it may be ignored.
  (_, query) = request.target().cut('?')
  if query is some(parameters) and not parameters.is_empty() {
    fail error.bad_request("Send all of a build's fields in the body.", code: "unexpected_query")
  }

  fingerprint = build.fingerprint()  // outside the change, so that other writers don't wait for it
  database.write(request, farm, (state, tx) => {
    summary = record_build(edit state, build, fingerprint, tx.now)
    http.json_of(201, Receipt {
      recorded: build.results.size,
      ruling: summary.ruling(),
      blocking: summary.blocking,
      excused: summary.excused,
    })
  })
}
