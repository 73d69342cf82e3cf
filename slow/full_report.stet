// Asks the built server for the largest report that the limits allow. It takes over a minute and
// 2 GB of disk, so the gate leaves it out. After `stet build`, run:
//
//     PROGRAM=tmp/main DATA=$(mktemp -d) URL=http://127.0.0.1:8080 stet run slow/full_report.stet
import exec
import json
import web
import ../test/run {
  enter, largest_build, longest_label, longest_name, new_farm, Result, send, start, upload_largest,
}

fn main() {
  server = start()
  farm = new_farm(enter("/login", "root"))

  // This gives each of 100 tests 10,000 runs.
  for round in 0..200 {
    upload_largest(farm, "round {round}", "r1", i => Result {
      test: longest_name(i % 100),
      outcome: if i < 100 { "failed" } else { "passed" },
    })
  }

  branch = largest_build("branch", "c1", "r1", i => Result {
    test: longest_name(i % 100),
    outcome: "failed",
  })

  _ = send(farm, "POST", "/builds", branch)

  // The store may still be compacting its files, which mustn't cut the report short.
  reply = farm.request("/builds/{longest_label("branch")}", web.Request { timeout: 5m })
  report = json.parse(reply.body)
  causes = report.at("failures").items().map(failure => copy failure.at("cause").text())
  if causes.count(cause => cause == "flaky") != 100 { panic("the full report is wrong") }
  _ = exec.stop(server, :term, 10s)
}
