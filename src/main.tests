// These tests find every route by themselves, including any that's added later.
import server/access_test { Customer }
import server/request_search
import server/scenarios
import ./scenes/helpers {
  approve, ask, drop_setup, new_team, reinstate, reject, report_fix, sign_up, with_server,
}

// If a test below can't make a route work, send that route a good request here.
fn set_up_team(name: Str) -> Customer {
  team = new_team("{name}-")

  // A fix can't be repeated, so this one is replaced, and can then be sent again.
  refixed = "{name}-refixed"
  team.add_probation(refixed)
  team.add_build("r3 linux m1", [])
  expect report_fix(team.ann, refixed, "r3").status() == 200

  // Nor can a drop, until a failure brings its setup back.
  narrowed = "{name}-narrowed"
  team.add_request(narrowed)
  expect approve(team.ann, narrowed).status() == 200
  team.add_build("r1 mac m1", ["{narrowed} F"])
  expect drop_setup(team.lead, narrowed, "mac").status() == 200
  team.add_build("r1 mac m1", ["{narrowed} F"])

  expect team.upload("{name}-branch", "c1 on r1 linux m1", ["{name}-new F"]).status() == 201

  // Each of these goes round once, and is left ready for its last step to be sent again.
  (waiting, fixed) = ("{name}-waiting", "{name}-fixed")
  team.add_request(waiting, [name])
  expect approve(team.ann, waiting).status() == 200 and reject(team.lead, waiting).status() == 200
  expect ask(team.bo, waiting).status() == 201 and approve(team.lead, waiting).status() == 200

  team.add_probation(fixed)
  team.add_build("r2 linux m1", ["{fixed} {"P".repeat(10)}"])
  expect reinstate(team.ann, fixed).status() == 200
  team.add_build("r2 mac m1", ["{fixed} PF"])
  expect ask(team.bo, fixed).status() == 201 and approve(team.ann, fixed).status() == 200
  team.add_build("r3 linux m1", [])
  expect report_fix(team.ann, fixed, "r3").status() == 200
  team.add_build("r3 mac m1", ["{fixed} {"P".repeat(10)}"])

  stranger = sign_up("{name}-stranger")
  Customer {
    people: [team.lead, team.manager, team.ann, team.bo, team.farm, stranger],
    staff: [team.admin],
    staff_only: ["/people/*", "/farm-keys/*"],
    refused: [
      (stranger, "/* except /join /login /logout /healthz"),
      (team.farm, "/* except /builds/* /quarantine /join /login /healthz"),
      (team.bo, "PUT /tests/*"),
      (team.ann, "/tests/:name*/drop-setup"),
      (team.lead, "/builds"),
      (team.lead, "PUT DELETE /freeze"),
    ],
  }
}

// Everyone with a role shares one board, so this is only about who is refused.
test "each route refuses those who may not use it" with scenarios {
  set_time_limit(5m)
  access_test.run(with_server, set_up_team, [:shared("/*")])
}

test "no sequence of requests breaks a rule" (seed: request_search.Seed) with scenarios {
  set_time_limit(120s)
  request_search.run(with_server, seed, set_up_team)
}
