// These tests find every route by themselves, including any that's added later.
import server/access_test { Customer }
import server/request_search
import server/scenarios
import ./scenes/helpers { approve, new_team, reinstate, reject, sign_up, with_server }

// If a test below can't make a route work, send that route a good request here.
fn set_up_team(name: Str) -> Customer {
  team = new_team("{name}-")
  for stage in ["waiting", "rejected", "silenced"] { team.add_request("{name}-{stage}", [name]) }
  expect reject(team.lead, "{name}-rejected").status() == 200
  expect approve(team.ann, "{name}-silenced").status() == 200
  for stage in ["fixed", "returned"] { team.add_probation("{name}-{stage}") }
  team.run("{name}-returned", "r2", "P".repeat(10))
  expect reinstate(team.ann, "{name}-returned").status() == 200

  stranger = sign_up("{name}-stranger")
  Customer {
    people: [team.lead, team.manager, team.ann, team.bo, team.farm, stranger],
    staff: [team.admin],
    staff_only: ["/people/*", "/farm-keys/*"],
    refused: [
      (stranger, "/* except /join /login /logout /healthz"),
      (team.farm, "/* except /builds /quarantine /join /login /healthz"),
      (team.bo, "PUT /tests/*"),
      (team.lead, "/builds"),
      (team.lead, "PUT DELETE /freeze"),
    ],
  }
}

// Everyone with a role shares one board, so this is only about who is refused.
test "each route refuses those who may not use it" with scenarios {
  set_time_limit(5m)
  access_test.run(with_server, set_up_team, [:shared("/*")])
}

test "no sequence of requests breaks a rule" (seed: request_search.Seed) with scenarios {
  request_search.run(with_server, seed, set_up_team)
}
