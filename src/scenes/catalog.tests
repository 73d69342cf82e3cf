import json
import tasks
import server/scenarios { Reply, TestClient }
import ./helpers { approve, hire, new_team, refusal_in, sign_up, with_server }

test "only a quality lead keeps the catalog" with scenarios {
  with_server(() => {
    team = new_team()
    entry = `{"owner":"ann","features":["checkout"]}`
    for person in [team.ann, team.manager, team.admin] {
      expect person.put("/tests/pay", entry).status() == 403
    }

    expect team.bo.get("/tests/pay").status() == 404
    expect team.lead.put("/tests/pay", entry).status() == 200
    expect team.bo.get("/tests/pay").text_at("owner") == "ann"
    expect team.bo.get("/tests/pay").json_at("features") == `["checkout"]`
  })
}

test "someone without a role can't see the board or own a test" with scenarios {
  with_server(() => {
    (team, stranger) = (new_team(), sign_up("eve"))
    expect refusal_in(stranger.get("/tests")) == "403 no_role"
    expect refusal_in(team.lead.put("/tests/pay", `{"owner":"eve","features":[]}`))
      == "400 unknown_owner"

    expect team.bo.get("/tests").status() == 200
    team.dismiss("bo")
    expect team.bo.get("/tests").status() == 403
  })
}

test "tests are listed in pages, and a name may have a slash" with scenarios {
  with_server(() => {
    team = new_team()
    for name in ["pay", "cart%2Ftotal"] { team.register(name) }
    first = team.ann.get("/tests?limit=1")
    expect first.text_at("tests.0.name") == "cart/total"
    expect team.ann.get("/tests?from={first.text_at("next")}").text_at("tests.0.name") == "pay"
  })
}

fn give(lead: TestClient, test: Str, owner: Str, features: List<Text> = []) -> Reply {
  lead.put("/tests/{test}", json.object().put("owner", owner).put("features", features).finish())
}

test "a lead can't take a test, but can be given one, keep it and give it away" with scenarios {
  with_server(() => {
    team = new_team()
    (lee, liz) = (hire(team.admin, "lee", "quality_lead"), hire(team.admin, "liz", "quality_lead"))
    team.register("pay")
    expect refusal_in(give(lee, "pay", "lee")) == "403 needs_another_lead"
    expect team.bo.get("/tests/pay").text_at("owner") == "ann"
    expect team.bo.get("/tests/pay/history").int_at("events.size") == 1

    for (lead, test, owner, feature) in [
      (liz, "pay", "lee", "cart"),
      (lee, "pay", "lee", "checkout"),
      (lee, "pay", "bo", "checkout"),
      (lee, "find", "lee", "search"),
    ] {
      edited = give(lead, test, owner, [feature])
      expect edited.status() == 200 and edited.text_at("owner") == owner
      expect edited.text_at("features.0") == feature
    }
  })
}

test "a lead can't take a test in any status, or from an owner with no role" with scenarios {
  is_dismissed = each(false, true)
  with_server(() => {
    team = new_team()
    team.register("active")
    for test in ["requested", "quarantined"] { team.add_request(test) }
    expect approve(team.ann, "quarantined").status() == 200
    for test in ["on_probation", "recommended"] { team.add_probation(test) }
    team.add_build("r2 linux m1", ["recommended {"P".repeat(10)}"])
    if is_dismissed { team.dismiss("ann") }

    for test in ["active", "requested", "quarantined", "on_probation", "recommended"] {
      before = team.bo.get("/tests/{test}")
      expect before.text_at("status") == test
      expect refusal_in(give(team.lead, test, "lead", ["cart"])) == "403 needs_another_lead"
      expect team.bo.get("/tests/{test}").body == before.body
    }
  })
}

test "a lead's edit can't take back a test that's given away at the same time" with scenarios {
  with_server(() => {
    team = new_team()
    liz = hire(team.admin, "liz", "quality_lead")
    team.register("pay", owner: "lead")
    _ = simulate(only: [], () => {
      tasks.all(() => give(team.lead, "pay", "lead", ["cart"]), () => give(liz, "pay", "ann"))
    })

    expect team.bo.get("/tests/pay").text_at("owner") == "ann"
  })
}
