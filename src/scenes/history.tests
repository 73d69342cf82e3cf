import server/scenarios { Reply }
import ./helpers { approve, ask, new_team, reinstate, reject, report_fix, with_server }

test "a test's history has each step, and who took it" with scenarios {
  with_server(() => {
    team = new_team()
    team.add_request("pay", ["cart", "checkout"])
    expect reject(team.lead, "pay").status() == 200 and ask(team.ann, "pay").status() == 201
    expect approve(team.bo, "pay").status() == 403
    for person in [team.ann, team.lead] { expect approve(person, "pay").status() == 200 }
    for (revision, outcomes) in [("r2", "PFF"), ("r3", "PPPPPPPPPPPP")] {
      team.add_build("{revision} linux m1", [])
      expect report_fix(team.ann, "pay", revision).status() == 200
      expect team.upload("nightly {revision}", "{revision} linux m1", ["pay {outcomes}"]).status()
        == 201
    }

    expect reinstate(team.lead, "pay").status() == 200
    expect team.history_of("pay").join("\n") == """
      cataloged by lead: owner: ann; features: cart, checkout
      requested by bo: It keeps failing my builds.
      rejected by lead: -
      requested by ann: It keeps failing my builds.
      approved by ann: -
      approved by lead: -
      quarantined by lead: -
      fix_reported by ann: r2
      probation_failed by the service: nightly r2
      fix_reported by ann: r3
      recommended by the service: nightly r3
      reinstated by lead: -
      """
  })
}

fn actions_in(page: Reply) -> List<Text> {
  List.filled_by(page.int_at("events.size"), i => page.text_at("events.{i}.action"))
}

test "a test can come back during a freeze, and its history comes in pages" with scenarios {
  with_server(() => {
    team = new_team()
    team.add_request("pay", outcomes: "FP")
    expect approve(team.ann, "pay").status() == 200
    team.freeze()
    expect team.status_of("pay") == "quarantined"
    team.add_build("r2 linux m1", ["pay P"])
    expect report_fix(team.ann, "pay", "r2").status() == 200
    team.add_build("r2 linux m1", ["pay {"P".repeat(10)}"])
    expect reinstate(team.ann, "pay").text_at("status") == "active"
    expect team.ann.get("/freeze").json_at("frozen") == "true"

    path = "/tests/pay/history?limit=3"
    first = team.ann.get(path)
    second = team.ann.get("{path}&from={first.text_at("next")}")
    third = team.ann.get("{path}&from={second.text_at("next")}")
    expect actions_in(first) == ["cataloged", "requested", "approved"]
    expect actions_in(second) == ["quarantined", "fix_reported", "recommended"]
    expect actions_in(third) == ["reinstated"] and not third.body.contains("next")
  })
}
