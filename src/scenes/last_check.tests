import tasks
import server/scenarios
import ./helpers { approve, ask, give_role, hire, new_team, with_server }

test "a feature's last check needs the owner and a quality lead, in either order" with scenarios {
  with_server(() => {
    team = new_team()
    team.register("browse", ["cart"])
    team.add_request("pay", ["cart", "checkout"])
    waiting = approve(team.ann, "pay")
    expect waiting.json_at("request.waiting_for") == `["quality_lead"]`
    expect waiting.json_at("request.features_at_risk") == `["checkout"]`

    team.add_request("find", ["search"])
    expect approve(team.lead, "find").json_at("request.waiting_for") == `["owner"]`
    expect team.quarantine() == `[]`

    expect approve(team.lead, "pay").text_at("request.approved_by.quality_lead") == "lead"
    expect approve(team.ann, "find").status() == 200
    expect team.quarantine() == `["find","pay"]`
  })
}

test "listing a feature twice doesn't give it two checks" with scenarios {
  with_server(() => {
    team = new_team()
    team.add_request("pay", ["checkout", "checkout"])
    expect approve(team.ann, "pay").json_at("request.waiting_for") == `["quality_lead"]`
  })
}

test "a feature's two checks can't both slip away by being approved at once" with scenarios {
  with_server(() => {
    team = new_team()
    for i in 0..2 { team.add_request("pay{i}", ["checkout"]) }
    replies = simulate(only: [], () => tasks.map_index(2, i => approve(team.ann, "pay{i}")))
    expect replies.map(reply => reply.text_at("status")).sorted() == ["quarantined", "requested"]
  })
}

test "a lead's approval doesn't cover a feature that came to be at risk afterward" with scenarios {
  with_server(() => {
    team = new_team()
    team.add_request("pay", ["cart", "checkout"])
    team.add_request("browse", ["cart"])
    expect approve(team.lead, "pay").status() == 200
    expect approve(team.ann, "browse").text_at("status") == "quarantined"
    expect approve(team.ann, "pay").json_at("request.waiting_for") == `["quality_lead"]`
    expect approve(team.lead, "pay").text_at("status") == "quarantined"
  })
}

test "a lead who owns the test needs another lead" with scenarios {
  with_server(() => {
    team = new_team()
    team.add_request("pay", ["checkout"])
    expect approve(team.lead, "pay").status() == 200
    cy = hire(team.admin, "cy", "quality_lead")
    expect cy.put("/tests/pay", `{"owner":"lead","features":["checkout"]}`).status() == 200
    expect approve(team.lead, "pay").json_at("request.waiting_for") == `["quality_lead"]`
    expect approve(cy, "pay").text_at("status") == "quarantined"
  })
}

test "an approval lapses when its giver loses the test or their role" with scenarios {
  with_server(() => {
    team = new_team()
    for test in ["moved", "orphaned", "waived"] { team.add_request(test, [test]) }
    for test in ["moved", "orphaned"] { expect approve(team.ann, test).status() == 200 }
    for test in ["moved", "waived"] { team.register(test, [test], owner: "bo") }
    expect approve(team.lead, "moved").json_at("request.waiting_for") == `["owner"]`

    team.dismiss("ann")
    expect approve(team.lead, "orphaned").json_at("request.waiting_for") == `["owner"]`

    expect approve(team.lead, "waived").status() == 200
    team.dismiss("lead")
    expect approve(team.bo, "waived").json_at("request.waiting_for") == `["quality_lead"]`
  })
}

test "a lead can't start a quarantine that's waiting for its owner" with scenarios {
  with_server(() => {
    team = new_team()
    team.freeze()
    team.add_request("pay", ["checkout"])
    for person in [team.ann, team.lead] { expect approve(person, "pay").status() == 200 }
    team.thaw()
    expect team.ann.get("/tests/pay").json_at("request.waiting_for") == `["owner"]`
    expect approve(team.lead, "pay").status() == 403
    expect approve(team.ann, "pay").text_at("status") == "quarantined"
  })
}

test "a second lead can't displace an approval that still counts" with scenarios {
  with_server(() => {
    team = new_team()
    team.add_request("pay", ["checkout"])
    expect approve(team.lead, "pay").status() == 200
    expect approve(hire(team.admin, "cy", "quality_lead"), "pay").status() == 403
    team.dismiss("cy")
    expect approve(team.ann, "pay").text_at("status") == "quarantined"
  })
}

test "an approval counts again when its giver gets their role back" with scenarios {
  with_server(() => {
    team = new_team()
    team.register("pay", ["checkout"])
    team.add_build("r1 linux m1", ["pay FP"])
    expect ask(team.ann, "pay").status() == 201 and approve(team.ann, "pay").status() == 200
    team.dismiss("ann")
    lapsed = team.bo.get("/tests/pay")
    expect lapsed.json_at("request.waiting_for") == `["owner","quality_lead"]`
    expect lapsed.text_at("request.approved_by.owner") == "ann"

    expect give_role(team.admin, "ann", "developer").status() == 200
    expect team.bo.get("/tests/pay").json_at("request.waiting_for") == `["quality_lead"]`
    expect approve(team.lead, "pay").text_at("status") == "quarantined"
  })
}
