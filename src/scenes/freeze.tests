import server/scenarios { kill, start }
import ./helpers { approve, new_team, refusal_in, with_server }

test "only a release manager starts or ends a freeze, and it outlasts a crash" with scenarios {
  with_server(() => {
    team = new_team()
    team.freeze()
    for person in [team.ann, team.lead, team.admin] {
      expect person.put("/freeze", `{"release":"3.0"}`).status() == 403
      expect person.delete("/freeze").status() == 403
    }

    kill()
    start([])
    expect team.ann.get("/freeze").body == `{"frozen":true,"release":"2.0"}`
    team.thaw()
    expect team.ann.get("/freeze").body == `{"frozen":false}`
  })
}

test "in a freeze the manager has the last word, but can't stand in for the others" with scenarios {
  with_server(() => {
    team = new_team()
    team.add_request("pay", ["checkout"])
    team.freeze()
    expect refusal_in(approve(team.manager, "pay")) == "409 too_early"
    expect approve(team.ann, "pay").json_at("request.waiting_for")
      == `["quality_lead","release_manager"]`
    expect refusal_in(approve(team.manager, "pay")) == "409 too_early"
    expect approve(team.lead, "pay").json_at("request.waiting_for") == `["release_manager"]`
    expect team.quarantine() == `[]`

    expect approve(team.manager, "pay").text_at("request.approved_by.release_manager") == "manager"
    expect team.quarantine() == `["pay"]`
  })
}

test "the end of a freeze silences nothing until the owner approves again" with scenarios {
  with_server(() => {
    team = new_team()
    team.freeze()
    team.add_request("pay")
    expect approve(team.ann, "pay").text_at("status") == "requested"
    team.thaw()
    expect team.ann.get("/tests/pay").json_at("request.waiting_for") == `["owner"]`
    expect approve(team.ann, "pay").text_at("status") == "quarantined"
  })
}

test "a manager who owns the test approves as both, but still needs the lead" with scenarios {
  with_server(() => {
    team = new_team()
    team.freeze()
    for test in ["pay", "find"] { team.add_request(test) }
    team.register("pay", owner: "manager")
    expect approve(team.manager, "pay").text_at("status") == "quarantined"

    team.register("find", ["search"], owner: "manager")
    expect approve(team.manager, "find").text_at("status") == "requested"
    expect approve(team.lead, "find").text_at("status") == "requested"
    expect approve(team.manager, "find").text_at("status") == "quarantined"
  })
}
