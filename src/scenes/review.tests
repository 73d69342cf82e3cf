import json
import tasks
import server/scenarios { kill, start }
import ./helpers { approve, ask, new_team, refusal_in, reject, with_server }

test "a flaky test stops blocking builds once its owner approves" with scenarios {
  with_server(() => {
    team = new_team()
    team.register("pay")
    team.add_build("r1 linux m1", ["pay PF"])
    asked = ask(team.bo, "pay")
    expect asked.status() == 201 and asked.json_at("request.waiting_for") == `["owner"]`
    expect refusal_in(ask(team.ann, "pay")) == "409 not_active"

    for other in [team.bo, team.lead, team.manager, team.admin] {
      expect approve(other, "pay").status() == 403
    }

    expect team.quarantine() == `[]`

    expect approve(team.ann, "pay").text_at("status") == "quarantined"
    kill()
    start([])
    expect team.quarantine() == `["pay"]`
    expect team.bo.get("/tests?status=quarantined").text_at("tests.0.request.approved_by.owner")
      == "ann"
    expect team.bo.get("/tests?status=active").int_at("tests.size") == 0
    expect refusal_in(reject(team.ann, "pay")) == "409 not_requested"

    team.register("pay", owner: "bo")
    expect team.quarantine() == `["pay"]`
  })
}

test "the farm gets the whole quarantine, even if it's longer than any page" with scenarios {
  set_time_limit(120s)
  with_server(() => {
    team = new_team()
    tests = List.filled_by(1_001, i => "pay{i.zero_pad(4)}")
    for test in tests {
      team.add_request(test)
      expect approve(team.ann, test).status() == 200
    }

    expect team.quarantine() == json.encode(tests)
  })
}

test "a request without evidence is refused, with the reason" with scenarios {
  with_server(() => {
    team = new_team()
    expect ask(team.ann, "pay").status() == 404
    team.register("pay")
    team.add_build("r1 linux m1", ["payroll PF"])
    expect refusal_in(ask(team.ann, "pay")) == "409 no_evidence"
    team.add_build("r1 linux m1", ["pay P"])
    expect refusal_in(ask(team.ann, "pay")) == "409 no_evidence"
    team.add_build("r2 linux m1", ["pay F"])
    expect refusal_in(ask(team.ann, "pay")) == "409 needs_rerun"
    team.add_build("r2 linux m1", ["pay F"])
    expect refusal_in(ask(team.ann, "pay")) == "409 broken"
    team.add_build("r2 linux m2", ["pay P"])
    expect refusal_in(ask(team.ann, "pay")) == "409 bad_machine"
  })
}

test "a flaky test can be quarantined when each build gets a new machine" with scenarios {
  with_server(() => {
    team = new_team()
    team.register("pay")
    for n in 1..=3 {
      expect ask(team.bo, "pay").status() == 409
      team.add_build("r{n} linux m{2 * n - 1}", ["pay FFF"])
      team.add_build("r{n} linux m{2 * n}", ["pay P"])
    }

    asked = ask(team.bo, "pay")
    expect asked.status() == 201
    expect asked.json_at("request.evidence.rates") == `[{"setup":"linux","failures":3,"runs":6}]`
    expect approve(team.ann, "pay").text_at("status") == "quarantined"
  })
}

test "a test that breaks while its request waits can't be approved" with scenarios {
  with_server(() => {
    team = new_team()
    team.add_request("pay")
    team.add_build("r2 linux m1", ["pay FF"])
    expect refusal_in(approve(team.ann, "pay")) == "409 broken"
    team.add_build("r3 linux m1", ["pay PP"])
    expect approve(team.ann, "pay").int_at("request.evidence.rates.0.runs") == 4
  })
}

test "a request can be rejected by an approver or its maker, but not by a bystander"
    with scenarios {
  with_server(() => {
    team = new_team()
    team.add_request("pay")
    for person in [team.bo, team.ann, team.lead, team.manager] {
      expect reject(person, "pay").text_at("status") == "active"
      expect refusal_in(approve(team.ann, "pay")) == "409 not_requested"
      expect ask(team.bo, "pay").status() == 201
    }

    expect reject(team.bo, "pay").status() == 200 and ask(team.ann, "pay").status() == 201
    expect reject(team.bo, "pay").status() == 403
  })
}

test "of an approval and a rejection at the same time, just one takes effect" with scenarios {
  with_server(() => {
    team = new_team()
    team.add_request("pay")
    (approval, rejection) = simulate(only: [], () => {
      tasks.all(() => approve(team.ann, "pay").status(), () => reject(team.lead, "pay").status())
    })

    expect [approval, rejection].sorted() == [200, 409]
    expect team.quarantine() == if approval == 200 { `["pay"]` } else { `[]` }
  })
}

test "a failure on a mistyped setup blocks a request until the test passes there" with scenarios {
  with_server(() => {
    team = new_team()
    team.register("pay")
    team.add_build("r1 linux m1", ["pay FP"])
    team.add_build("r1 lnux m1", ["pay F"])
    expect refusal_in(ask(team.ann, "pay")) == "409 needs_rerun"
    team.add_build("r2 linux m1", ["pay P"])
    expect refusal_in(ask(team.ann, "pay")) == "409 needs_rerun"

    team.add_build("r2 lnux m1", ["pay P"])
    asked = ask(team.ann, "pay")
    expect asked.status() == 201
    expect asked.json_at("request.evidence.rates") == `[{"setup":"linux","failures":1,"runs":3}]`
  })
}
