import tasks
import server/scenarios { day, move_clock }
import ./helpers { approve, ask, build_json, log_in, new_team, refusal_in, with_server }

test "only a live farm key can upload results, and it can't act as a person" with scenarios {
  with_server(() => {
    team = new_team()
    for person in [team.ann, team.lead, team.admin] {
      expect person.post("/builds", build_json("b1", "r1 linux m1", ["pay PF"])).status() == 401
    }

    expect team.upload("b1", "r1 linux m1", ["pay PF"]).int_at("recorded") == 2
    expect team.farm.put("/tests/pay", `{"owner":"ann","features":[]}`).status() == 401
    expect team.lead.post("/farm-keys", `{"label":"mine"}`).status() == 403

    key_id = team.admin.get("/farm-keys").text_at("keys.0.id")
    expect team.admin.delete("/farm-keys/{key_id}").status() == 204
    expect team.upload("b2", "r1 linux m1", ["pay P"]).status() == 401
  })
}

test "a test's runs are listed newest first, apart from those of a longer name" with scenarios {
  with_server(() => {
    team = new_team()
    team.add_build("r1 linux m1", ["pay PF"])
    team.add_build("r1 linux m1", ["payroll P"])
    team.add_build("r2 mac m2", ["pay P"])

    listed = team.ann.get("/tests/pay/runs")
    expect listed.int_at("runs.size") == 3
    expect listed.text_at("runs.0.revision") == "r2" and listed.text_at("runs.0.setup") == "mac"
    expect listed.text_at("runs.0.machine") == "m2"
    expect listed.text_at("runs.1.outcome") == "failed"
    expect listed.text_at("runs.2.outcome") == "passed"
  })
}

test "a build that's sent twice at once is counted once" with scenarios {
  with_server(() => {
    team = new_team()
    statuses = simulate(only: [], () => {
      tasks.map_index(2, _ => team.upload("b1", "r1 linux m1", ["pay PF"]).status())
    })

    expect statuses.sorted() == [201, 409]
    expect team.ann.get("/tests/pay/runs").int_at("runs.size") == 2
  })
}

test "whatever fails, an acknowledged build is kept, and a retry counts nothing twice"
    with scenarios {
  with_server(() => {
    team = new_team()
    first = simulate(() => team.upload("b1", "r1 linux m1", ["pay PFP"]))

    kept = team.ann.get("/tests/pay/runs").int_at("runs.size")
    expect kept == 3 or (kept == 0 and first.end is not :status(201))
    expect team.upload("b1", "r1 linux m1", ["pay PFP"]).status()
      == if kept == 0 { 201 } else { 409 }
    expect team.ann.get("/tests/pay/runs").int_at("runs.size") == 3
  })
}

test "a diagnosis says what it rests on, and only looks at the last 30 days" with scenarios {
  with_server(() => {
    team = new_team()
    team.add_build("r1 linux m1", ["pay FF"])
    broken = team.ann.get("/tests/pay/diagnosis")
    expect broken.text_at("verdict") == "broken" and broken.text_at("failure.revision") == "r1"

    team.add_build("r1 linux m2", ["pay P"])
    expect team.ann.get("/tests/pay/diagnosis").body
      == `{"verdict":"bad_machine","machines":["m1"]}`

    team.add_build("r1 linux m3", ["pay F"])
    move_clock(day * 29)
    flaky = team.ann.get("/tests/pay/diagnosis")
    expect flaky.text_at("pass.machine") == "m2" and flaky.text_at("failure.machine") == "m3"
    expect flaky.json_at("rates") == `[{"setup":"linux","failures":2,"runs":3}]`

    move_clock(day * 2)
    expect log_in("ann").get("/tests/pay/diagnosis").text_at("verdict") == "no_results"
  })
}

test "a verdict rests on just the latest 10,000 runs" with scenarios {
  set_time_limit(120s)
  with_server(() => {
    team = new_team()
    team.register("pay")
    team.add_build("r1 linux m1", ["pay F{"P".repeat(4_999)}"])
    team.add_build("r1 linux m1", ["pay {"P".repeat(5_000)}"])
    team.add_build("r1 linux m1", ["payroll PP"])
    expect ask(team.bo, "pay").json_at("request.evidence.rates")
      == `[{"setup":"linux","failures":1,"runs":10000}]`

    // The only failure is now the 10,001st.
    team.add_build("r1 linux m1", ["pay P"])
    expect team.ann.get("/tests/pay/diagnosis").text_at("verdict") == "passing"
    expect refusal_in(approve(team.ann, "pay")) == "409 no_evidence"
  })
}

test "a build that's too large is refused whole" with scenarios {
  with_server(() => {
    team = new_team()
    expect team.upload("b1", "r1 linux m1", ["pay {"P".repeat(5_001)}"]).status() == 400
    expect team.ann.get("/tests/pay/runs").int_at("runs.size") == 0
  })
}
