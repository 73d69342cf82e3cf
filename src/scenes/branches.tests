// Builds of unmerged changes are kept, and count for nothing else.
import tasks
import server/scenarios
import ./helpers { approve, ask, failures_in, new_team, refusal_in, report_fix, with_server }

test "a branch's runs are listed apart, and are no evidence" with scenarios {
  with_server(() => {
    team = new_team()
    team.register("pay")
    team.add_build("r1 linux m1", ["pay P"])
    team.add_build("r2 linux m1", ["pay FF"])
    team.add_build(each("c1 on r1 linux m1", "r2 on r2 linux m1"), ["pay FP"])
    expect team.ann.get("/tests/pay/diagnosis").text_at("verdict") == "broken"
    expect refusal_in(ask(team.ann, "pay")) == "409 broken"

    listed = team.ann.get("/tests/pay/runs")
    expect listed.int_at("runs.size") == 3 and not listed.body.contains("base")
  })
}

test "branch runs are listed newest first, in pages, each with its base" with scenarios {
  with_server(() => {
    team = new_team()
    team.add_build("r1 linux m1", ["pay P"])
    team.add_build("c1 on r1 mac m2", ["pay FP", "payroll F"])
    first = team.ann.get("/tests/pay/runs?branches=true&limit=1")
    rest = team.ann.get("/tests/pay/runs?branches=true&from={first.text_at("next")}")
    for (page, outcome) in [(first, "passed"), (rest, "failed")] {
      expect page.int_at("runs.size") == 1 and page.text_at("runs.0.outcome") == outcome
      expect page.text_at("runs.0.revision") == "c1" and page.text_at("runs.0.base") == "r1"
      expect page.text_at("runs.0.setup") == "mac" and page.text_at("runs.0.machine") == "m2"
    }
  })
}

test "a branch does nothing to a probation, and is no fix until it's shared" with scenarios {
  with_server(() => {
    team = new_team()
    team.add_request("pay", outcomes: "FP")
    expect approve(team.ann, "pay").status() == 200
    team.add_build("r2 linux m1", ["pay P"])
    expect report_fix(team.ann, "pay", "r2").status() == 200

    team.add_build("c1 on r2 linux m1", ["pay PPPPPPPPPP"])
    team.add_build("c2 on r2 mac m2", ["pay FF"])
    expect team.probation_of("pay") == "on_probation: linux 0/10"
    expect refusal_in(report_fix(team.ann, "pay", "c1")) == "409 unknown_revision"

    team.add_build("c1 linux m1", ["pay P"])
    expect team.probation_of("pay") == "on_probation: linux 1/10"
    expect report_fix(team.ann, "pay", "c1").status() == 200
  })
}

test "a branch's revision takes its place in the order when it's first shared" with scenarios {
  with_server(() => {
    team = new_team()
    team.add_build("r1 linux m1", ["pay P"])
    team.add_build("c1 on r1 linux m1", ["pay P"])
    team.add_build("r2 linux m1", ["pay P"])
    team.add_build("c1 linux m1", ["pay FF"])
    expect team.ann.get("/tests/pay/diagnosis").text_at("verdict") == "broken"
  })
}

test "a base has to be a shared revision, but a used name is answered first" with scenarios {
  with_server(() => {
    team = new_team()
    team.add_build("r1 linux m1", ["pay P"])
    expect refusal_in(team.upload("job", "c1 on r9 linux m1", ["pay F"])) == "409 unknown_base"
    expect team.upload("job", "c1 on r1 linux m1", ["pay F"]).status() == 201
    expect refusal_in(team.upload("job", "c1 on r1 linux m1", ["pay F"])) == "409 already_uploaded"
    expect refusal_in(team.upload("job", "c1 on r9 linux m1", ["pay F"])) == "409 name_in_use"
    expect refusal_in(team.upload("job", "c1 linux m1", ["pay F"])) == "409 name_in_use"
    expect refusal_in(team.upload("new", "c2 on c1 linux m1", ["pay F"])) == "409 unknown_base"
    expect team.ann.get("/tests/pay/runs?branches=true").int_at("runs.size") == 1
  })
}

test "a null base is no base, and a blank one is refused" with scenarios {
  with_server(() => {
    team = new_team()
    body = `{"name":"job","revision":"r1","base":null,"setup":"linux","machine":"m1","results":[]}`
    expect team.farm.post("/builds", body.replace("null", `""`)).status() == 400
    expect team.farm.post("/builds", body).status() == 201
    expect refusal_in(team.upload("job", "r1 linux m1", [])) == "409 already_uploaded"
  })
}

test "branch runs take no place among the latest 10,000" with scenarios {
  set_time_limit(120s)
  with_server(() => {
    team = new_team()
    team.add_build("r1 linux m1", ["pay FP"])
    for _ in 0..2 {
      team.add_build("c1 on r1 linux m1", ["pay {"P".repeat(5_000)}"])
    }

    diagnosis = team.ann.get("/tests/pay/diagnosis")
    expect diagnosis.text_at("verdict") == "flaky"
    expect diagnosis.json_at("rates") == `[{"setup":"linux","failures":1,"runs":2}]`
  })
}

test "a branch that races the first build of its base is stored whole or not at all"
    with scenarios {
  with_server(() => {
    team = new_team()
    places = ["r1 linux m1", "c1 on r1 linux m1"]
    replies =
      simulate(only: [], () => tasks.map_index(2, i => team.upload("b{i}", places[i], ["pay P"])))
    kept = team.ann.get("/tests/pay/runs?branches=true").int_at("runs.size")
    expect replies[0].status() == 201
    expect if replies[1].status() == 201 {
      kept == 1
    } else {
      kept == 0 and refusal_in(replies[1]) == "409 unknown_base"
    }
  })
}

test "whatever fails, a branch build is kept with its ruling, and counted once" with scenarios {
  with_server(() => {
    team = new_team()
    team.add_build("r1 linux m1", ["pay P"])
    first = simulate(() => team.upload("job", "c1 on r1 linux m1", ["pay PFF"]))

    kept = team.ann.get("/tests/pay/runs?branches=true").int_at("runs.size")
    expect kept == 3 or (kept == 0 and first.end is not :status(201))
    expect team.ann.get("/builds/job").status() == if kept == 0 { 404 } else { 200 }
    expect team.upload("job", "c1 on r1 linux m1", ["pay PFF"]).status()
      == if kept == 0 { 201 } else { 409 }
    expect team.ann.get("/tests/pay/runs?branches=true").int_at("runs.size") == 3
    expect failures_in(team.ann.get("/builds/job")) == ["pay blocks this_change"]
  })
}
