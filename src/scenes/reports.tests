import json
import tasks
import server/scenarios { day, kill, move_clock, start }
import ./helpers {
  approve, ask, failures_in, new_team, refusal_in, reinstate, report_fix, ruling_in, sign_up,
  with_server,
}

test "a shared build's report has no base, and each test's verdict as it is now" with scenarios {
  with_server(() => {
    team = new_team()
    team.register("pay")
    team.add_build("r1 linux m1", ["pay P"])
    expect ruling_in(team.upload("./ci/7", "r2 linux m1", ["pay FF"])) == ("fail", 1, 0)
    expect ruling_in(team.upload("branch", "c1 on r1 linux m1", ["pay FP"])) == ("pass", 0, 0)
    expect team.ann.get("/builds/-?name=./ci/7").body
      == `{"name":"./ci/7","revision":"r2","setup":"linux","machine":"m1","ruling":"fail",`
        + `"blocking":1,"excused":0,"failures":[{"test":"pay","blocks":true,"cause":"broken"}]}`
    expect team.ann.get("/builds/branch").body
      == `{"name":"branch","revision":"c1","base":"r1","setup":"linux","machine":"m1",`
        + `"ruling":"pass","blocking":0,"excused":0,"failures":[]}`

    move_clock(day * 31)
    expect failures_in(team.farm.get("/builds/-?name=./ci/7")) == ["pay blocks no_results"]
  })
}

test "a branch's failure on a setup with no shared runs has no baseline" with scenarios {
  with_server(() => {
    team = new_team()
    team.add_probation("pay", "FP")
    expect ruling_in(team.upload("job", "c2 on r2 mac m2", ["pay FF"])) == ("pass", 0, 1)
    expect failures_in(team.ann.get("/builds/job")) == ["pay excused no_baseline"]
  })
}

test "a ruling stays as it was at the upload, through an approval and a restart" with scenarios {
  with_server(() => {
    team = new_team()
    team.register("pay")
    team.add_build("r1 linux m1", ["pay FP"])
    expect ruling_in(team.upload("one", "c1 on r1 linux m1", ["pay FF"])) == ("fail", 1, 0)
    expect ask(team.ann, "pay").status() == 201
    expect ruling_in(team.upload("two", "c1 on r1 linux m1", ["pay FF"])) == ("fail", 1, 0)
    expect approve(team.ann, "pay").status() == 200
    expect ruling_in(team.upload("three", "c1 on r1 linux m1", ["pay FF"])) == ("pass", 0, 1)

    kill()
    start([])
    for name in ["one", "two"] {
      blocked = team.ann.get("/builds/{name}")
      expect ruling_in(blocked) == ("fail", 1, 0) and failures_in(blocked) == ["pay blocks flaky"]
    }

    excused = team.ann.get("/builds/three")
    expect ruling_in(excused) == ("pass", 0, 1) and failures_in(excused) == ["pay excused flaky"]
  })
}

test "an upload that races an approval gets one ruling, in its reply and its report"
    with scenarios {
  with_server(() => {
    team = new_team()
    team.add_request("pay")
    replies = simulate(only: [], () => tasks.map_index(2, i => {
      if i == 0 {
        team.upload("job", "c1 on r1 linux m1", ["pay F"])
      } else {
        approve(team.ann, "pay")
      }
    }))

    report = team.ann.get("/builds/job")
    expect replies[1].status() == 200 and ruling_in(report) == ruling_in(replies[0])
    blocks = report.json_at("failures.0.blocks") == "true"
    expect ruling_in(report) == if blocks { ("fail", 1, 0) } else { ("pass", 0, 1) }
  })
}

test "each failure has its own cause, in pages of at most 100" with scenarios {
  with_server(() => {
    team = new_team()
    team.add_build("r1 linux m1", ["a P", "b FF", "c FP", "d FFF"])
    team.add_build("r1 linux m2", ["d P"])
    expect ruling_in(team.upload("empty", "r2 linux m1", [])) == ("pass", 0, 0)
    team.add_build("r3 linux m1", ["b P"])
    receipt = team.upload("job", "c1 on r2 linux m1", ["f F", "e FP", "d F", "c F", "b F", "a PF"])
    expect ruling_in(receipt) == ("fail", 5, 0)
    expect team.upload("job2", "c2 on r2 linux m1", ["g F"]).status() == 201

    expected: List<Text> = [
      "a blocks this_change",
      "b blocks already_failing",
      "c blocks flaky",
      "d blocks bad_machine",
      "f blocks no_baseline",
    ]
    expect failures_in(team.ann.get("/builds/job?limit=100")) == expected
    expect team.ann.get("/builds/job?limit=101").status() == 400

    var from = ""
    for part in expected.chunks(2) {
      page = team.ann.get("/builds/job?limit=2&from={from}")
      expect failures_in(page) == part and ruling_in(page) == ("fail", 5, 0)
      if part.size == 2 {
        from = page.text_at("next")
      } else {
        expect not page.body.contains("next")
      }
    }
  })
}

test "blocking failures come first, and a branch from before a fix needs a rebase" with scenarios {
  with_server(() => {
    team = new_team()
    team.add_request("pay", outcomes: "FP")
    expect approve(team.ann, "pay").status() == 200
    expect ruling_in(team.upload("c1", "c1 on r1 linux m1", ["pay F", "zip F"])) == ("fail", 1, 1)
    expect failures_in(team.ann.get("/builds/c1"))
      == ["zip blocks no_baseline", "pay excused flaky"]

    team.add_build("r2 linux m1", ["pay P"])
    expect report_fix(team.ann, "pay", "r2").status() == 200
    team.add_build("r2 linux m1", ["pay PPPPPPPPPP"])
    expect reinstate(team.ann, "pay").status() == 200
    expect ruling_in(team.upload("c2", "c2 on r1 linux m1", ["pay F"])) == ("fail", 1, 0)
    expect ruling_in(team.upload("c3", "c3 on r2 linux m1", ["pay F"])) == ("fail", 1, 0)
    expect failures_in(team.ann.get("/builds/c2")) == ["pay blocks needs_rebase"]
    expect failures_in(team.ann.get("/builds/c3")) == ["pay blocks this_change"]
    expect failures_in(team.ann.get("/builds/c1"))
      == ["zip blocks no_baseline", "pay excused needs_rebase"]
  })
}

test "a newer shared failure doesn't get a branch blamed for a flaky test" with scenarios {
  with_server(() => {
    team = new_team()
    for _ in 0..10 { team.add_build("r1 linux m1", ["pay FP"]) }
    expect team.upload("c1", "c1 on r1 linux m1", ["pay F"]).status() == 201
    expect failures_in(team.ann.get("/builds/c1")) == ["pay blocks flaky"]

    for (name, place, verdict) in [
      ("first", "r2 mac m2", "needs_rerun"),
      ("second", "r2 linux m1", "broken"),
    ] {
      expect team.upload(name, place, ["pay F"]).status() == 201
      expect team.ann.get("/tests/pay/diagnosis").text_at("verdict") == verdict
      expect failures_in(team.ann.get("/builds/{name}")) == ["pay blocks {verdict}"]
      expect failures_in(team.ann.get("/builds/c1")) == ["pay blocks flaky"]
    }

    expect team.upload("c2", "c2 on r2 linux m1", ["pay F"]).status() == 201
    expect failures_in(team.ann.get("/builds/c2")) == ["pay blocks already_failing"]
  })
}

test "flakiness elsewhere doesn't get a branch blamed for a bad machine" with scenarios {
  with_server(() => {
    team = new_team()
    team.add_build("r1 linux m1", ["pay PPP"])
    team.add_build("r1 linux m9", ["pay FFF"])
    team.add_build("r1 mac m2", ["pay FP"])
    expect team.ann.get("/tests/pay/diagnosis").json_at("rates")
      == `[{"setup":"mac","failures":1,"runs":2}]`
    for machine in ["m9", "m1"] {
      expect team.upload(machine, "c1 on r1 linux {machine}", ["pay F"]).status() == 201
    }

    expect failures_in(team.ann.get("/builds/m9")) == ["pay blocks bad_machine"]
    expect failures_in(team.ann.get("/builds/m1")) == ["pay blocks this_change"]

    team.add_build("r1 linux m1", ["pay FP"])
    expect failures_in(team.ann.get("/builds/m9")) == ["pay blocks bad_machine"]
    expect failures_in(team.ann.get("/builds/m1")) == ["pay blocks flaky"]
  })
}

test "the farm and anyone with a role can read the report of a stored build" with scenarios {
  with_server(() => {
    team = new_team()
    team.add_build("r1 linux m1", ["pay P"])
    expect refusal_in(team.upload("job", "c1 on r9 linux m1", ["pay F"])) == "409 unknown_base"
    for name in ["job", "-?name=", "-?name={"x".repeat(9_000)}"] {
      expect team.ann.get("/builds/{name}").status() == 404
    }

    expect team.upload("job", "c1 on r1 linux m1", ["pay F"]).status() == 201
    for reader in [team.farm, team.bo, team.lead, team.manager] {
      expect failures_in(reader.get("/builds/job")) == ["pay blocks this_change"]
    }

    stranger = sign_up("stranger")
    for name in ["job", "unknown"] {
      expect refusal_in(stranger.get("/builds/{name}")) == "403 no_role"
    }
  })
}

test "a branch is blamed for a bad machine until the shared build is rerun" with scenarios {
  with_server(() => {
    team = new_team()
    team.register("pay")
    team.add_build("r1 linux m1", ["pay P"])
    team.add_build("r2 linux m9", ["pay FFF"])
    expect team.upload("job", "c1 on r1 linux m9", ["pay F"]).status() == 201
    expect failures_in(team.ann.get("/builds/job")) == ["pay blocks this_change"]

    team.add_build("r2 linux m1", ["pay P"])
    report = team.ann.get("/builds/job")
    expect failures_in(report) == ["pay blocks bad_machine"] and ruling_in(report) == ("fail", 1, 0)
  })
}
