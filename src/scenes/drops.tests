import tasks
import server/scenarios { kill, start }
import ./helpers {
  approve, ask, drop_setup, hire, new_team, probation_in, refusal_in, reinstate, report_fix,
  sign_up, Team, with_server,
}

// Ann's test "pay" is in quarantine, and needs 20 passes on linux and 15 on win. r2 can be its fix.
fn team_with_pay() -> Team {
  team = new_team()
  team.register("pay")
  team.add_build("r1 linux m1", ["pay FPPP"])
  team.add_build("r1 win m2", ["pay FPP"])
  expect ask(team.ann, "pay").status() == 201 and approve(team.ann, "pay").status() == 200
  team.add_build("r2 linux m1", ["pay P"])
  team
}

fn fix_and_pass_on_linux(team: Team) {
  expect report_fix(team.ann, "pay", "r2").status() == 200
  team.add_build("r2 linux m1", ["pay {"P".repeat(20)}"])
  expect team.probation_of("pay") == "on_probation: linux 20/20, win 0/15"
}

test "a drop can complete a probation, and a later quarantine has none dropped" with scenarios {
  with_server(() => {
    team = team_with_pay()
    fix_and_pass_on_linux(team)
    dropped = drop_setup(team.lead, "pay", "win")
    expect dropped.status() == 200 and probation_in(dropped) == "recommended: linux 20/20"
    expect team.ann.get("/tests?status=recommended").text_at("tests.0.name") == "pay"
    expect team.quarantine() == `["pay"]`
    expect team.history_of("pay").last_items(2)
      == ["setup_dropped by lead: win: Retired.", "recommended by the service: -"]
    expect reinstate(team.ann, "pay").text_at("status") == "active"

    expect refusal_in(drop_setup(team.lead, "pay", "win")) == "409 not_quarantined"
    for place in ["r3 linux m1", "r3 win m2"] { team.add_build(place, ["pay FP"]) }
    expect ask(team.ann, "pay").status() == 201
    expect refusal_in(drop_setup(team.lead, "pay", "win")) == "409 not_quarantined"
    expect approve(team.ann, "pay").status() == 200
    team.add_build("r4 linux m1", ["pay P"])
    expect probation_in(report_fix(team.ann, "pay", "r4")) == "on_probation: linux 0/115, win 0/10"
  })
}

test "a setup that's dropped before a fix stays dropped through later ones" with scenarios {
  with_server(() => {
    team = team_with_pay()
    before = team.bo.get("/tests/pay")
    dropped = drop_setup(team.lead, "pay", "win")
    expect dropped.text_at("status") == "quarantined" and dropped.body == before.body
    expect dropped.int_at("request.evidence.rates.size") == 2

    kill()
    start([])
    expect probation_in(report_fix(team.ann, "pay", "r2")) == "on_probation: linux 0/20"
    team.add_build("r2 linux m1", ["pay F"])
    team.add_build("r3 linux m1", ["pay P"])
    expect probation_in(report_fix(team.ann, "pay", "r3")) == "on_probation: linux 0/20"
  })
}

test "dropping a mistyped setup changes neither the other counts nor the verdict" with scenarios {
  with_server(() => {
    team = team_with_pay()
    team.add_build("r1 lnux m1", ["pay F"])
    expect report_fix(team.ann, "pay", "r2").status() == 200
    team.add_build("r2 linux m1", ["pay PPPPP"])
    expect team.probation_of("pay") == "on_probation: linux 5/20, win 0/15, lnux 0/10"
    diagnosis = team.bo.get("/tests/pay/diagnosis")
    expect diagnosis.text_at("verdict") == "needs_rerun"

    dropped = team.lead.post("/tests/-/drop-setup?name=pay", `{"setup":"lnux","reason":"A typo."}`)
    expect probation_in(dropped) == "on_probation: linux 5/20, win 0/15"
    expect team.history_of("pay").last() == "setup_dropped by lead: lnux: A typo."
    expect team.bo.get("/tests/pay/diagnosis").body == diagnosis.body
  })
}

test "only a shared failure brings a setup back, and its passes meanwhile count" with scenarios {
  with_server(() => {
    team = team_with_pay()
    fix_and_pass_on_linux(team)
    expect drop_setup(team.lead, "pay", "win").status() == 200
    team.add_build("c1 on r2 win m2", ["pay F"])
    team.add_build("r2 win m2", ["pay PP"])
    expect team.probation_of("pay") == "recommended: linux 20/20"

    expect team.upload("late", "r1 win m2", ["pay F"]).status() == 201
    expect team.probation_of("pay") == "on_probation: linux 20/20, win 2/15"
    expect drop_setup(team.lead, "pay", "win").text_at("status") == "recommended"
    expect refusal_in(team.upload("late", "r1 win m2", ["pay F"])) == "409 already_uploaded"
    expect team.status_of("pay") == "recommended"

    team.add_build("r2 win m2", ["pay F"])
    expect team.status_of("pay") == "quarantined"
    team.add_build("r3 linux m1", ["pay P"])
    expect probation_in(report_fix(team.ann, "pay", "r3")) == "on_probation: linux 0/20, win 0/15"
  })
}

test "each setup comes back by itself, in its old place" with scenarios {
  with_server(() => {
    team = team_with_pay()
    for setup in ["mac", "bsd"] { team.add_build("r1 {setup} m1", ["pay F"]) }
    for setup in ["linux", "mac"] { expect drop_setup(team.lead, "pay", setup).status() == 200 }
    expect probation_in(report_fix(team.ann, "pay", "r2")) == "on_probation: win 0/15, bsd 0/10"
    team.add_build("r1 mac m1", ["pay FP"])
    expect team.probation_of("pay") == "on_probation: win 0/15, mac 0/10, bsd 0/10"
    team.add_build("r1 linux m1", ["pay FF"])
    expect team.probation_of("pay") == "on_probation: linux 0/20, win 0/15, mac 0/10, bsd 0/10"
  })
}

test "a drop takes a lead, a reason and a setup that the test has to pass on" with scenarios {
  with_server(() => {
    team = team_with_pay()
    before = team.history_of("pay")
    for person in [team.ann, team.bo, team.manager, team.admin, sign_up("eve")] {
      expect drop_setup(person, "pay", "win").status() == 403
    }

    expect drop_setup(team.farm, "pay", "win").status() == 401  // as on every route for people
    for reason in ["", " ", "x".repeat(4_001)] {
      expect drop_setup(team.lead, "pay", "win", reason).status() == 400
    }

    for setup in [" ", "x".repeat(201)] {
      expect drop_setup(team.lead, "pay", setup).status() == 400
    }

    expect drop_setup(team.lead, "zip", "win").status() == 404
    expect refusal_in(drop_setup(team.lead, "pay", "mac")) == "409 unknown_setup"
    expect team.history_of("pay") == before

    expect drop_setup(team.lead, "pay", "win").status() == 200
    expect refusal_in(drop_setup(team.lead, "pay", "win")) == "409 unknown_setup"
  })
}

test "the last setup can't be dropped, so a test never returns without passes" with scenarios {
  (last, needed) = each(("linux", 20), ("win", 15), ("mac", 20))
  with_server(() => {
    team = team_with_pay()
    team.add_build("r1 mac m3", ["pay F"])
    for setup in ["linux", "win", "mac"].filter(it => it != last) {
      expect drop_setup(team.lead, "pay", setup).status() == 200
    }

    expect refusal_in(drop_setup(team.lead, "pay", last)) == "409 last_setup"
    expect probation_in(report_fix(team.ann, "pay", "r2")) == "on_probation: {last} 0/{needed}"
    expect refusal_in(drop_setup(team.lead, "pay", last)) == "409 last_setup"
    expect refusal_in(reinstate(team.lead, "pay")) == "409 probation_incomplete"

    team.add_build("r2 {last} m1", ["pay {"P".repeat(needed)}"])
    expect refusal_in(drop_setup(team.lead, "pay", last)) == "409 last_setup"
    expect reinstate(team.lead, "pay").status() == 200
  })
}

test "while its flaky setup is dropped, a test needs as many passes on another" with scenarios {
  with_server(() => {
    team = new_team()
    team.add_probation("pay", "F" + "P".repeat(99))
    team.add_build("r1 mac m3", ["pay F"])
    team.add_build("r2 mac m3", ["pay {"P".repeat(10)}"])
    expect team.probation_of("pay") == "on_probation: linux 0/500, mac 10/10"
    expect probation_in(drop_setup(team.lead, "pay", "linux")) == "on_probation: mac 10/500"

    kill()
    start([])
    expect team.probation_of("pay") == "on_probation: mac 10/500"
    expect refusal_in(reinstate(team.ann, "pay")) == "409 probation_incomplete"
    team.add_build("r2 mac m3", ["pay {"P".repeat(489)}"])
    expect team.probation_of("pay") == "on_probation: mac 499/500"
    team.add_build("r2 mac m3", ["pay P"])
    expect team.probation_of("pay") == "recommended: mac 500/500"

    team.add_build("r1 linux m1", ["pay F"])
    expect team.probation_of("pay") == "on_probation: linux 0/500, mac 500/10"
  })
}

test "once every flaky setup is dropped, each one left takes on the longest count" with scenarios {
  with_server(() => {
    team = team_with_pay()
    team.add_build("r1 mac m3", ["pay F"])
    expect report_fix(team.ann, "pay", "r2").status() == 200
    expect probation_in(drop_setup(team.lead, "pay", "linux")) == "on_probation: win 0/15, mac 0/10"
    expect probation_in(drop_setup(team.lead, "pay", "win")) == "on_probation: mac 0/20"
    team.add_build("r1 bsd m4", ["pay F"])
    expect team.probation_of("pay") == "on_probation: mac 0/20, bsd 0/20"
  })
}

test "a setup that's left needs 10 passes even if the dropped one needed fewer" with scenarios {
  with_server(() => {
    team = new_team()
    team.add_probation("pay", "FPF")
    team.add_build("r1 mac m3", ["pay F"])
    expect team.probation_of("pay") == "on_probation: linux 0/8, mac 0/10"
    expect probation_in(drop_setup(team.lead, "pay", "linux")) == "on_probation: mac 0/10"
  })
}

test "a drop can take back a recommendation, and the setup's return can restore it" with scenarios {
  with_server(() => {
    team = new_team()
    team.add_probation("pay", "FPPP")
    team.add_build("r1 mac m3", ["pay F"])
    team.add_build("r2 linux m1", ["pay {"P".repeat(20)}"])
    team.add_build("r2 mac m1", ["pay {"P".repeat(10)}"])
    expect team.status_of("pay") == "recommended"
    expect probation_in(drop_setup(team.lead, "pay", "linux")) == "on_probation: mac 10/20"
    expect team.ann.get("/tests?status=recommended").int_at("tests.size") == 0

    expect team.upload("late", "r1 linux m1", ["pay FFP"]).status() == 201
    expect team.probation_of("pay") == "recommended: linux 20/20, mac 10/10"
    expect team.ann.get("/tests?status=recommended").text_at("tests.0.name") == "pay"
    expect team.history_of("pay").last_items(2)
      == ["setup_dropped by lead: linux: Retired.", "recommended by the service: late"]

    // A failure at the fix brings it back too, but ends the probation.
    expect drop_setup(team.lead, "pay", "linux").text_at("status") == "on_probation"
    expect team.upload("again", "r2 linux m1", ["pay F"]).status() == 201
    expect team.history_of("pay").last_items(2)
      == ["setup_dropped by lead: linux: Retired.", "probation_failed by the service: again"]
  })
}

test "a drop doesn't recommend a test a second time" with scenarios {
  with_server(() => {
    team = team_with_pay()
    fix_and_pass_on_linux(team)
    team.add_build("r2 win m1", ["pay {"P".repeat(15)}"])
    expect probation_in(drop_setup(team.lead, "pay", "linux")) == "recommended: win 15/15"
    expect team.history_of("pay").last() == "setup_dropped by lead: linux: Retired."
  })
}

test "a lead can drop a setup of their own test, even in a freeze" with scenarios {
  with_server(() => {
    team = team_with_pay()
    lee = hire(team.admin, "lee", "quality_lead")
    team.register("pay", owner: "lee")
    team.freeze()
    expect drop_setup(lee, "pay", "win").status() == 200
    expect team.history_of("pay").last() == "setup_dropped by lee: win: Retired."
  })
}

test "two leads can't drop both setups at the same time" with scenarios {
  with_server(() => {
    team = team_with_pay()
    (leads, setups) = ([team.lead, hire(team.admin, "lee", "quality_lead")], ["linux", "win"])
    replies =
      simulate(only: [], () => tasks.map_index(2, i => drop_setup(leads[i], "pay", setups[i])))
    loser = if replies[0].status() == 200 { 1 } else { 0 }
    expect replies[1 - loser].status() == 200 and refusal_in(replies[loser]) == "409 last_setup"
    expect probation_in(report_fix(team.ann, "pay", "r2"))
      == ["on_probation: linux 0/20", "on_probation: win 0/15"][loser]
  })
}

test "a failure that races a drop keeps its setup just if it's stored second" with scenarios {
  with_server(() => {
    team = team_with_pay()
    expect report_fix(team.ann, "pay", "r2").status() == 200
    _ = simulate(only: [], () => {
      tasks.all(
        () => drop_setup(team.lead, "pay", "win"),
        () => team.upload("late", "r2 win m2", ["pay F"]),
      )
    })

    (dropped, failed) =
      ("setup_dropped by lead: win: Retired.", "probation_failed by the service: late")
    events = team.history_of("pay")
    expect events.has(dropped) and events.has(failed)
    team.add_build("r3 linux m1", [])
    expect probation_in(report_fix(team.ann, "pay", "r3"))
      == if events.last() == failed {
        "on_probation: linux 0/20, win 0/15"
      } else {
        "on_probation: linux 0/20"
      }
  })
}

test "a probation with added and dropped setups is as it was after a restart" with scenarios {
  with_server(() => {
    team = new_team()
    team.register("pay")
    expect team.upload("b1", "r1 linux m1", ["pay FPPP"]).status() == 201
    team.add_build("r1 win m2", ["pay FPP"])
    expect ask(team.ann, "pay").status() == 201 and approve(team.ann, "pay").status() == 200
    team.add_build("r1 mac m3", ["pay F"])
    team.add_build("r2 linux m1", ["pay P"])
    expect report_fix(team.ann, "pay", "r2").status() == 200
    team.add_build("r2 linux m1", ["pay PPPPP"])
    expect drop_setup(team.lead, "pay", "win").status() == 200

    paths = [
      "/tests/pay", "/tests/pay/history", "/tests/pay/runs", "/tests/pay/diagnosis", "/builds/b1",
    ]
    before = paths.map(path => team.ann.get(path).body)
    start([])
    expect paths.map(path => team.ann.get(path).body) == before
    expect team.probation_of("pay") == "on_probation: linux 5/20, mac 0/10"
    expect refusal_in(team.upload("b1", "r1 linux m1", ["pay FPPP"])) == "409 already_uploaded"
    team.add_build("r1 win m2", ["pay F"])
    expect team.probation_of("pay") == "on_probation: linux 5/20, win 0/15, mac 0/10"
  })
}
