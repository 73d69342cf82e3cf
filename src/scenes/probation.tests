import tasks
import server/scenarios { kill, start }
import ./helpers {
  approve, ask, new_team, probation_in, progress_in, refusal_in, reinstate, report_fix, with_server,
}

test "a fix has to be a built revision that's newer than the test's failures" with scenarios {
  with_server(() => {
    team = new_team()
    team.add_build("r0 linux m1", ["pay P"])
    team.add_request("pay")
    expect refusal_in(report_fix(team.ann, "pay", "r1")) == "409 not_quarantined"
    expect approve(team.ann, "pay").status() == 200
    for old_revision in ["r0", "r1"] {
      expect refusal_in(report_fix(team.ann, "pay", old_revision)) == "409 not_fixed"
    }

    expect refusal_in(report_fix(team.ann, "pay", "r2")) == "409 unknown_revision"

    team.add_build("r2 linux m1", ["pay PPP"])
    expect report_fix(team.bo, "pay", "r2").status() == 403

    // This is the one place that spells out the JSON.
    expect report_fix(team.ann, "pay", "r2").json_at("probation")
      == `{"fix":"r2","setups":[{"setup":"linux","passes":0,"needed":15}]}`
    expect refusal_in(report_fix(team.lead, "pay", "r2")) == "409 already_reported"
  })
}

test "a rarer failure takes a longer probation" with scenarios {
  (history, needed) = each(("PF", 10), ("FPPPPPF", 18), ("PPPPPPPPPF", 50))
  with_server(() => {
    team = new_team()
    team.add_probation("pay", history)
    team.add_build("r2 linux m1", ["pay {"P".repeat(needed - 1)}"])
    expect team.status_of("pay") == "on_probation"
    team.add_build("r3 linux m2", ["pay P"])
    expect team.ann.get("/tests?status=recommended").text_at("tests.0.name") == "pay"
    expect team.quarantine() == `["pay"]`
  })
}

test "a failure anywhere ends probation, even a complete one, and the next starts at 0"
    with scenarios {
  setup = each("linux", "mac")
  with_server(() => {
    team = new_team()
    team.add_probation("pay")
    team.add_build("r2 linux m1", ["pay {"P".repeat(10)}"])
    team.add_build("r3 {setup} m1", ["pay F{"P".repeat(10)}"])
    expect team.status_of("pay") == "quarantined"
    team.add_build("r1 linux m1", ["pay F"])
    expect refusal_in(report_fix(team.ann, "pay", "r2")) == "409 not_fixed"

    team.add_build("r4 linux m1", ["pay P"])
    expect progress_in(report_fix(team.ann, "pay", "r4"))[0].passes == 0
  })
}

test "old revisions, other tests and passes on another setup don't count" with scenarios {
  with_server(() => {
    team = new_team()
    team.add_probation("pay")
    team.add_build("r2 linux m1", ["pay PPP"])
    team.add_build("r1 linux m1", ["pay PFP"])
    team.add_build("r2 linux m1", ["payroll PFP"])
    team.add_build("r2 mac m1", ["pay {"P".repeat(10)}"])
    expect team.probation_of("pay") == "on_probation: linux 3/10"
  })
}

test "each setup where the test was flaky needs its own run of passes" with scenarios {
  with_server(() => {
    team = new_team()
    team.add_build("r1 mac m1", ["pay PPF"])
    team.add_probation("pay")
    team.add_build("r2 linux m1", ["pay {"P".repeat(30)}"])
    team.add_build("r2 mac m1", ["pay {"P".repeat(14)}"])
    expect team.status_of("pay") == "on_probation"
    team.add_build("r2 mac m1", ["pay P"])
    expect team.status_of("pay") == "recommended"
  })
}

test "a failure ends probation whichever of several builds arrives first" with scenarios {
  with_server(() => {
    team = new_team()
    team.add_probation("pay")
    results = ["pay PPPPPPPPPP", "pay F", "pay PPPPPPPPPP"]
    _ = simulate(only: [], () => {
      tasks.map_index(3, i => team.add_build("r2 linux m1", [results[i]]))
    })

    expect team.status_of("pay") == "quarantined"
  })
}

test "a test returns when it's recommended and its owner or a lead says so" with scenarios {
  by_lead = each(false, true)
  with_server(() => {
    team = new_team()
    person = if by_lead { team.lead } else { team.ann }
    team.add_probation("pay")
    team.add_build("r2 linux m1", ["pay {"P".repeat(9)}"])
    expect refusal_in(reinstate(person, "pay")) == "409 probation_incomplete"
    team.add_build("r2 linux m1", ["pay P"])
    expect reinstate(team.bo, "pay").status() == 403
    expect reinstate(person, "pay").text_at("status") == "active"
    expect team.quarantine() == `[]`
  })
}

test "a failure after the recommendation keeps the test out" with scenarios {
  with_server(() => {
    team = new_team()
    team.add_probation("pay")
    team.add_build("r2 linux m1", ["pay {"P".repeat(10)}F"])
    expect refusal_in(reinstate(team.ann, "pay")) == "409 not_on_probation"
  })
}

test "a second quarantine needs evidence from after the fix, and new approvals" with scenarios {
  with_server(() => {
    team = new_team()
    team.add_probation("pay")
    team.add_build("r2 linux m1", ["pay {"P".repeat(10)}"])
    expect reinstate(team.ann, "pay").status() == 200
    team.register("pay")
    team.add_build("r1 linux m1", ["pay PF"])
    expect refusal_in(ask(team.bo, "pay")) == "409 no_evidence"
    team.add_build("r2 linux m1", ["pay F"])
    expect ask(team.bo, "pay").json_at("request.waiting_for") == `["owner"]`
  })
}

test "a test that failed its probation on another setup has to pass there" with scenarios {
  with_server(() => {
    team = new_team()
    team.add_request("pay", outcomes: "FP")
    expect approve(team.ann, "pay").status() == 200
    team.add_build("r2 linux m1", ["pay P"])
    expect report_fix(team.ann, "pay", "r2").status() == 200
    team.add_build("r2 mac m2", ["pay FF"])
    expect team.status_of("pay") == "quarantined"

    team.add_build("r3 linux m1", ["pay P"])
    expect report_fix(team.ann, "pay", "r3").status() == 200
    team.add_build("r3 linux m1", ["pay {"P".repeat(10)}"])
    expect team.probation_of("pay") == "on_probation: linux 10/10, mac 0/10"
    expect refusal_in(reinstate(team.ann, "pay")) == "409 probation_incomplete"

    kill()
    start([])
    team.add_build("r3 mac m1", ["pay {"P".repeat(9)}"])
    expect team.status_of("pay") == "on_probation"
    team.add_build("r3 mac m1", ["pay P"])
    expect team.status_of("pay") == "recommended"
  })
}

test "a failure before the fix adds its setup, unless the test was flaky there" with scenarios {
  (history, needed) = each(("FPPP", 20), ("FPF", 8))
  with_server(() => {
    team = new_team()
    team.add_request("pay", outcomes: history)
    expect approve(team.ann, "pay").status() == 200
    team.add_build("r2 linux m1", ["pay F"])
    team.add_build("r2 win m3", ["pay F"])
    team.add_build("r2 bsd m4", ["pay P"])
    team.add_build("r3 linux m1", ["pay P"])
    expect probation_in(report_fix(team.ann, "pay", "r3"))
      == "on_probation: linux 0/{needed}, win 0/10"
  })
}

test "an old revision's failure on another setup takes back a recommendation" with scenarios {
  with_server(() => {
    team = new_team()
    team.add_request("pay", outcomes: "FP")
    expect approve(team.ann, "pay").status() == 200
    team.add_build("r2 linux m1", ["pay P"])
    expect report_fix(team.ann, "pay", "r2").status() == 200
    team.add_build("r2 mac m2", ["pay PPPP"])
    team.add_build("r2 linux m1", ["pay {"P".repeat(10)}"])
    expect team.status_of("pay") == "recommended"

    team.add_build("r1 mac m2", ["pay F"])
    expect team.ann.get("/tests?status=recommended").int_at("tests.size") == 0
    expect team.probation_of("pay") == "on_probation: linux 10/10, mac 4/10"
    expect team.ann.get("/tests?status=on_probation").json_at("tests.0")
      == team.ann.get("/tests/pay").body

    team.add_build("r2 mac m2", ["pay {"P".repeat(6)}"])
    expect team.status_of("pay") == "recommended"
    expect team.history_of("pay").count(line => line.starts_with("recommended ")) == 2
  })
}

test "only a failure during this quarantine adds a setup" with scenarios {
  with_server(() => {
    team = new_team()
    team.add_probation("pay")
    team.add_build("r1 mac m1", ["pay F"])
    for setup in ["linux", "mac"] { team.add_build("r2 {setup} m1", ["pay {"P".repeat(10)}"]) }
    expect reinstate(team.ann, "pay").status() == 200

    // It fails on one setup while it's active, and on another while its request is open.
    team.add_build("r1 win m1", ["pay F"])
    team.add_build("r2 linux m1", ["pay F"])
    expect ask(team.bo, "pay").status() == 201
    team.add_build("r1 bsd m1", ["pay F"])
    expect approve(team.ann, "pay").status() == 200
    team.add_build("r3 linux m1", [])
    expect probation_in(report_fix(team.ann, "pay", "r3")) == "on_probation: linux 0/55"
  })
}

test "a test that fails one build in twenty, on all three tries, needs 100 passes" with scenarios {
  with_server(() => {
    team = new_team()
    team.register("pay")
    team.add_build("r1 linux m1", ["pay FFF"])
    for _ in 0..19 { team.add_build("r1 linux m1", ["pay P"]) }
    expect team.ann.get("/tests/pay/diagnosis").json_at("rates")
      == `[{"setup":"linux","failures":1,"runs":20}]`

    expect ask(team.ann, "pay").status() == 201 and approve(team.ann, "pay").status() == 200
    team.add_build("r2 linux m1", ["pay P"])
    expect probation_in(report_fix(team.ann, "pay", "r2")) == "on_probation: linux 0/100"
    team.add_build("r2 linux m1", ["pay {"P".repeat(99)}"])
    expect team.status_of("pay") == "on_probation"
    team.add_build("r2 linux m1", ["pay P"])
    expect team.status_of("pay") == "recommended"
  })
}

test "a build's failures in a row count once in a rate, but each counts against a machine"
    with scenarios {
  is_interleaved = each(false, true)
  with_server(() => {
    team = new_team()
    team.register("pay")
    for outcomes in ["FFPFP", "F", "FFP"] {
      tries = outcomes.char_list().map(outcome => "pay {outcome}")
      team.add_build(
        "r1 linux m1",
        if is_interleaved { tries.flat_map(one => [one, "zip P"]) } else { tries },
      )
    }

    rates = `[{"setup":"linux","failures":4,"runs":7}]`
    expect team.ann.get("/tests/pay/diagnosis").json_at("rates") == rates
    team.add_build("r1 mac m2", ["pay PPP"])
    team.add_build("r1 mac m9", ["pay FFF"])
    expect team.ann.get("/tests/pay/diagnosis").json_at("rates") == rates

    expect ask(team.ann, "pay").status() == 201 and approve(team.ann, "pay").status() == 200
    team.add_build("r2 linux m1", ["pay P"])
    expect probation_in(report_fix(team.ann, "pay", "r2")) == "on_probation: linux 0/9"
    expect team.ann.get("/tests/pay/runs").int_at("runs.size") == 16
  })
}

test "reporting an older fix starts again from 0, and newer passes count too" with scenarios {
  with_server(() => {
    team = new_team()
    team.add_request("pay", outcomes: "FP")
    expect approve(team.ann, "pay").status() == 200
    for revision in ["r2", "r3"] { team.add_build("{revision} linux m1", ["pay P"]) }
    expect report_fix(team.ann, "pay", "r3").status() == 200
    team.add_build("r3 linux m1", ["pay {"P".repeat(10)}"])
    expect team.status_of("pay") == "recommended"

    refixed = report_fix(team.ann, "pay", "r2")
    expect refixed.status() == 200 and probation_in(refixed) == "on_probation: linux 0/10"
    team.add_build("r2 linux m1", ["pay PP"])
    team.add_build("r3 linux m1", ["pay P"])
    expect team.probation_of("pay") == "on_probation: linux 3/10"
  })
}

test "a test that has only just turned flaky gets a long probation" with scenarios {
  set_time_limit(120s)
  with_server(() => {
    team = new_team()
    team.register("pay")
    team.add_build("r1 linux m1", ["pay {"P".repeat(3_000)}"])
    team.add_build("r2 linux m1", ["pay FPFP"])
    expect ask(team.ann, "pay").status() == 201 and approve(team.ann, "pay").status() == 200
    team.add_build("r3 linux m1", ["pay P"])
    expect probation_in(report_fix(team.ann, "pay", "r3")) == "on_probation: linux 0/7510"
  })
}
