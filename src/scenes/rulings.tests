// What the farm is told about a build as it uploads it.
import server/scenarios
import ./helpers { approve, ask, new_team, reinstate, report_fix, ruling_in, with_server }

test "a test fails a build of either kind by its last attempt, and counts once" with scenarios {
  place = each("r2 linux m1", "c1 on r1 linux m1")
  with_server(() => {
    team = new_team()
    team.register("pay")
    expect ruling_in(team.upload("b1", "r1 linux m1", ["pay P"])) == ("pass", 0, 0)
    expect team.upload("./ci/7", place, ["pay FF"]).body
      == `{"recorded":2,"ruling":"fail","blocking":1,"excused":0}`
    expect ruling_in(team.upload("b2", place, ["pay FP"])) == ("pass", 0, 0)
    expect ruling_in(team.upload("b3", place, [])) == ("pass", 0, 0)

    mixed = team.upload("b4", place, ["pay P", "zip F", "add F", "pay F", "zip P"])
    expect ruling_in(mixed) == ("fail", 2, 0)
  })
}

test "a failure is excused from the last approval until the test is reinstated" with scenarios {
  place = each("r1 linux m1", "c1 on r1 linux m1")
  with_server(() => {
    team = new_team()
    team.register("pay")
    team.add_build("r1 linux m1", ["pay FP"])
    expect ask(team.ann, "pay").status() == 201
    expect ruling_in(team.upload("requested", place, ["pay F"])) == ("fail", 1, 0)

    expect approve(team.ann, "pay").status() == 200
    expect ruling_in(team.upload("quarantined", place, ["pay F"])) == ("pass", 0, 1)
    expect ruling_in(team.upload("mixed", place, ["pay F", "zip F"])) == ("fail", 1, 1)

    team.add_build("r2 linux m1", [])
    expect report_fix(team.ann, "pay", "r2").status() == 200
    expect ruling_in(team.upload("on_probation", place, ["pay F"])) == ("pass", 0, 1)

    team.add_build("r2 linux m1", ["pay {"P".repeat(10)}"])
    expect ruling_in(team.upload("recommended", place, ["pay F"])) == ("pass", 0, 1)

    expect reinstate(team.ann, "pay").status() == 200
    expect ruling_in(team.upload("active", place, ["pay F"])) == ("fail", 1, 0)
  })
}

test "the failure that ends a probation is excused" with scenarios {
  with_server(() => {
    team = new_team()
    team.add_probation("pay")
    expect ruling_in(team.upload("b1", "r2 linux m1", ["pay F"])) == ("pass", 0, 1)
    expect team.status_of("pay") == "quarantined"
  })
}
