import server/scenarios
import ./helpers { approve, ask, new_team, reinstate, reject, report_fix, with_server }

test "a test's history has each step, and who took it" with scenarios {
  with_server(() => {
    team = new_team()
    team.add_request("pay", ["cart", "checkout"])
    expect reject(team.lead, "pay").status() == 200 and ask(team.ann, "pay").status() == 201
    expect approve(team.bo, "pay").status() == 403
    for person in [team.ann, team.lead] { expect approve(person, "pay").status() == 200 }
    for (revision, outcomes) in [("r2", "PFF"), ("r3", "PPPPPPPPPPPP")] {
      team.add_build("{revision} linux m1", [])
      expect report_fix(team.ann, "pay", revision).status() == 200
      expect team.upload("nightly {revision}", "{revision} linux m1", ["pay {outcomes}"]).status()
        == 201
    }

    expect reinstate(team.lead, "pay").status() == 200
    expect team.history_of("pay").join("\n") == """
      cataloged by lead: owner: ann; features: cart, checkout
      requested by bo: It keeps failing my builds.
      rejected by lead: -
      requested by ann: It keeps failing my builds.
      approved by ann: -
      approved by lead: -
      quarantined by lead: -
      fix_reported by ann: r2
      probation_failed by the service: nightly r2
      fix_reported by ann: r3
      recommended by the service: nightly r3
      reinstated by lead: -
      """
  })
}
