import server/scenarios
import ./helpers { new_team, sign_up, with_server }

test "only a quality lead keeps the catalog" with scenarios {
  with_server(() => {
    team = new_team()
    entry = `{"owner":"ann","features":["checkout"]}`
    for person in [team.ann, team.manager, team.admin] {
      expect person.put("/tests/pay", entry).status() == 403
    }

    expect team.bo.get("/tests/pay").status() == 404
    expect team.lead.put("/tests/pay", entry).status() == 200
    expect team.bo.get("/tests/pay").text_at("owner") == "ann"
    expect team.bo.get("/tests/pay").json_at("features") == `["checkout"]`
  })
}

test "someone without a role can't see the board or own a test" with scenarios {
  with_server(() => {
    (team, stranger) = (new_team(), sign_up("eve"))
    expect stranger.get("/tests").text_at("error") == "no_role"
    expect team.lead.put("/tests/pay", `{"owner":"eve","features":[]}`).text_at("error")
      == "unknown_owner"

    expect team.bo.get("/tests").status() == 200
    team.dismiss("bo")
    expect team.bo.get("/tests").status() == 403
  })
}

test "tests are listed in pages, and a name may have a slash" with scenarios {
  with_server(() => {
    team = new_team()
    for name in ["pay", "cart%2Ftotal"] { team.register(name) }
    first = team.ann.get("/tests?limit=1")
    expect first.text_at("tests.0.name") == "cart/total"
    expect team.ann.get("/tests?from={first.text_at("next")}").text_at("tests.0.name") == "pay"
  })
}
