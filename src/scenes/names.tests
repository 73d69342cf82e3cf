import json
import server/scenarios { anonymous, as_user }
import ../names { Label, TestName }
import ./helpers { approve, failures_in, give_role, new_team, with_server }

test "a test whose name can't be in a path is named in the query" with scenarios {
  name = each(
    "./spec/pay_spec.rb[1:2]",
    "test_path[a/../b]",
    "adds\tup\nthe cart",
    "x".pad_end(1_000, '\n'),
  )
  with_server(() => {
    team = new_team()
    team.add_build("r1 linux m1", ["{name} PF"])
    diagnosis = team.ann.get("/tests/-/diagnosis?name={name.percent_encode()}")
    expect diagnosis.text_at("verdict") == "flaky"
  })
}

test "the query only stands in for a dash, which can be a name too" with scenarios {
  with_server(() => {
    team = new_team()
    for name in ["-", "pay"] { team.register(name) }
    expect team.ann.get("/tests/-").text_at("name") == "-"
    expect team.ann.get("/tests/pay?name=-").text_at("name") == "pay"
    expect team.ann.get("/tests/-?name=").status() == 404
  })
}

const awkward: List<Text> = [".", "..", "/", "-", "\\", "\n", "\0", "%2F", "?", "#", "&", "+", " "]
type Piece = Int where 0 <= it < awkward.size

test "any test that the farm can upload can go through quarantine and back" (
  pieces: List<Piece>,
  ending: Text,
) with scenarios {
  name = TestName.of(pieces.map(piece => awkward[piece]).join("") + ending) else return
  query = "?name={name.percent_encode()}"
  with_server(() => {
    team = new_team()
    team.add_build("r1 linux m1", ["{name} PF"])
    expect team.lead.put("/tests/-{query}", `{"owner":"ann","features":[]}`).text_at("name") == name
    expect team.bo.get("/tests/-/runs{query}").int_at("runs.size") == 2
    expect team.bo.get("/tests/-/diagnosis{query}").text_at("verdict") == "flaky"
    expect team.bo.post("/tests/-/request{query}", `{"reason":"Flaky."}`).status() == 201
    expect team.bo.post("/tests/-/reject{query}", "").text_at("status") == "active"
    expect team.bo.post("/tests/-/request{query}", `{"reason":"Still."}`).status() == 201
    expect team.ann.post("/tests/-/approve{query}", "").status() == 200
    expect json.decode<List<Text>>(team.quarantine()) == [name]

    team.add_build("r1 mac m1", ["{name} F"])
    retired = `{"setup":"mac","reason":"Retired."}`
    expect team.lead.post("/tests/-/drop-setup{query}", retired).status() == 200

    team.add_build("r2 linux m1", [])
    expect team.ann.post("/tests/-/fix{query}", `{"revision":"r2"}`).status() == 200
    team.add_build("r2 linux m1", ["{name} {"P".repeat(10)}"])
    expect team.bo.get("/tests/-{query}").text_at("status") == "recommended"
    expect team.ann.post("/tests/-/reinstate{query}", "").text_at("status") == "active"
    expect team.bo.get("/tests/-/history{query}").int_at("events.size") == 10
  })
}

test "any build that the farm can upload has a report" (pieces: List<Piece>, ending: Text)
    with scenarios {
  name = Label.of(pieces.map(piece => awkward[piece]).join("") + ending) else return
  with_server(() => {
    team = new_team()
    expect team.upload(name, "r1 linux m1", ["a F", "Z F"]).status() == 201
    path = "/builds/-?name={name.percent_encode()}&limit=1"
    first = team.ann.get(path)
    expect first.text_at("name") == name and failures_in(first) == ["Z blocks needs_rerun"]
    expect failures_in(team.ann.get("{path}&from={first.text_at("next")}"))
      == ["a blocks needs_rerun"]
  })
}

const of_people: List<Text> = ["dana", "@", "@example.com", ".", "+", "-", "/", "%", "?", " ", "É"]
type PersonPiece = Int where 0 <= it < of_people.size

// Longer names are nearly all refused.
type PersonPieces = List<PersonPiece> where it.size <= 4

test "anyone who is allowed to join can be given a role, and can then own a test" (
  pieces: PersonPieces,
  ending: Char?,
) with scenarios {
  name = pieces.map(piece => of_people[piece]).join("") + (ending.map(last => "{last}") else "")
  with_server(() => {
    team = new_team()
    login = json.object().put("name", name).put("password", "a long password").finish()
    joined = anonymous().post("/join", login)
    if joined.status() == 400 { return }

    person = as_user("newcomer").with_login(joined)
    expect give_role(team.admin, name.percent_encode(), "developer").status() == 200
    team.add_request("pay")
    team.register("pay", owner: name)
    expect approve(person, "pay").text_at("status") == "quarantined"
  })
}
