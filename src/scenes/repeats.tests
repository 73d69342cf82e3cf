// What the farm is told when it uses a build's name again.
import tasks
import server/scenarios { kill, start }
import ./helpers { build, new_team, Team, with_server }

fn answer_to(team: Team, body: Str) -> Text {
  reply = team.farm.post("/builds", body)
  if reply.status() == 201 { "201" } else { "{reply.status()} {reply.text_at("error")}" }
}

test "only the same build is already uploaded, before a restart and after" with scenarios {
  with_server(() => {
    team = new_team()
    first = build("job", "pay", "r1", "FP")
    expect answer_to(team, first) == "201"
    for _ in 0..2 {
      for (outcomes, machine) in [("P", "m1"), ("PF", "m1"), ("FP", "m2")] {
        refused = team.farm.post("/builds", build("job", "pay", "r1", outcomes, machine: machine))
        expect refused.status() == 409 and refused.text_at("error") == "name_in_use"
        expect refused.text_at("message").contains("under a new name")
      }

      expect answer_to(team, first) == "409 already_uploaded"
      expect team.ann.get("/tests/pay/runs").int_at("runs.size") == 2
      kill()
      start([])
    }
  })
}

test "a build is the same however its JSON is spaced, ordered and escaped" with scenarios {
  with_server(() => {
    team = new_team()
    expect answer_to(team, build("job", "pay", "r1", "P")) == "201"
    respelled = `{ "results": [ { "outcome": "passed", "test": "p\u0061y" } ], `
      + `"machine": "m1", "setup": "linux", "revision": "r1", "name": "job" }`
    expect answer_to(team, respelled) == "409 already_uploaded"
  })
}

test "of two builds that are sent under one name at once, the loser is told so" with scenarios {
  with_server(() => {
    team = new_team()
    answers = simulate(only: [], () => {
      tasks.map_index(2, i => answer_to(team, build("job", "pay", "r1", "P".repeat(i + 1))))
    })

    expect answers.sorted() == ["201", "409 name_in_use"]
    expect team.ann.get("/tests/pay/runs").int_at("runs.size")
      == if answers[0] == "201" { 1 } else { 2 }
  })
}
