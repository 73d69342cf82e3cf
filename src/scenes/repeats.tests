// What the farm is told when it uses a build's name again.
import json
import tasks
import server/scenarios { kill, start }
import ./helpers { new_team, refusal_in, with_server }

test "only the same build is already uploaded, before a restart and after" with scenarios {
  with_server(() => {
    team = new_team()
    expect team.upload("job", "r1 linux m1", ["pay FP"]).status() == 201
    for _ in 0..2 {
      for (outcomes, machine) in [("P", "m1"), ("PF", "m1"), ("FP", "m2")] {
        refused = team.upload("job", "r1 linux {machine}", ["pay {outcomes}"])
        expect refusal_in(refused) == "409 name_in_use"
        expect refused.text_at("message").contains("under a new name")
      }

      expect refusal_in(team.upload("job", "r1 linux m1", ["pay FP"])) == "409 already_uploaded"
      expect team.ann.get("/tests/pay/runs").int_at("runs.size") == 2
      kill()
      start([])
    }
  })
}

test "a build is the same however its JSON is spaced, ordered and escaped" with scenarios {
  with_server(() => {
    team = new_team()
    expect team.upload("job", "r1 linux m1", ["pay P"]).status() == 201
    respelled = `{ "results": [ { "outcome": "passed", "test": "p\u0061y" } ], `
      + `"machine": "m1", "setup": "linux", "revision": "r1", "name": "job" }`
    expect refusal_in(team.farm.post("/builds", respelled)) == "409 already_uploaded"
  })
}

test "of two builds that are sent under one name at once, the loser is told so" with scenarios {
  with_server(() => {
    team = new_team()
    replies = simulate(only: [], () => {
      tasks.map_index(2, i => team.upload("job", "r1 linux m1", ["pay {"P".repeat(i + 1)}"]))
    })

    winner = if replies[0].status() == 201 { 0 } else { 1 }
    expect replies[winner].status() == 201 and refusal_in(replies[1 - winner]) == "409 name_in_use"
    expect team.ann.get("/tests/pay/runs").int_at("runs.size") == winner + 1
  })
}

// These run together, so "x" and then "xx" mustn't be taken for "xx" and then "x".
type Word = x | xx
type Outcome = passed | failed

data Result { test: Word, outcome: Outcome }

data Sent is json.Json {
  name: Word,
  revision: Word,
  base: Word?,
  setup: Word,
  machine: Word,
  results: List<Result>,
}

fn Word.other(self) -> Word {
  if self is :x { :xx } else { :x }
}

// Builds that are drawn separately would seldom be close enough to be mistaken for each other.
fn Sent.near_misses(self) -> List<Sent> {
  var near: List<Sent> = [
    Sent { ..self, revision: @revision.other() },
    Sent { ..self, base: none },
    Sent { ..self, base: :x },
    Sent { ..self, base: :xx },
    Sent { ..self, setup: @setup.other() },
    Sent { ..self, machine: @machine.other() },
    Sent { ..self, revision: @setup, setup: @revision },
    Sent { ..self, setup: @machine, machine: @setup },
    Sent { ..self, results: @results.reversed() },
    Sent { ..self, results: @results.sorted_by(it => it.test.name) },
    Sent { ..self, name: @name.other() },
  ]

  for at, one in @results {
    stand_ins: List<List<Result>> = [
      [],
      [one, one],
      [Result { ..one, test: one.test.other() }],
      [Result { ..one, outcome: if one.outcome is :passed { :failed } else { :passed } }],
    ]

    for stand_in in stand_ins {
      near.push(Sent { ..self, results: @results[..at] + stand_in + @results[at + 1..] })
    }
  }

  near
}

data Stored {
  build: Word,
  revision: Word,
  base: Word?,
  setup: Word,
  machine: Word,
  outcome: Outcome,
}

data StoredList is json.Json { runs: List<Stored> }

fn Sent.runs_of(self, test: Word) -> List<Stored> {
  @results.filter(it => it.test == test).map(it => {
    Stored {
      build: @name,
      revision: @revision,
      base: @base,
      setup: @setup,
      machine: @machine,
      outcome: it.outcome,
    }
  })
}

test "the farm is told that a build is stored just when it is, exactly and once" (drawn: Sent)
    with scenarios {
  with_server(() => {
    team = new_team()
    for base in Word.all { team.add_build("{base.name} linux m1", []) }
    var accepted = List<Sent>()
    for sent in [drawn] + drawn.near_misses() + [drawn] {
      reply = team.farm.post("/builds", json.encode(sent))
      if accepted.has(sent) {
        expect refusal_in(reply) == "409 already_uploaded"
      } else if accepted.any(earlier => earlier.name == sent.name) {
        expect refusal_in(reply) == "409 name_in_use"
      } else {
        expect reply.status() == 201
        accepted.push(sent)
      }
    }

    for test in Word.all {
      for branches in [false, true] {
        reply = team.ann.get("/tests/{test}/runs?limit=1000&branches={branches}")
        of_kind = accepted.filter(sent => (sent.base is not none) == branches)
        expect json.decode<StoredList>(reply.body).runs.reversed()
          == of_kind.flat_map(sent => sent.runs_of(test))
      }
    }
  })
}
