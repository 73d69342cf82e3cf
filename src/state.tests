// These tests break each rule in `State.rules` on purpose. The routes never do, so nothing else
// would notice if a rule were weakened or removed.

import ./runs { Outcome, Revision }

fn staffed() -> State {
  var state = State {}
  state.people.put("ann", Person { name: "ann", role: :developer })
  state.people.put("bo", Person { name: "bo", role: :developer })
  state.people.put("lead", Person { name: "lead", role: :quality_lead })
  state.people.put("manager", Person { name: "manager", role: :release_manager })
  state
}

// Returns the name of the rule that `user_id` would break by this edit.
fn broken_rule(before: State, user_id: Str, make_edit: fn(edit State)) -> Text? {
  var after = copy before, tx = saved_state.fake_tx(user_id, Moment.epoch())
  make_edit(edit after)
  saved_state.run_rules(before, after, edit tx)
  "{(try tx.broken_rule).text()}"
}

test "nobody promotes themselves" {
  promoted = Person { name: "ann", role: :release_manager }
  expect broken_rule(staffed(), "ann", state => state.people.put("ann", promoted))
    == "only an admin gives out roles"
}

test "only a quality lead edits the catalog" {
  mine = Test { owner_id: "ann", features: [] }
  expect broken_rule(staffed(), "lead", state => state.tests.put("pay", mine)) is none
  expect broken_rule(staffed(), "ann", state => state.tests.put("pay", mine))
    == "only a quality lead edits the catalog"
}

fn run(outcome: Outcome) -> Run {
  revision = Revision { name: "r1", number: 1 }
  Run { build: "b", revision, setup: "linux", machine: "m1", outcome, uploaded_at: Moment.epoch() }
}

test "results come from the farm, and are final" {
  var before = staffed()
  before.runs.put(("pay", 1), run(:failed))
  expect broken_rule(before, "key:1", state => state.runs.put(("pay", 2), run(:passed))) is none
  expect broken_rule(before, "ann", state => state.runs.put(("pay", 2), run(:passed)))
    == "only the build farm supplies results"
  expect broken_rule(before, "key:1", state => state.runs.put(("pay", 1), run(:passed)))
    == "results are never changed or removed"
}
