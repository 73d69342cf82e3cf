// These tests break each rule in rules.stet and rules/ on purpose. The routes never do, so
// nothing else would notice if a rule were weakened or removed.

import ./diagnosis { Rate }
import ./probation { Probation }
import ./runs { Outcome }
import ./stages { Waiver }

fn staffed() -> State {
  var state = State {}
  state.people.put("ann", Person { name: "ann", role: :developer })
  state.people.put("bo", Person { name: "bo", role: :developer })
  state.people.put("lead", Person { name: "lead", role: :quality_lead })
  state.people.put("manager", Person { name: "manager", role: :release_manager })
  state
}

// Returns the name of the rule that `user_id` would break by this edit.
fn broken_rule(before: State, user_id: Str, make_edit: fn(edit State)) -> Text? {
  var after = copy before, tx = saved_state.fake_tx(user_id, Moment.epoch())
  make_edit(edit after)
  saved_state.run_rules(before, after, edit tx)
  "{(try tx.broken_rule).text()}"
}

test "nobody promotes themselves" {
  promoted = Person { name: "ann", role: :release_manager }
  expect broken_rule(staffed(), "ann", state => state.people.put("ann", promoted))
    == "only an admin gives out roles"
}

test "only a quality lead edits the catalog" {
  mine = Test { owner_id: "ann", features: [] }
  expect broken_rule(staffed(), "lead", state => state.tests.put("pay", mine)) is none
  expect broken_rule(staffed(), "ann", state => state.tests.put("pay", mine))
    == "only a quality lead edits the catalog"
}

test "nobody takes another's test for themselves" {
  (from, to) = (each("ann", "lead"), each("bo", "lead"))
  var before = staffed()
  before.tests.put("pay", Test { owner_id: from, features: [] })
  moved = Test { owner_id: to, features: ["cart"] }
  expect broken_rule(before, "lead", state => state.tests.put("new", moved)) is none
  broken = broken_rule(before, "lead", state => state.tests.put("pay", moved))
  if from == "ann" and to == "lead" {
    expect broken == "nobody takes another's test for themselves"
  } else {
    expect broken is none
  }
}

fn run(outcome: Outcome) -> Run {
  revision = Revision { name: "r1", number: 1 }
  Run { build: "b", revision, setup: "linux", machine: "m1", outcome, uploaded_at: Moment.epoch() }
}

const summary = Summary {
  revision: "r1",
  base: none,
  setup: "linux",
  machine: "m1",
  blocking: 0,
  excused: 0,
}

const upload = Upload { at: Moment.epoch(), fingerprint: [0; 32], summary }

// The staff, and a build of r1 in which "pay" passed and failed.
fn with_runs() -> State {
  var state = staffed()
  for number in 0..3 { state.revisions.put("r{number}", number) }
  state.builds.put("b", upload)
  for outcome in Outcome.all { state.runs.put(("pay", state.take_serial()), run(outcome)) }
  state
}

fn new_run(outcome: Outcome) -> Run { Run { ..run(outcome), build: "new" } }

// Stores a run and its build, and does nothing else that an upload should.
fn State.add_run(edit self, name: Str, added: Run) {
  if not @builds.has(added.build) { @builds.put(added.build, upload) }
  @runs.put((name, @take_serial()), added)
}

test "results come from the farm, and are final" {
  (before, pass) = (with_runs(), new_run(:passed))
  (not_farm, not_final) =
    ("only the build farm supplies results", "results are never changed or removed")
  expect broken_rule(before, "key:1", state => state.add_run("pay", pass)) is none
  expect broken_rule(before, "ann", state => state.runs.put(("pay", 3), pass)) == not_farm
  expect broken_rule(before, "ann", state => state.builds.put("new", upload)) == not_farm
  expect broken_rule(before, "ann", state => state.revisions.put("r3", 3)) == not_farm
  expect broken_rule(before, "key:1", state => state.runs.put(("pay", 2), run(:passed)))
    == not_final
  expect broken_rule(before, "key:1", state => state.runs.remove(("pay", 2))) == not_final
  expect broken_rule(before, "key:1", state => state.builds.remove("b")) == not_final
  expect broken_rule(before, "key:1", state => state.revisions.put("r1", 3)) == not_final
}

test "a run can't be added to an old build, to none, or beside another build's" {
  (before, pass) = (with_runs(), new_run(:passed))
  stray = "the runs that a change adds belong to one new build"
  expect broken_rule(before, "key:1", state => state.add_run("pay", run(:passed))) == stray
  expect broken_rule(before, "key:1", state => state.runs.put(("pay", state.take_serial()), pass))
    == stray
  expect broken_rule(before, "key:1", state => {
    for build in ["new", "newer"] { state.add_run("pay", Run { ..pass, build }) }
  }) == stray
}

const branch_run = BranchRun {
  build: "new",
  revision: "c1",
  base: "r1",
  setup: "linux",
  machine: "m1",
  outcome: :failed,
  uploaded_at: Moment.epoch(),
}

fn State.add_branch_build(edit self) {
  @builds.put("new", upload)
  @branch_runs.put(("pay", @take_serial()), branch_run)
}

test "a branch's results come from the farm with their build, and are final too" {
  expect broken_rule(with_runs(), "key:1", state => state.add_branch_build()) is none

  var before = with_runs()
  before.add_branch_build()
  expect broken_rule(before, "ann", state => state.branch_runs.put(("pay", 4), branch_run))
    == "only the build farm supplies results"
  expect broken_rule(before, "key:1", state => state.branch_runs.put(("pay", 4), branch_run))
    == "the runs that a change adds belong to one new build"
  expect broken_rule(before, "key:1", state => state.branch_runs.remove(("pay", 3)))
    == "results are never changed or removed"
}

test "a branch build can't touch a test, its runs, its failures or the order of revisions" {
  (table_number, has_runs) = (each(0..4), each(false, true))
  on_r1 = Summary { ..summary, base: Revision { name: "r1", number: 1 } }
  expect broken_rule(with_test(:active), "key:1", state => {
    if has_runs {
      state.add_branch_build()
    } else {
      state.builds.put("new", Upload { ..upload, summary: on_r1 })
    }

    match table_number {
      0 => state.set_stage(:requested(case(Approvals {})))
      1 => state.add_run("pay", new_run(:passed))
      2 => state.newest_failures.put("pay", 1)
      else => state.revisions.put("c1", 3)
    }
  }) == "a branch build changes nothing that a test is judged by"
}

test "a new build can't pass for one from before fingerprints" {
  unmarked = Upload { ..upload, fingerprint: none }
  expect broken_rule(with_runs(), "key:1", state => state.builds.put("new", unmarked))
    == "a new build has a fingerprint"
}

test "a ruling can't be left out, or changed afterwards" {
  ruled_once = "a build is ruled on at its upload, and never again"
  failure = Failure { test: "pay", blocks: true }
  var before = with_runs()
  before.failures.put(("b", 0), failure)
  expect broken_rule(before, "key:1", state => {
    state.builds.put("new", upload)
    state.failures.put(("new", 0), failure)
  }) is none

  unruled = Upload { ..upload, summary: none }
  expect broken_rule(before, "key:1", state => state.builds.put("new", unruled)) == ruled_once
  expect broken_rule(before, "key:1", state => state.failures.remove(("b", 0))) == ruled_once

  excused = Failure { ..failure, blocks: false }
  for place in 0..2 {
    expect broken_rule(before, "key:1", state => state.failures.put(("b", place), excused))
      == ruled_once
  }

  overruled = Upload { ..upload, summary: Summary { ..summary, blocking: 1 } }
  expect broken_rule(before, "key:1", state => state.builds.put("b", overruled))
    == "results are never changed or removed"
}

test "a run or a revision can't be made to look older or newer than it is" {
  (before, pass) = (with_runs(), new_run(:passed))
  misplaced = "runs and revisions are numbered as they arrive"
  for number in 2..=4 {
    broken = broken_rule(before, "key:1", state => state.revisions.put("r3", number))
    expect if number == 3 { broken is none } else { broken == misplaced }
  }

  expect broken_rule(before, "key:1", state => {
    for name in ["r3", "r4"] { state.revisions.put(name, 3) }
  }) == misplaced

  for odd in [
    Run { ..pass, uploaded_at: Moment.epoch() + 1h },
    Run { ..pass, revision: Revision { name: "r1", number: 2 } },
  ] {
    expect broken_rule(before, "key:1", state => state.add_run("pay", odd)) == misplaced
  }

  for serial in [0, 3] {
    expect broken_rule(before, "key:1", state => {
      state.builds.put("new", upload)
      state.runs.put(("pay", serial), pass)
    }) == misplaced
  }

  expect broken_rule(before, "ann", state => state.last_serial = 0) == misplaced
}

fn case(approvals: Approvals) -> Case {
  rates: List<Rate> = [Rate { setup: "linux", failures: 1, runs: 2 }]
  evidence = Evidence { pass: run(:passed), failure: run(:failed), rates }
  Case { requester_id: "bo", reason: "flaky", evidence, approvals }
}

// Ann's test is at this stage, and has the runs that `case` cites.
fn with_test(stage: Stage, features: Features = []) -> State {
  var state = with_runs()
  state.tests.put("pay", Test { owner_id: "ann", features, stage })
  state
}

fn State.set_stage(edit self, stage: Stage) {
  expect @tests.update("pay", test => { test.stage = stage })
}

// Returns the rule that `user_id` would break by moving a test of Ann's from one stage to another.
fn rule_against(user_id: Str, from: Stage, to: Stage, features: Features = []) -> Text? {
  broken_rule(with_test(from, features), user_id, state => state.set_stage(to))
}

const not_recorded = "evidence is made of the test's own recorded runs"

test "evidence can't be made up, in a request, at an approval or on the way into quarantine" {
  real = case(Approvals { owner_id: "ann" })
  Evidence { pass, failure, rates } = real.evidence
  evidence = each(
    Evidence { pass: Run { ..pass, machine: "m2" }, failure, rates },
    Evidence { pass, failure: Run { ..failure, build: "c" }, rates },
  )

  forged = Case { ..real, evidence }
  expect rule_against("ann", :active, :requested(real)) is none
  expect rule_against("ann", :active, :requested(forged)) == not_recorded
  expect rule_against("ann", :requested(real), :requested(forged)) == not_recorded
  expect rule_against("ann", :requested(real), :quarantined(forged)) == not_recorded
  expect rule_against("ann", :requested(forged), :quarantined(forged)) == not_recorded
}

test "another test's runs are no evidence" {
  name = each("pa", "payroll")
  var before = with_test(:active)
  before.tests.put(name, Test { owner_id: "ann", features: [] })
  borrowed = Test { owner_id: "ann", features: [], stage: :requested(case(Approvals {})) }
  expect broken_rule(before, "bo", state => state.tests.put(name, borrowed)) == not_recorded
}

test "quarantine needs an approval that the owner gave" {
  waiting: Stage = :requested(case(Approvals {}))
  (by_ann, by_bo) = (case(Approvals { owner_id: "ann" }), case(Approvals { owner_id: "bo" }))
  expect rule_against("ann", waiting, :quarantined(by_ann)) is none
  expect rule_against("bo", waiting, :quarantined(by_bo)) == "quarantine needs the owner's approval"
  expect rule_against("bo", waiting, :quarantined(by_ann)) == "nobody approves in another's name"
}

test "a feature's last check needs a waiver of that feature, which a lead gave" {
  user_id = each("lead", "bo")
  waiver = Waiver { lead_id: each("lead", "bo"), features: [each("checkout", "search")] }
  from: Stage = :requested(case(Approvals { owner_id: "ann" }))
  to: Stage = :quarantined(case(Approvals { owner_id: "ann", waiver }))
  broken = rule_against(user_id, from, to, ["checkout"])
  if waiver.lead_id != user_id {
    expect broken == "nobody approves in another's name"
  } else if user_id == "lead" and waiver.features == ["checkout"] {
    expect broken is none
  } else {
    expect broken == "taking a feature's last check needs a quality lead"
  }
}

test "only a test that lists a feature and blocks builds is another check of it" {
  agreed = case(Approvals { owner_id: "ann" })
  (feature, stage, counts) = each(
    ("checkout", Stage.active, true),
    ("checkout", Stage.requested(agreed), true),
    ("checkout", Stage.quarantined(agreed), false),
    ("checkout", on_probation(10), false),
    ("checkouts", Stage.active, false),
  )

  var before = with_test(:requested(agreed), ["checkout"])
  before.tests.put("cart", Test { owner_id: "bo", features: [feature], stage })
  broken = broken_rule(before, "ann", state => state.set_stage(:quarantined(agreed)))
  expect if counts {
    broken is none
  } else {
    broken == "taking a feature's last check needs a quality lead"
  }
}

test "a freeze, and quarantine during one, are the release manager's alone" {
  agreed = case(Approvals { owner_id: "ann" })
  silenced = Test { owner_id: "ann", features: [], stage: :quarantined(agreed) }
  var frozen = with_test(:requested(agreed))
  frozen.frozen_release = "2.0"

  expect broken_rule(frozen, "manager", state => state.tests.put("pay", silenced)) is none
  expect broken_rule(frozen, "ann", state => state.tests.put("pay", silenced))
    == "in a freeze, only a release manager starts a quarantine"
  expect broken_rule(frozen, "lead", state => state.frozen_release = none)
    == "only a release manager starts or ends a freeze"
}

test "someone who isn't needed can't add an approval, or act on the others'" {
  not_needed = "only the owner, or someone who's needed, approves a request"
  waiver = Waiver { lead_id: "lead", features: ["checkout"] }
  agreed = case(Approvals { owner_id: "ann", waiver })
  for user_id in ["ann", "bo", "lead", "manager"] {
    broken = rule_against(user_id, :requested(agreed), :quarantined(agreed), ["checkout"])
    expect if user_id == "ann" { broken is none } else { broken == not_needed }
  }

  by_owner: Stage = :requested(case(Approvals { owner_id: "ann" }))
  expect rule_against("lead", by_owner, :requested(agreed), ["checkout"]) is none
  expect rule_against("lead", by_owner, :requested(agreed)) == not_needed
}

fn on_probation(passes: Int) -> Stage {
  probation = Probation {
    fix: Revision { name: "r1", number: 1 },
    passes: Map.of_pairs([("linux", passes)]),
  }

  :on_probation(case(Approvals { owner_id: "ann" }), probation)
}

fn State.bring_back(edit self, last_fix: Size = 1) {
  @tests.put("pay", Test { owner_id: "ann", features: [], stage: :active, last_fix })
}

test "a test returns only on passes that the farm supplied" {
  too_soon = "a test only returns after a complete probation"
  expect broken_rule(with_test(on_probation(10)), "ann", state => state.bring_back()) is none
  expect broken_rule(with_test(on_probation(9)), "ann", state => state.bring_back()) == too_soon
  expect broken_rule(with_test(on_probation(10)), "key:1", state => {
    state.add_run("pay", new_run(:failed))
    state.newest_failures.put("pay", 1)
    state.bring_back()
  }) == too_soon

  expect rule_against("lead", :quarantined(case(Approvals {})), :active) == too_soon
  expect broken_rule(with_test(on_probation(9)), "key:1", state => {
    state.add_run("pay", new_run(:passed))
    state.set_stage(on_probation(10))
  }) is none

  expect rule_against("ann", on_probation(9), on_probation(10))
    == "only the build farm advances a probation"
}

const not_passed = "a probation counts only the passes that were recorded"

test "even the farm can't count a pass that it didn't record for that probation" {
  pass = new_run(:passed)
  expect rule_against("key:1", on_probation(9), on_probation(10)) == not_passed
  (name, added, count) = each(
    ("pay", pass, 11),
    ("payroll", pass, 10),
    ("pay", Run { ..pass, setup: "mac" }, 10),
    ("pay", Run { ..pass, revision: Revision { name: "r0", number: 0 } }, 10),
  )

  var before = with_test(on_probation(9))
  before.tests.put("payroll", Test { owner_id: "ann", features: [], stage: on_probation(0) })
  expect broken_rule(before, "key:1", state => {
    state.add_run(name, added)
    state.set_stage(on_probation(count))
  }) == not_passed
}

test "a new probation doesn't inherit passes" {
  :on_probation(granted, probation) = on_probation(9) else panic("it's on probation")
  refixed = Probation { ..probation, fix: Revision { name: "r2", number: 2 } }
  expect rule_against("key:1", :quarantined(granted), on_probation(9)) == not_passed
  expect rule_against("key:1", on_probation(9), :on_probation(granted, refixed)) == not_passed
}

test "a probation can't be shortened by changing its rates" {
  :on_probation(granted, probation) = on_probation(0) else panic("it's on probation")
  rates: List<Rate> = [
    each(
      Rate { setup: "linux", failures: 2, runs: 3 },
      Rate { setup: "mac", failures: 1, runs: 2 },
    ),
  ]
  eased = Case { ..granted, evidence: Evidence { ..granted.evidence, rates } }
  from = each(Stage.quarantined(granted), Stage.on_probation(granted, probation))
  expect rule_against("key:1", from, :on_probation(granted, probation)) is none
  for to in [Stage.quarantined(eased), :on_probation(eased, probation)] {
    expect rule_against("key:1", from, to)
      == "a quarantine keeps the rates and approvals that it started with"
  }
}

test "a setup where a test fails in quarantine can't be overlooked, or forgotten at a fix" {
  overlooked = "a test has to pass wherever it failed in quarantine"
  granted = case(Approvals { owner_id: "ann" })
  with_mac = Case { ..granted, added_setups: ["mac"] }
  setup = each("linux", "mac", "win")
  broken = broken_rule(with_test(:quarantined(granted)), "key:1", state => {
    state.add_run("pay", Run { ..new_run(:failed), setup })
    state.newest_failures.put("pay", 1)
    state.set_stage(:quarantined(with_mac))
  })

  expect if setup == "win" { broken == overlooked } else { broken is none }

  probation = Probation { fix: Revision { name: "r2", number: 2 } }
  expect rule_against("ann", :quarantined(with_mac), :on_probation(with_mac, probation)) is none
  expect rule_against("ann", :quarantined(with_mac), :on_probation(granted, probation))
    == overlooked
}

// It was flaky on linux, and has failed in quarantine on mac.
fn quarantined_without(dropped: List<Text>) -> Stage {
  granted = case(Approvals { owner_id: "ann" })
  :quarantined(Case { ..granted, added_setups: ["mac"], dropped_setups: Set.of(dropped) })
}

test "only a quality lead drops a setup, and never the last" {
  (whole, less) = (quarantined_without([]), quarantined_without([each("linux", "mac")]))
  expect rule_against("lead", whole, less) is none
  for user_id in ["ann", "manager", "key:1"] {
    expect rule_against(user_id, whole, less) == "only a quality lead drops a setup"
  }

  too_many = "a setup is only dropped in quarantine, and never the last"
  for from in [whole, less] {
    expect rule_against("lead", from, quarantined_without(["linux", "mac"])) == too_many
  }

  early = Case { ..case(Approvals {}), dropped_setups: Set.of(["mac"]) }
  expect rule_against("lead", :active, :requested(early)) == too_many
}

test "a setup can't stay dropped once the test has failed there again" {
  (setup, stays_dropped) = (each("linux", "mac"), each(false, true))
  broken = broken_rule(with_test(quarantined_without([setup])), "key:1", state => {
    state.add_run("pay", Run { ..new_run(:failed), setup })
    state.newest_failures.put("pay", 1)
    if not stays_dropped { state.set_stage(quarantined_without([])) }
  })

  expect if stays_dropped {
    broken == "a test has to pass wherever it failed in quarantine"
  } else {
    broken is none
  }
}

test "a fix can't be made up" {
  granted = case(Approvals { owner_id: "ann" })
  fix = Revision { name: each("r2", "r3"), number: each(1, 2, 3) }
  broken = rule_against("ann", :quarantined(granted), :on_probation(granted, Probation { fix }))
  is_built = fix == Revision { name: "r2", number: 2 }
  expect if is_built {
    broken is none
  } else {
    broken == "a fix is a revision that the farm has built"
  }
}

test "only a return changes which runs are too old to be evidence" {
  from = each(Stage.active, on_probation(10))
  for last_fix in 0..3 {
    broken = broken_rule(with_test(from), "ann", state => state.bring_back(last_fix))
    is_right = last_fix == if from is :active { 0 } else { 1 }
    expect if is_right {
      broken is none
    } else {
      broken == "a test's last fix is the one that brought it back"
    }
  }
}

test "a failure can't be overlooked by a probation" {
  var before = with_test(on_probation(9))
  before.newest_failures.put("pay", 0)
  expect broken_rule(before, "key:1", state => state.add_run("pay", new_run(:failed)))
    == "a failure is never forgotten"
  expect broken_rule(before, "ann", state => state.newest_failures.remove("pay"))
    == "a failure is never forgotten"
  expect broken_rule(before, "key:1", state => state.newest_failures.put("pay", 1))
    == "a test on probation hasn't failed since its fix"
}

test "history is never rewritten" {
  var before = staffed()
  before.history.put(("pay", 1), Event { at: Moment.epoch(), action: :approved })
  expect broken_rule(before, "lead", state => state.history.remove(("pay", 1)))
    == "history is never rewritten"
}
