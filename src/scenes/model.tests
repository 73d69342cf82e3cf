// Compares the whole server with a plain model of NOTES.md, which uses none of the server's code.
// The rules on stored data would let a server refuse everything, but this says what has to succeed.
import json
import random
import server/scenarios { kill, start, TestClient }
import ./helpers {
  approve, ask, drop_setup, failures_in, new_team, Progress, progress_in, reinstate, reject,
  report_fix, ruling_in, Team, with_server,
}

// Ann owns both tests, and Bo is the other developer.
type Person = ann | bo | lead | manager
type Setup = linux | mac
type Phase = active | requested | quarantined | on_probation

// There's one machine, since diagnosis.tests has a model of the bad ones.
data Seen { revision: Int, setup: Setup, passed: Bool, repeats_failure: Bool = false }
data Drop { setup: Setup, seen_before: Size }

data Row {
  name: Text,
  features: List<Text>,
  phase: Phase = :active,
  seen: List<Seen> = [],
  requester: Person = :bo,
  owner_agreed: Bool = false,
  waived: List<Text> = [],
  needed: List<Int> = [],  // by setup, and 0 where it wasn't flaky
  seen_before_quarantine: Size = 0,
  drops: List<Drop> = [],
  fix: Int = 0,
  seen_before_fix: Size = 0,
  last_fix: Int = 0,
}

// Returns the passes that each setup would need, or none if the test isn't flaky.
fn Row.passes_needed(self) -> List<Int>? {
  runs = @seen.filter(run => run.revision >= @last_fix)
  passes = runs.filter(run => run.passed)
  if not runs.all(run => passes.any(it => it.setup == run.setup and it.revision >= run.revision)) {
    return none
  }

  needed = Setup.all.map(setup => {
    sample = runs.filter(run => {
      run.setup == setup and not run.repeats_failure and passes.has(Seen { ..run, passed: true })
    })

    failures = sample.count(run => not run.passed)
    if failures == 0 { 0 } else { (5 * sample.size).ceil_div(failures) }
  })

  if needed.any(count => count > 0) { needed } else { none }
}

fn Row.passes_on(self, setup: Setup) -> Int {
  @seen[@seen_before_fix..].count(run => run.setup == setup and run.revision >= @fix)
}

fn Row.has_failed_on(self, setup: Setup, since: Size) -> Bool {
  @seen[since..].any(run => run.setup == setup and not run.passed)
}

fn Row.is_dropped(self, setup: Setup) -> Bool {
  @drops.any(it => it.setup == setup and not @has_failed_on(setup, it.seen_before))
}

fn Row.needed_on(self, setup: Setup) -> Int {
  if @is_dropped(setup) { return 0 }
  if @needed[Int(setup)] > 0 { return @needed[Int(setup)] }
  if not @has_failed_on(setup, @seen_before_quarantine) { return 0 }
  if Setup.all.any(it => @needed[Int(it)] > 0 and not @is_dropped(it)) { return 10 }
  max(10, @needed.max() else panic("each setup has a count"))
}

fn Row.status(self) -> Text {
  is_done =
    @phase is :on_probation and Setup.all.all(setup => @passes_on(setup) >= @needed_on(setup))
  if is_done { "recommended" } else { @phase.name }
}

fn Row.blocks_builds(self) -> Bool { @phase is :active | :requested }

// A shared build has no base.
fn Row.cause(self, base: Int?, setup: Setup) -> Str {
  runs = @seen.filter(run => run.revision >= @last_fix)
  newest = base else {
    unfixed = runs.count(run => {
      not runs.any(it => it.passed and it.setup == run.setup and it.revision >= run.revision)
    })

    if runs.is_empty() { return "no_results" }
    if unfixed > 0 {
      return if unfixed == 1 { "needs_rerun" } else { "broken" }
    }

    return if @passes_needed() is none { "passing" } else { "flaky" }
  }

  if newest < @last_fix { return "needs_rebase" }
  earlier = runs
    .filter(run => run.setup == setup and run.revision <= newest)
    .sorted_by(run => (run.revision, run.passed))
  if earlier.last()?.passed == false { return "already_failing" }
  flakes = runs.filter(run => not run.passed and runs.has(Seen { ..run, passed: true }))
  if flakes.any(run => run.setup == setup) { return "flaky" }
  if earlier.is_empty() { "no_baseline" } else { "this_change" }
}

// Each of the methods below takes a step, and returns the status that the server should give it.
fn Row.ask(edit self, person: Person) -> Int {
  if @phase is not :active or @passes_needed() is none { return 409 }
  self = Row { ..self, phase: :requested, requester: person, owner_agreed: false, waived: [] }
  201
}

fn Row.approve(edit self, person: Person, other: Row, is_frozen: Bool) -> Int {
  if @phase is not :requested { return 409 }
  at_risk = @features.filter(feature => not (other.blocks_builds() and other.features.has(feature)))
  owner_agreed = @owner_agreed or person is :ann
  waived = if person is :lead { at_risk } else { @waived }
  is_agreed = owner_agreed and at_risk.all(feature => waived.has(feature))
  match person {
    :ann => {}
    :bo => return 403
    :lead => if at_risk.all(feature => @waived.has(feature)) { return 403 }
    :manager => if not is_frozen { return 403 } else if not is_agreed { return 409 }
  }

  needed = @passes_needed() else return 409
  self = Row { ..self, owner_agreed, waived, needed, seen_before_quarantine: @seen.size }
  if is_agreed and (person is :manager or not is_frozen) { @phase = :quarantined }
  200
}

fn Row.reject(edit self, person: Person) -> Int {
  if @phase is not :requested { return 409 }
  if person is :bo and @requester is not :bo { return 403 }
  @phase = :active
  200
}

fn Row.report_fix(edit self, person: Person, fix: Int) -> Int {
  if person is :bo | :manager { return 403 }
  if @blocks_builds() or (@phase is :on_probation and @fix == fix) { return 409 }
  if @seen.any(run => not run.passed and run.revision >= fix) { return 409 }
  self = Row { ..self, phase: :on_probation, fix, seen_before_fix: @seen.size }
  200
}

fn Row.drop_setup(edit self, person: Person, setup: Setup) -> Int {
  if person is not :lead { return 403 }
  if @blocks_builds() or @needed_on(setup) == 0 { return 409 }
  if Setup.all.count(it => @needed_on(it) > 0) == 1 { return 409 }
  @drops.push(Drop { setup, seen_before: @seen.size })
  200
}

fn Row.reinstate(edit self, person: Person) -> Int {
  if person is :bo | :manager { return 403 }
  if @status() != "recommended" { return 409 }
  self = Row { ..self, phase: :active, last_fix: @fix, drops: [] }
  200
}

fn Row.see(edit self, run: Seen) {
  @seen.push(run)
  if @phase is :on_probation and not run.passed and run.revision >= @fix { @phase = :quarantined }
}

type Step =
  | flake
  | pass
  | break_it
  | commit
  | ask
  | approve
  | reject
  | fix
  | drop_setup
  | reinstate
  | freeze
  | crash

// Steps that are chosen evenly would seldom take a test all the way round.
fn Row.likely_steps(self) -> List<Step> {
  match @phase {
    :active => [:flake, :ask]
    :requested => [:approve]
    :quarantined => [:flake, :commit, :commit, :fix, :fix, :fix, :drop_setup]
    :on_probation => [:pass, :pass, :reinstate, :drop_setup]
  }
}

// A build has the results of the test at `at`, and is named by its place in the board's list.
data Built { at: Size, base: Int?, setup: Setup, failed: Bool, excused: Bool }

fn Built.ruling(self) -> (Text, Int, Int) {
  if not @failed { ("pass", 0, 0) } else if @excused { ("pass", 0, 1) } else { ("fail", 1, 0) }
}

data Board { rows: List<Row>, builds: List<Built> = [], newest: Int = 0, is_frozen: Bool = false }

fn client_of(team: Team, person: Person) -> TestClient {
  match person {
    :ann => team.ann
    :bo => team.bo
    :lead => team.lead
    :manager => team.manager
  }
}

fn Board.upload(
  edit self,
  team: Team,
  at: Size,
  revision: Int,
  base: Int?,
  setup: Setup,
  outcomes: Str,
) {
  row = @rows[at]
  built = Built {
    at,
    base,
    setup,
    failed: outcomes.ends_with("F"),
    excused: not row.blocks_builds(),
  }

  on_base = base.map(number => "on r{number}") else ""
  receipt =
    team.upload("b{@builds.size}", "r{revision} {on_base} {setup} m1", ["{row.name} {outcomes}"])
  expect receipt.status() == 201 and ruling_in(receipt) == built.ruling()
  @builds.push(built)
}

// No row sees its results. Its revision may be a shared one already, or become one later.
fn Board.upload_branch(edit self, team: Team, edit rng: random.Rng) {
  (revision, base) = (rng.below(@newest + 3), rng.below(@newest + 1))
  outcomes = ["F", "PF", "FP", "PPPPPPPPPP"][rng.below(4)]
  @upload(team, rng.below(2), revision, base, Setup.all[rng.below(2)], outcomes)
}

fn Board.compare_report(self, team: Team, number: Size) {
  built = @builds[number]
  row = @rows[built.at]
  report = team.bo.get("/builds/b{number}")
  expect ruling_in(report) == built.ruling()

  effect = if built.excused { "excused" } else { "blocks" }
  expected: List<Text> = if built.failed {
    ["{row.name} {effect} {row.cause(built.base, built.setup)}"]
  } else {
    []
  }

  expect failures_in(report) == expected
}

fn Board.take_step(edit self, team: Team, edit rng: random.Rng) {
  at = rng.below(2)
  other = copy @rows[1 - at]
  edit row = @rows[at]
  steps = if rng.below(4) == 0 { Step.all.map(step => step) } else { row.likely_steps() }
  step = steps[rng.below(steps.size)]
  person = Person.all[rng.below(4)]
  client = client_of(team, person)
  revision = if rng.below(4) == 0 { rng.below(@newest + 1) } else { @newest }
  match step {
    :flake | :pass | :break_it => {
      setup = Setup.all[rng.below(2)]
      outcomes = if step is :flake {
        "F".repeat(1 + rng.below(2)) + "P"
      } else if step is :pass {
        "P".repeat(1 + rng.below(20))
      } else {
        "F"
      }

      for done, letter in outcomes.bytes {
        repeats_failure = outcomes[..done + 1].ends_with("FF")
        row.see(Seen { revision, setup, passed: letter == 'P', repeats_failure })
      }

      @upload(team, at, revision, none, setup, outcomes)
    }
    :commit => {
      @newest += 1
      team.add_build("r{@newest} linux m1", [])
    }
    :ask => expect ask(client, row.name).status() == row.ask(person)
    :approve => expect approve(client, row.name).status() == row.approve(person, other, @is_frozen)
    :reject => expect reject(client, row.name).status() == row.reject(person)
    :fix => expect report_fix(client, row.name, "r{revision}").status()
      == row.report_fix(person, revision)
    :drop_setup => {
      setup = Setup.all[rng.below(2)]
      for caller in [person, :lead] {
        expect drop_setup(client_of(team, caller), row.name, setup.name).status()
          == row.drop_setup(caller, setup)
      }
    }
    :reinstate => expect reinstate(client, row.name).status() == row.reinstate(person)
    :freeze => {
      if @is_frozen { team.thaw() } else { team.freeze() }
      @is_frozen = not @is_frozen
    }
    :crash => {
      kill()
      start([])
    }
  }
}

fn Row.compare_with(self, team: Team) {
  shown = team.bo.get("/tests/{@name}")
  expect shown.text_at("status") == @status()
  if @phase is :on_probation {
    progress = Setup.all.map(setup => Progress {
      setup: setup.name,
      passes: @passes_on(setup),
      needed: @needed_on(setup),
    })

    expect progress_in(shown).sorted_by(it => it.setup) == progress.filter(it => it.needed > 0)
  }

  // stet reports an expect that no run reached, so this shows that some test came round again.
  if @last_fix > 0 and not @blocks_builds() { expect shown.json_at("blocks_builds") == "false" }

  // And this shows that some dropped setup came back.
  if @drops.any(it => @needed_on(it.setup) > 0) { expect shown.json_at("blocks_builds") == "false" }

  // And this, that some added setup took on a dropped one's count.
  if @phase is :on_probation
      and Setup.all.any(it => @needed[Int(it)] == 0 and @needed_on(it) > 10) {
    expect shown.int_at("probation.setups.size") == 1
  }
}

test "the server agrees with a plain model of the board" (seed: u32) with scenarios {
  set_time_limit(120s)
  with_server(() => {
    team = new_team()
    var rng = random.new(seed)
    var board = Board {
      rows: [
        Row { name: "browse", features: ["cart"] },
        Row { name: "pay", features: ["cart", "checkout"] },
      ],
    }

    team.add_build("r0 linux m1", [])
    for row in board.rows { team.register(row.name, row.features) }
    for _ in 0..170 {
      board.take_step(team, edit rng)
      if rng.below(3) == 0 { board.upload_branch(team, edit rng) }
      if not board.builds.is_empty() { board.compare_report(team, rng.below(board.builds.size)) }
      for row in board.rows { row.compare_with(team) }
      silenced = board.rows.filter(row => not row.blocks_builds()).map(row => row.name)
      expect team.quarantine() == json.encode(silenced)
    }
  })
}
