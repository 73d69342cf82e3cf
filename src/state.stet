// The stored data. rules.stet has the rules that every change to it has to follow.
part recent_runs, rules
part rules/approvals, rules/catalog, rules/evidence, rules/probation, rules/results, rules/setups

import server/saved_state { Tx }
import server/store
import ./diagnosis { diagnose, Evidence }
import ./events { Action, Event }
import ./names { Features }
import ./rulings { Failure, Summary }
import ./runs { BranchRun, Revision, Run }
import ./stages { Approvals, Case, Stage }

pub type Role = developer | quality_lead | release_manager

// The account role of whoever hands out the roles above. It gives no say on the board itself.
pub const admin_role = 1

// Someone whose role is taken away keeps their row, so that what they did still has a name on it.
pub data Person { name: Text, role: Role? }

pub data Test {
  owner_id: Text,
  features: Features,
  stage: Stage = :active,
  last_fix: Size = 0,  // the number of the revision whose fix last got it reinstated
}

pub data TestIndexes {
  status: store.Index<Text>,
  silenced: store.Index<Text>,  // the tests that don't block builds, by name
  checks: store.Index<Text>,    // the tests that do, by each of their features
}

pub TestIndexes is store.Indexes<Text, Test> {
  fn add_keys(edit self, name: Text, test: Test) {
    claim every feature: Text {
      @checks.has(feature) == ((old @checks).has(feature) or is_check_of(test, feature))
    }

    claim every key: Text {
      @silenced.has(key)
        == ((old @silenced).has(key) or (key == name and not test.stage.blocks_builds()))
    }

    @status.add(test.stage.status().name)
    if test.stage.blocks_builds() {
      for feature in test.features { @checks.add(feature) }
    } else {
      @silenced.add(name)
    }
  }
}

spec fn is_check_of(test: Test, feature: Str) -> Bool {
  test.stage.blocks_builds() and test.features.any(listed => listed == feature)
}

// A hash of all that the farm sent for a build.
pub type Fingerprint = [u8; 32]

// Only a build that was saved at version 1, as just its time, has no fingerprint. Only one that was
// saved before there were rulings has no summary.
pub data Upload { at: Moment, fingerprint: Fingerprint?, summary: Summary? = none }

pub Upload is store.Row {
  version = 2
  fn upgrade(take at: Moment) -> Upload { Upload { at, fingerprint: none } }
}

pub type State {
  pub people: store.Table<Text, Person> = store.Table(),  // by account id
  pub tests: store.Table<Text, Test, store.InMemory, TestIndexes> = store.Table(),  // by name
  pub revisions: store.Table<Text, Size> = store.Table(),  // the number of each, by name
  pub builds: store.Table<Text, Upload, store.OnDisk> = store.Table(),  // by name
  pub runs: store.Table<(Text, Int), Run, store.OnDisk> = store.Table(),  // by test and serial
  pub branch_runs: store.Table<(Text, Int), BranchRun, store.OnDisk> = store.Table(),  // likewise
  pub history: store.Table<(Text, Int), Event, store.OnDisk> = store.Table(),  // likewise
  // Each build's failures, by its name and their place in its report.
  pub failures: store.Table<(Text, Int), Failure, store.OnDisk> = store.Table(),
  // For each test, the number of the newest revision at which it has failed.
  pub newest_failures: store.Table<Text, Size> = store.Table(),
  pub frozen_release: Text? = none,
  last_serial: Int = 0,
}

pub State is store.Tables

pub const database = saved_state.Database<State>.new()

pub fn State.role_of(self, person_id: Str) -> Role? {
  // The rules and the routes both call this, so only a claim would notice a mistake in it.
  claim if @people.get(person_id) is some(person) { result == person.role } else { result is none }

  (try @people.get(person_id)).role
}

pub fn State.is_frozen(self) -> Bool { @frozen_release is not none }

// Returns how many of a feature's tests block builds.
pub fn State.check_count(self, feature: Str) -> Int {
  // The rules and the routes both call this, so only this claim would notice a mistake in it or in
  // the index. It goes by the rows themselves.
  claim (result > 0) == any name: Text {
    @tests.row(name) is some(test) and is_check_of(test, feature)
  }

  @tests.count_by(it => it.checks, feature)
}

// Returns whether the test has failed at the revision with this number, or at a newer one.
pub fn State.has_failed_since(self, name: Str, revision_number: Size) -> Bool {
  @newest_failures.get(name) is some(newest) and newest >= revision_number
}

// Serial numbers keep a test's rows in the order that they were added.
pub fn State.take_serial(edit self) -> Int {
  @last_serial += 1
  @last_serial
}

pub fn State.add_event(edit self, name: Str, take event: Event) {
  serial = @take_serial()
  @history.insert((name, serial), event)
}

// Adds something that the change's caller did to a test's history.
pub fn State.note(edit self, tx: Tx, name: Str, action: Action, detail: Text? = none) {
  @add_event(name, Event { at: tx.now, action, person_id: tx.user_id, detail })
}
