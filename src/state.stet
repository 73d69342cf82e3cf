// The stored data, and the rules that every change to it has to follow.
import server/saved_state { Tx }
import server/store
import ./events { Action, Event }
import ./names { Features }
import ./runs { Run }
import ./stages { Approvals, Stage }

pub type Role = developer | quality_lead | release_manager

// The account role of whoever hands out the roles above. It gives no say on the board itself.
pub const admin_role = 1

// Someone whose role is taken away keeps their row, so that what they did still has a name on it.
pub data Person { name: Text, role: Role? }

pub data Test {
  owner_id: Text,
  features: Features,
  stage: Stage = :active,
  last_fix: Size = 0,  // the number of the revision whose fix last got it reinstated
}

pub data TestIndexes {
  status: store.Index<Text>,
  silenced: store.Index<Text>,  // the tests that don't block builds, by name
  checks: store.Index<Text>,    // the tests that do, by each of their features
}

pub TestIndexes is store.Indexes<Text, Test> {
  fn add_keys(edit self, name: Text, test: Test) {
    @status.add(test.stage.status().name)
    if test.stage.blocks_builds() {
      for feature in test.features { @checks.add(feature) }
    } else {
      @silenced.add(name)
    }
  }
}

pub type State {
  pub people: store.Table<Text, Person> = store.Table(),  // by account id
  pub tests: store.Table<Text, Test, store.InMemory, TestIndexes> = store.Table(),  // by name
  pub revisions: store.Table<Text, Size> = store.Table(),  // the number of each, by name
  pub builds: store.Table<Text, Moment, store.OnDisk> = store.Table(),  // when each was uploaded
  pub runs: store.Table<(Text, Int), Run, store.OnDisk> = store.Table(),  // by test and serial
  pub history: store.Table<(Text, Int), Event, store.OnDisk> = store.Table(),  // likewise
  // For each test, the number of the newest revision at which it has failed.
  pub newest_failures: store.Table<Text, Size> = store.Table(),
  pub frozen_release: Text? = none,
  last_serial: Int = 0,
}

pub State is store.Tables

pub const database = saved_state.Database<State>.new()

pub fn State.role_of(self, person_id: Str) -> Role? { (try @people.get(person_id)).role }

pub fn State.is_frozen(self) -> Bool { @frozen_release is not none }

// Returns how many of a feature's tests block builds.
pub fn State.check_count(self, feature: Str) -> Int { @tests.count_by(it => it.checks, feature) }

// Returns whether the test has failed at the revision with this number, or at a newer one.
pub fn State.has_failed_since(self, name: Str, revision_number: Size) -> Bool {
  @newest_failures.get(name) is some(newest) and newest >= revision_number
}

// Serial numbers keep a test's rows in the order that they were added.
pub fn State.take_serial(edit self) -> Int {
  @last_serial += 1
  @last_serial
}

pub fn State.add_event(edit self, name: Str, take event: Event) {
  serial = @take_serial()
  @history.insert((name, serial), event)
}

// Adds something that the change's caller did to a test's history.
pub fn State.note(edit self, tx: Tx, name: Str, action: Action, detail: Text? = none) {
  @add_event(name, Event { at: tx.now, action, person_id: tx.user_id, detail })
}

// Evidence has to be recent, and this also bounds the work of one diagnosis.
const evidence_period = 24h * 30
const max_evidence_runs = 10_000

// Returns the runs that count as evidence about a test, oldest first. Flakiness that has since been
// fixed is no reason for another quarantine.
pub fn State.recent_runs(self, name: Str, now: Moment) -> List<Run> {
  latest = @runs.all().under(name).reversed().limit(max_evidence_runs).values()
  last_fix = @tests.get(name)?.last_fix else 0
  latest
    .filter(run => run.revision.number >= last_fix and now - run.uploaded_at <= evidence_period)
    .reversed()
}

pub State is saved_state.Stored {
  keeps_members = true

  // This runs after every change, whichever route made it. If a rule is broken, nothing is saved.
  fn rules(before: State, after: State, edit tx: Tx) {
    // A new table won't compile until it's listed here.
    State {
      people,
      tests,
      revisions,
      builds,
      runs,
      history,
      newest_failures,
      frozen_release,
      last_serial: _,
    } = after

    roles_by_admin = people.all_changes(before.people, (_, _, _) => tx.role >= admin_role)
    tx.guard_rule("only an admin gives out roles", roles_by_admin)

    catalog_by_lead = tests.all_changes(before.tests, (_, was, now) => {
      before.role_of(tx.user_id) == :quality_lead
        or (was?.owner_id == now?.owner_id and was?.features == now?.features)
    })

    tx.guard_rule("only a quality lead edits the catalog", catalog_by_lead)

    // The library gives a key this kind of id, and the farm's are the only keys.
    is_farm = tx.user_id.starts_with("key:")
    runs_by_farm = runs.all_changes(before.runs, (_, _, _) => is_farm)
    tx.guard_rule("only the build farm supplies results", runs_by_farm)

    results_are_final = runs.all_old_rows(before.runs, _ => false)
      and builds.all_old_rows(before.builds, _ => false)
      and revisions.all_old_rows(before.revisions, _ => false)
    tx.guard_rule("results are never changed or removed", results_are_final)

    history_is_final = history.all_old_rows(before.history, _ => false)
    tx.guard_rule("history is never rewritten", history_is_final)

    own_approvals = tests.all_changes(before.tests, (_, was, now) => {
      adds_only_approvals_by(tx.user_id, approvals_of(was), approvals_of(now))
    })

    tx.guard_rule("nobody approves in another's name", own_approvals)

    owner_agreed = tests.all_changes(before.tests, (_, was, now) => {
      test = newly_silenced(was, now) else return true
      approvals_of(now).owner_id == test.owner_id and before.role_of(test.owner_id) is not none
    })

    tx.guard_rule("quarantine needs the owner's approval", owner_agreed)

    lead_agreed = tests.all_changes(before.tests, (_, was, now) => {
      test = newly_silenced(was, now) else return true
      test.features.all(
        feature => after.check_count(feature) > 0 or is_waived(before, test, feature)
      )
    })

    tx.guard_rule("taking a feature's last check needs a quality lead", lead_agreed)

    is_manager = before.role_of(tx.user_id) == :release_manager
    manager_agreed = tests.all_changes(before.tests, (_, was, now) => {
      newly_silenced(was, now) is none or not before.is_frozen() or is_manager
    })

    tx.guard_rule("in a freeze, only a release manager starts a quarantine", manager_agreed)

    freeze_by_manager = frozen_release == before.frozen_release or is_manager
    tx.guard_rule("only a release manager starts or ends a freeze", freeze_by_manager)

    failures_noted = runs.all_changes(before.runs, ((name, _), _, now) => {
      run = now else return true
      run.outcome is :passed or after.has_failed_since(name, run.revision.number)
    })
      and newest_failures.all_changes(before.newest_failures, (name, was, _) => {
        after.has_failed_since(name, was else return true)
      })

    tx.guard_rule("a failure is never forgotten", failures_noted)

    probations_clean = tests.all_changes(before.tests, (name, _, _) => is_clean(after, name))
      and newest_failures.all_changes(before.newest_failures, (name, _, _) => is_clean(after, name))
    tx.guard_rule("a test on probation hasn't failed since its fix", probations_clean)

    passes_by_farm = tests.all_changes(before.tests, (_, was, now) => {
      probation = now?.stage.probation() else return true
      is_farm or probation.passes.is_empty() or was?.stage.probation() == probation
    })

    tx.guard_rule("only the build farm advances a probation", passes_by_farm)

    return_earned = tests.all_changes(before.tests, (_, was, now) => {
      stage = was?.stage else return true
      stays_out = now?.stage.blocks_builds() == false
      stage.blocks_builds() or stays_out or stage.status() is :recommended
    })

    tx.guard_rule("a test only returns after a complete probation", return_earned)
  }
}

// Returns the test if this edit stops it from blocking builds.
fn newly_silenced(was: Test?, now: Test?) -> Test? {
  test = try now
  was_blocking = was?.stage.blocks_builds() else true
  if was_blocking and not test.stage.blocks_builds() { test } else { none }
}

fn approvals_of(test: Test?) -> Approvals { test?.stage.case()?.approvals else Approvals {} }

fn adds_only_approvals_by(person_id: Str, was: Approvals, now: Approvals) -> Bool {
  (now.owner_id is none or now.owner_id == was.owner_id or now.owner_id == person_id)
    and (now.waiver is none or now.waiver == was.waiver or now.waiver?.lead_id == person_id)
    and (now.manager_id is none or now.manager_id == was.manager_id or now.manager_id == person_id)
}

fn is_waived(state: State, test: Test, feature: Str) -> Bool {
  waiver = approvals_of(test).waiver else return false
  waiver.features.has(feature)
    and state.role_of(waiver.lead_id) == :quality_lead
    and waiver.lead_id != test.owner_id
}

fn is_clean(state: State, name: Str) -> Bool {
  probation = state.tests.get(name)?.stage.probation() else return true
  not state.has_failed_since(name, probation.fix.number)
}
