// Starts the server on data from the release before branch builds and rulings.
import sha256
import server/rules
import server/saved_state { Tx }
import server/saved_state_disk
import server/scenarios { run_command, start }
import server/store
import ../main
import ../runs { Outcome, Revision, Run }
import ./helpers { build_json, failures_in, new_team, refusal_in }

data OldUpload { at: Moment, fingerprint: [u8; 32]? }

OldUpload is store.Row {
  version = 2
  fn upgrade(take at: Moment) -> OldUpload { OldUpload { at, fingerprint: none } }
}

// The parts of that release's State that an upload wrote to.
type OldState {
  revisions: store.Table<Text, Size> = store.Table(),
  builds: store.Table<Text, OldUpload, store.OnDisk> = store.Table(),
  runs: store.Table<(Text, Int), Run, store.OnDisk> = store.Table(),
  newest_failures: store.Table<Text, Size> = store.Table(),
  last_serial: Int = 0,
}

OldState is store.Tables

OldState is saved_state.Stored {
  keeps_members = true
  fn rules(_before: OldState, _after: OldState, edit _tx: Tx) {}
}

const old_database = saved_state.Database<OldState>.new()

fn save_old_build() {
  with saved_state.Store = saved_state_disk.open(old_database) {
    old_database.change(rules.no_caller(), (state, tx) => {
      fingerprint = sha256.sha256(build_json("old", "r1 linux m1", ["pay FP"]))
      state.builds.insert("old", OldUpload { at: tx.now, fingerprint })
      state.revisions.insert("r1", 0)
      state.newest_failures.insert("pay", 0)
      for outcome in [Outcome.failed, :passed] {
        state.last_serial += 1
        state.runs.insert(("pay", state.last_serial), Run {
          build: "old",
          revision: Revision { name: "r1", number: 0 },
          setup: "linux",
          machine: "m1",
          outcome,
          uploaded_at: tx.now,
        })
      }
    })
  }
}

fn either_release() -> u8 {
  if Env.args().is_empty() { return main.main() }
  save_old_build() catch _ { return 1 }
  0
}

test "an older build is still already uploaded, has no ruling, and can be a base" with scenarios {
  settings = ["ADMIN_NAME=root", "ADMIN_PASSWORD=root password"]
  scenarios.run(either_release, autostart: false, settings: settings, () => {
    expect run_command("old").exit_code == 0
    start([])
    team = new_team()
    expect refusal_in(team.upload("old", "r1 linux m1", ["pay FP"])) == "409 already_uploaded"
    expect refusal_in(team.upload("old", "r1 on r1 linux m1", ["pay FP"])) == "409 name_in_use"
    expect refusal_in(team.ann.get("/builds/old")) == "409 no_ruling"
    expect team.upload("new", "c1 on r1 linux m1", ["pay F"]).status() == 201
    expect failures_in(team.ann.get("/builds/new")) == ["pay blocks flaky"]
  })
}
