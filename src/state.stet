// The stored data, and the rules that every change to it has to follow.
import server/saved_state { Tx }
import server/store
import ./names { Features }

pub type Role = developer | quality_lead | release_manager

// The account role of whoever hands out the roles above. It gives no say on the board itself.
pub const admin_role = 1

// Someone whose role is taken away keeps their row, so that what they did still has a name on it.
pub data Person { name: Text, role: Role? }

pub data Test { owner_id: Text, features: Features }

pub type State {
  pub people: store.Table<Text, Person> = store.Table(),  // by account id
  pub tests: store.Table<Text, Test> = store.Table(),     // by name
}

pub State is store.Tables

pub const database = saved_state.Database<State>.new()

pub fn State.role_of(self, person_id: Str) -> Role? { (try @people.get(person_id)).role }

pub State is saved_state.Stored {
  keeps_members = true

  // This runs after every change, whichever route made it. If a rule is broken, nothing is saved.
  fn rules(before: State, after: State, edit tx: Tx) {
    State { people, tests } = after  // A new table won't compile until it's listed here.

    roles_by_admin = people.all_changes(before.people, (_, _, _) => tx.role >= admin_role)
    tx.guard_rule("only an admin gives out roles", roles_by_admin)

    catalog_by_lead = tests.all_changes(before.tests, (_, was, now) => {
      before.role_of(tx.user_id) == :quality_lead
        or (was?.owner_id == now?.owner_id and was?.features == now?.features)
    })

    tx.guard_rule("only a quality lead edits the catalog", catalog_by_lead)
  }
}
