// Who may do what. Everyone with a role sees the whole board.
import error
import server/api_keys
import server/http { Request, SignedIn }
import ./state { admin_role, database, Role, State }

// A route is for people alone, unless it's added with one of these.
pub const farm_only = http.Options { caller_kinds: ["team_key"] }
pub const farm_and_people = http.Options { caller_kinds: ["_", "team_key"] }

pub fn check_is_admin(caller: SignedIn<Text>) {
  if caller.role < admin_role { fail error.forbidden() }
}

pub fn check_has_role(state: State, person_id: Str) {
  if state.role_of(person_id) is none {
    fail error.forbidden("Ask an admin to give you a role.", code: "no_role")
  }
}

// Reads the state for the farm, or for anyone with a role.
pub fn read_for_farm_or_role<T: Copy + Owned>(
  caller: SignedIn<Text>,
  request: Request,
  look: fn(State) -> T fails error.Error,
) -> T {
  is_farm = api_keys.team_of(database.members(), caller) is not none
  database.read(request, state => {
    if not is_farm { check_has_role(state, caller.id) }
    look(state)
  })
}

pub fn check_is(state: State, person_id: Str, role: Role) {
  if state.role_of(person_id) != role {
    fail error.forbidden("This takes the role {role}.", code: "not_allowed")
  }
}

pub fn check_is_owner_or_lead(state: State, person_id: Str, test_name: Str) {
  check_has_role(state, person_id)
  test = error.found(state.tests.get(test_name))
  if person_id != test.owner_id and state.role_of(person_id) != :quality_lead {
    fail error.forbidden("This takes the test's owner or a quality lead.", code: "not_allowed")
  }
}
