// Who may do what. Everyone with a role sees the whole board.
import error
import server/http { SignedIn }
import ./state { admin_role, Role, State }

pub fn check_is_admin(caller: SignedIn<Text>) {
  if caller.role < admin_role { fail error.forbidden() }
}

pub fn check_has_role(state: State, person_id: Str) {
  if state.role_of(person_id) is none {
    fail error.forbidden("Ask an admin to give you a role.", code: "no_role")
  }
}

pub fn check_is(state: State, person_id: Str, role: Role) {
  if state.role_of(person_id) != role {
    fail error.forbidden("This takes the role {role}.", code: "not_allowed")
  }
}

pub fn check_is_owner_or_lead(state: State, person_id: Str, test_name: Str) {
  check_has_role(state, person_id)
  test = error.found(state.tests.get(test_name))
  if person_id != test.owner_id and state.role_of(person_id) != :quality_lead {
    fail error.forbidden("This takes the test's owner or a quality lead.", code: "not_allowed")
  }
}
