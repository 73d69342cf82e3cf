import server/scenarios { anonymous, kill, start }
import ./helpers { approve, ask, give_role, log_in, new_team, sign_up, with_server }

test "only an admin gives out roles" with scenarios {
  with_server(() => {
    (admin, ann) = (log_in("root"), sign_up("ann"))
    expect give_role(anonymous(), "ann", "quality_lead").status() == 401
    expect give_role(ann, "ann", "quality_lead").status() == 403
    expect give_role(admin, "ann", "quality_lead").text_at("role") == "quality_lead"
    expect give_role(admin, "ann", "queen").status() == 400
    expect give_role(admin, "nobody", "developer").status() == 404
    expect admin.put("/people/ann", `{}`).status() == 400
    expect admin.put("/people/ann", `{"role":null}`).json_at("role") == "null"
  })
}

test "someone who joined under an email address can get a role and own a test" with scenarios {
  name = each("dana@example.com", "dana@corp")
  in_path = each(name, name.replace("@", "%40"))
  with_server(() => {
    (team, dana) = (new_team(), sign_up(name))
    kill()
    start([])
    expect give_role(team.admin, "nobody@example.com", "developer").status() == 404
    given = give_role(team.admin, in_path, "developer")
    expect given.status() == 200
    expect given.text_at("name") == name and given.text_at("role") == "developer"
    expect dana.get("/tests").status() == 200

    team.register("pay", owner: name)
    team.add_build("r1 linux m1", ["pay FP"])
    expect ask(dana, "pay").status() == 201
    expect approve(dana, "pay").text_at("status") == "quarantined"
  })
}

test "logging out ends a session" with scenarios {
  with_server(() => {
    team = new_team()
    expect team.ann.post("/logout", "").status() == 204
    expect team.ann.get("/tests").status() == 401
  })
}

test "a restart with a new ADMIN_PASSWORD doesn't change the admin's password" with scenarios {
  with_server(() => {
    start(["ADMIN_NAME=root", "ADMIN_PASSWORD=another password"])
    for (password, status) in [("another+password", 401), ("root+password", 200)] {
      expect anonymous().post("/login", "name=root&password={password}", :form).status() == status
    }
  })
}
