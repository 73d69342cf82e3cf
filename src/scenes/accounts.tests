import server/scenarios { anonymous }
import ./helpers { log_in, give_role, sign_up, with_server }

test "only an admin gives out roles" with scenarios {
  with_server(() => {
    (admin, ann) = (log_in("root"), sign_up("ann"))
    expect give_role(anonymous(), "ann", "quality_lead").status() == 401
    expect give_role(ann, "ann", "quality_lead").status() == 403
    expect give_role(admin, "ann", "quality_lead").text_at("role") == "quality_lead"
    expect give_role(admin, "ann", "queen").status() == 400
    expect give_role(admin, "nobody", "developer").status() == 404
    expect admin.put("/people/ann", `{}`).status() == 400
    expect admin.put("/people/ann", `{"role":null}`).json_at("role") == "null"
  })
}
