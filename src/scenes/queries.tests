// An upload with a query is refused, since a `base` there would otherwise be ignored.
import server/scenarios
import ./helpers { build_json, new_team, refusal_in, with_server }

test "a base in the query is refused, and not taken for a shared build" with scenarios {
  with_server(() => {
    team = new_team()
    team.add_probation("pay", "FP")
    body = build_json("pr-1", "c1 linux m1", ["pay F"])
    for query in ["base=r2", "x=1"] {
      expect refusal_in(team.farm.post("/builds?{query}", body)) == "400 unexpected_query"
    }

    for (size, status) in [(32_000, 400), (32_768, 414)] {
      expect team.farm.post("/builds?{"x".repeat(size)}", body).status() == status
    }

    expect team.ann.get("/builds/pr-1").status() == 404
    expect team.status_of("pay") == "on_probation"
    expect team.upload("pr-1", "c1 on r2 linux m1", ["pay F"]).status() == 201
    expect team.status_of("pay") == "on_probation"
  })
}

test "an upload with any query parameter stores nothing" (
  first: (Text, Text?),
  rest: List<(Text, Text?)>,
  is_branch: Bool,
) with scenarios {
  parameters = ([first] + rest).map(((name, value)) => {
    if value is none and not name.is_empty() {
      name.percent_encode()
    } else {
      "{name.percent_encode()}={(value else "").percent_encode()}"
    }
  })

  // A request's head may have 32 KiB. A query near that is padded past it, so its status is
  // certain.
  drawn = parameters.join("&")
  (query, status) = if drawn.size > 32_000 {
    (drawn.pad_end(32_768, 'x'), 414)
  } else {
    (drawn, 400)
  }

  body = build_json("job", if is_branch { "c1 on r1 linux m1" } else { "c1 linux m1" }, ["pay F"])
  with_server(() => {
    team = new_team()
    team.add_build("r1 linux m1", [])
    expect team.farm.post("/builds?{query}", body).status() == status
    for branches in [false, true] {
      expect team.ann.get("/tests/pay/runs?branches={branches}").int_at("runs.size") == 0
    }

    // Its name is still free, and a bare ? has no parameter.
    expect team.farm.post("/builds?", body).status() == 201
  })
}
