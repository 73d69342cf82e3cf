import server/scenarios
import ./helpers { new_team, with_server }

test "a test whose name can't be in a path is named in the query" with scenarios {
  name = each("./spec/pay_spec.rb[1:2]", "test_path[a/../b]", "adds\tup\nthe cart")
  with_server(() => {
    team = new_team()
    team.run(name, "r1", "PF")
    diagnosis = team.ann.get("/tests/-/diagnosis?name={name.percent_encode()}")
    expect diagnosis.text_at("verdict") == "flaky"
  })
}
