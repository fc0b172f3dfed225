// These tests run the real server on a simulated network, disk and clock.
import server/scenarios { Reply, TestClient, anonymous, as_user, kill, start }

with scenarios

fn with_server(scenario: fn()) {
  scenarios.run(main, settings: ["OWNER_NAME=omar", "OWNER_PASSWORD=omar password"], scenario)
}

fn log_in(name: Str) -> TestClient {
  as_user(name)
    .with_login(anonymous().post("/login", "name={name}&password={name}+password", :form))
}

const four_points = """
  \{"bands": [
    \{"kind": "SLUB", "up_to_cm": 7, "points": 1},
    \{"kind": "SLUB", "points": 4},
    \{"kind": "HOLE", "points": 4}
  ]}
  """

test "every version of the points table survives a crash" {
  with_server(() => {
    owner = log_in("omar")
    expect owner.get("/points-table").status() == 404
    expect anonymous().put("/points-table", four_points).status() == 401
    expect owner.put("/points-table", four_points).int_at("version") == 1
    expect owner.put("/points-table", `{"bands":[{"kind":"hole","points":4}]}`).status() == 400
    expect owner.put("/points-table", `{"bands":[{"kind":"HOLE","points":9}]}`).status() == 200

    kill()
    start([])
    expect owner.get("/points-table").int_at("bands.0.points") == 9
    expect owner.get("/points-table?version=1").int_at("bands.size") == 3
  })
}
