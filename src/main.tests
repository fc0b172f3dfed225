// These tests run the real server on a simulated network, disk and clock.
import json
import server/scenarios { Reply, TestClient, anonymous, as_user, kill, start }

with scenarios

fn with_server(scenario: fn()) {
  scenarios.run(main, settings: ["OWNER_NAME=omar", "OWNER_PASSWORD=omar password"], scenario)
}

fn log_in(name: Str) -> TestClient {
  as_user(name)
    .with_login(anonymous().post("/login", "name={name}&password={name}+password", :form))
}

fn hire(name: Str, role: Role) -> TestClient {
  person = json.object().put("name", name).put("password", "{name} password").put("role", role.name)
  expect log_in("omar").post("/staff", person.finish()).status() == 201
  log_in(name)
}

const four_points = """
  \{"bands": [
    \{"kind": "SLUB", "up_to_cm": 7, "points": 1},
    \{"kind": "SLUB", "points": 4},
    \{"kind": "HOLE", "points": 4}
  ]}
  """

test "every version of the points table survives a crash" {
  with_server(() => {
    owner = log_in("omar")
    expect owner.get("/points-table").status() == 404
    expect anonymous().put("/points-table", four_points).status() == 401
    expect owner.put("/points-table", four_points).int_at("version") == 1
    expect owner.put("/points-table", `{"bands":[{"kind":"hole","points":4}]}`).status() == 400
    expect owner.put("/points-table", `{"bands":[{"kind":"HOLE","points":9}]}`).status() == 200

    kill()
    start([])
    expect owner.get("/points-table").int_at("bands.0.points") == 9
    expect owner.get("/points-table?version=1").int_at("bands.size") == 3
  })
}

test "only the owner hires, and only a clerk or the owner sets the points" {
  with_server(() => {
    (clerk, inspector) = (hire("sana", :clerk), hire("bilal", :inspector))
    expect clerk.put("/points-table", four_points).status() == 200
    expect inspector.put("/points-table", four_points).status() == 403
    expect inspector.get("/points-table").status() == 200

    friend = `{"name":"zia","password":"zia password","role":"inspector"}`
    expect clerk.post("/staff", friend).status() == 403
  })
}

test "someone who is dismissed is shut out at once, and the owner can't dismiss themselves" {
  with_server(() => {
    (owner, inspector) = (log_in("omar"), hire("bilal", :inspector))
    staff = owner.get("/staff")
    expect owner.delete("/staff/{staff.text_at("staff.0.id")}").status() == 403
    expect owner.delete("/staff/{staff.text_at("staff.1.id")}").status() == 204
    expect inspector.get("/points-table").status() == 401
  })
}

test "a new password ends the old one and its sessions" {
  with_server(() => {
    inspector = hire("bilal", :inspector)
    change = `{"old_password":"bilal password","password":"known to bilal alone"}`
    expect inspector.post("/password", change).status() == 200
    expect inspector.get("/points-table").status() == 401
    expect anonymous().post("/login", "name=bilal&password=bilal+password", :form).status() == 401
  })
}
