// Logging in, hiring and dismissing.
import tasks
import server/scenarios { anonymous }
import /src/access { Role }
import ./shop { hire, log_in, points_table, set_points, with_server }

with scenarios

test "only the owner hires, and only a clerk or the owner sets the points" {
  with_server(() => {
    (clerk, inspector) = (hire("sana", :clerk), hire("bilal", :inspector))
    expect set_points(clerk, points_table).status() == 200
    expect set_points(inspector, points_table).status() == 403
    expect inspector.get("/points-table").status() == 200

    friend = `{"name":"zia","password":"zia password","role":"inspector"}`
    expect clerk.post("/staff", friend).status() == 403
  })
}

test "someone who is dismissed is shut out at once, and the owner can't dismiss themselves" {
  with_server(() => {
    (owner, inspector) = (log_in("omar"), hire("bilal", :inspector))
    staff = owner.get("/staff")
    expect owner.delete("/staff/{staff.text_at("staff.0.id")}").status() == 403
    expect owner.delete("/staff/{staff.text_at("staff.1.id")}").status() == 204
    expect inspector.get("/points-table").status() == 401
  })
}

test "a partner who leaves can be dismissed" {
  with_server(() => {
    (owner, partner) = (log_in("omar"), hire("zia", :owner))
    expect owner.delete("/staff/{owner.get("/staff").text_at("staff.1.id")}").status() == 204
    expect partner.get("/staff").status() == 401
  })
}

test "whoever can be hired can be shut out, but only by an owner" {
  with_server(() => {
    (role, by_role) = (each(Role.all), each(Role.all))
    (leaver, colleague) = (hire("zia", role), hire("sana", by_role))
    id = log_in("omar").get("/staff").text_at("staff.1.id")
    expect leaver.delete("/staff/{id}").status() == 403

    is_owner = by_role is :owner
    expect colleague.delete("/staff/{id}").status() == if is_owner { 204 } else { 403 }
    expect leaver.get("/orders").status() == if is_owner { 401 } else { 200 }
    expect anonymous().post("/login", "name=zia&password=zia+password", :form).status()
      == if is_owner { 403 } else { 200 }
  })
}

test "of two owners who dismiss each other at once, one is left" {
  with_server(() => {
    owners = [log_in("omar"), hire("zia", :owner)]
    staff = owners[0].get("/staff")
    _ = simulate(only: [], () => tasks.map_index(2, i => {
      owners[i].delete("/staff/{staff.text_at("staff.{1 - i}.id")}")
    }))

    expect [owners[0].get("/staff").status(), owners[1].get("/staff").status()].sorted()
      == [200, 401]
  })
}

test "a new password ends the old one and its sessions" {
  with_server(() => {
    inspector = hire("bilal", :inspector)
    change = `{"old_password":"bilal password","password":"known to bilal alone"}`
    expect inspector.post("/password", change).status() == 200
    expect inspector.get("/points-table").status() == 401
    expect anonymous().post("/login", "name=bilal&password=bilal+password", :form).status() == 401
  })
}

test "logging out ends just that session, and the health check needs none" {
  with_server(() => {
    (first, second) = (log_in("omar"), log_in("omar"))
    expect second.post("/logout", "").status() == 204
    expect second.get("/orders").status() == 401
    expect first.get("/orders").status() == 200
    expect anonymous().get("/healthz").status() == 200
  })
}
