// The points table, and which version of it scores a flaw.
import server/scenarios { anonymous, kill, start }
import ./shop { flaw, four_points, log_in, open_shop, report, with_server }

with scenarios

test "every version of the points table survives a crash" {
  with_server(() => {
    owner = log_in("omar")
    expect owner.get("/points-table").status() == 404
    expect anonymous().put("/points-table", four_points).status() == 401
    expect owner.put("/points-table", four_points).int_at("version") == 1
    expect owner.put("/points-table", `{"bands":[{"kind":"hole","points":4}]}`).status() == 400
    expect owner.put("/points-table", `{"bands":[{"kind":"HOLE","points":9}]}`).status() == 200

    kill()
    start([])
    expect owner.get("/points-table").int_at("bands.0.points") == 9
    expect owner.get("/points-table?version=1").int_at("bands.size") == 3
  })
}

test "a flaw keeps the points that it was given when it was reported" {
  with_server(() => {
    (clerk, inspector) = open_shop()
    expect inspector.post("/rolls/R1/reports", report(0, 500, flaw("HOLE", 10, 12))).status() == 200
    expect clerk.put("/points-table", `{"bands":[{"kind":"HOLE","points":9}]}`).status() == 200
    _ = inspector.post("/rolls/R1/reports", report(500, 900, flaw("HOLE", 600, 602)))

    roll = clerk.get("/rolls/R1")
    expect roll.int_at("measured_cm") == 900 and roll.text_at("stretches.1.seen.by") == "bilal"
    expect roll.int_at("flaws.0.points") == 4 and roll.int_at("flaws.0.table_version") == 1
    expect roll.int_at("flaws.1.points") == 9 and roll.int_at("flaws.1.table_version") == 2
  })
}
