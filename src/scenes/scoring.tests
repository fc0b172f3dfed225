// The points table, and which version of it scores a flaw.
import server/scenarios { anonymous, kill, start }
import ./shop { flaw, log_in, open_shop, points_table, report, set_points, stretch, with_server }

with scenarios

test "every version of the points table survives a crash" {
  with_server(() => {
    owner = log_in("omar")
    expect owner.get("/points-table").status() == 404
    expect set_points(anonymous(), points_table).status() == 401
    expect set_points(owner, points_table).int_at("version") == 1
    expect set_points(owner, `{"bands":[{"kind":"hole","points":4}]}`).status() == 400
    expect set_points(owner, `{"bands":[{"kind":"HOLE","points":9}]}`).status() == 200

    kill()
    start([])
    expect owner.get("/points-table").int_at("bands.0.points") == 9
    expect owner.get("/points-table?version=1").int_at("bands.size") == 4
  })
}

test "a flaw keeps the points that it was given when it was reported" {
  with_server(() => {
    (clerk, inspector) = open_shop()
    expect report(inspector, stretch(0, 500, flaw("HOLE", 10, 12))).status() == 200
    expect set_points(clerk, `{"bands":[{"kind":"HOLE","points":9}]}`).status() == 200
    _ = report(inspector, stretch(500, 900, flaw("HOLE", 600, 602)))

    roll = clerk.get("/rolls/R1")
    expect roll.int_at("measured_cm") == 900 and roll.text_at("stretches.1.seen.by") == "bilal"
    expect roll.int_at("flaws.0.points") == 4 and roll.int_at("flaws.0.table_version") == 1
    expect roll.int_at("flaws.1.points") == 9 and roll.int_at("flaws.1.table_version") == 2
  })
}
