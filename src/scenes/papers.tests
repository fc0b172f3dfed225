// Labels, printed pages and claims against the mill.
import server/scenarios { kill, start }
import ./shop {
  cut, end, flaw, open_shop, place, remove, report, rewind, set_points, stretch, with_server,
}

with scenarios

test "a piece has the same label when it's cut, under its roll and under its order" {
  with_server(() => {
    (clerk, inspector) = open_shop()
    _ = place(clerk, "O1")
    _ = report(inspector, stretch(0, 1_500, flaw("SLUB", 300, 305)))
    _ = remove(inspector, 0, 100)
    label = cut(inspector, "O1", 100, 1_100)
    expect label.int_at("cut_number") == 2 and label.int_at("points") == 1

    _ = rewind(inspector, 1_100)
    kill()
    start([])
    for path in ["/rolls/R1/labels", "/orders/O1/labels"] {
      expect clerk.get(path).body == "\{\"labels\":[{label.body}]}"
    }

    expect clerk.get("/rolls/R1/labels/2").body.contains("Noor &amp; Sons")
    for cut_number in [0, 1, 3] {
      expect clerk.get("/rolls/R1/labels/{cut_number}").status() == 404
    }
  })
}

test "a claim shows the points table that scored the flaws, and not a later one" {
  with_server(() => {
    (clerk, inspector) = open_shop()
    _ = report(inspector, stretch(0, 1_500, flaw("HOLE", 90, 100)))
    _ = end(inspector, 1_500)
    _ = set_points(clerk, `{"bands":[{"kind":"HOLE","points":9}]}`)

    evidence = clerk.get("/rolls/R1/claim")
    expect evidence.json_at("grounds") == `["short_length","too_many_points"]`
    expect evidence.int_at("shortage_cm") == 8_500 and evidence.int_at("points") == 4
    expect evidence.int_at("points_tables.size") == 1
    expect evidence.int_at("points_tables.0.version") == 1
  })
}
