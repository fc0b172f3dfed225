// Labels, printed pages and claims against the mill.
import server/scenarios { kill, start }
import /src/samples { strict }
import ./shop {
  add_flaw, claimed, cut, end, flaw, follow_plan, log_in, open_shop, place, remove, report, rewind,
  set_points, set_shortest_offcut, shop_with_roll, stretch, with_server,
}

with scenarios

test "a piece has the same label when it's cut, under its roll and under its order" {
  with_server(() => {
    (clerk, inspector) = open_shop()
    _ = place(clerk, "O1")
    _ = report(inspector, stretch(0, 1_500, flaw("SLUB", 300, 305)))
    _ = remove(inspector, 0, 100)
    label = cut(inspector, "O1", 100, 1_100)
    expect label.int_at("cut_number") == 2 and label.int_at("points") == 1

    _ = rewind(inspector, 1_100)
    kill()
    start([])
    for path in ["/rolls/R1/labels", "/orders/O1/labels"] {
      expect clerk.get(path).body == "\{\"labels\":[{label.body}]}"
    }

    expect clerk.get("/rolls/R1/labels/2").body.contains("Noor &amp; Sons")
    for cut_number in [0, 1, 3] {
      expect clerk.get("/rolls/R1/labels/{cut_number}").status() == 404
    }
  })
}

test "a claim shows the points table that scored the flaws, and not a later one" {
  with_server(() => {
    (clerk, inspector) = open_shop()
    _ = report(inspector, stretch(0, 1_500, flaw("HOLE", 90, 100)))
    _ = end(inspector, 1_500)
    _ = set_points(clerk, `{"bands":[{"kind":"HOLE","points":9}]}`)

    evidence = clerk.get("/rolls/R1/claim")
    expect evidence.json_at("grounds") == `["short_length","too_many_points"]`
    expect evidence.int_at("shortage_cm") == 8_500 and evidence.int_at("points") == 4
    expect evidence.int_at("points_tables.size") == 1
    expect evidence.int_at("points_tables.0.version") == 1
  })
}

test "a printed tag and a printed label have their headings, and their rows in order" {
  with_server(() => {
    _ = shop_with_roll([stretch(0, 4_000, flaw("HOLE", 600, 603))])
    owner = log_in("omar")
    expect set_shortest_offcut(owner, "500").status() == 200
    expect place(owner, "O1", strict(1, 3_000)).status() == 201
    expect follow_plan(owner) == ["set_aside 0-600", "remove 600-603", "cut 603-3603"]
    expect add_flaw(owner, flaw("SLUB", 250, 255)).status() == 200
    expect remove(owner, 0, 100, offcut: 1).status() == 200

    expect owner.get("/rolls/R1/labels/1").body == """
      <!doctype html>
      <meta charset="utf-8">
      <title>R1/1</title>
      <body style="font: 12pt sans-serif; width: 90mm; padding: 4mm; border: 1px solid">
      <h1 style="margin: 0">R1/1</h1>
      <h2 style="margin: 2mm 0">OFFCUT</h2>
      <table>
        <tr><td>Fabric</td><td><b>LAWN</b></td></tr>
        <tr><td>Shade</td><td><b>A</b></td></tr>
        <tr><td>Length</td><td><b>5.00 m</b></td></tr>
        <tr><td>Position</td><td>100 to 600 cm</td></tr>
        <tr><td>Width</td><td><b>100 cm</b></td></tr>
        <tr><td>Points</td><td><b>1</b></td></tr>
        <tr><td>Flaws</td><td>SLUB at 1.50 m</td></tr>
      </table>
      </body>
      """

    expect owner.get("/rolls/R1/labels/3").body == """
      <!doctype html>
      <meta charset="utf-8">
      <title>R1/3</title>
      <body style="font: 12pt sans-serif; width: 90mm; padding: 4mm; border: 1px solid">
      <h1 style="margin: 0">R1/3</h1>
      <h2 dir="auto" style="margin: 2mm 0">Noor</h2>
      <table>
        <tr><td>Order</td><td><b>O1</b></td></tr>
        <tr><td>Fabric</td><td><b>LAWN</b></td></tr>
        <tr><td>Shade</td><td><b>A</b></td></tr>
        <tr><td>Length</td><td><b>30.00 m</b></td></tr>
        <tr><td>Width</td><td><b>100 cm</b></td></tr>
        <tr><td>Points</td><td><b>0</b> (0.00 per 100 m²)</td></tr>
        <tr><td>Flaws</td><td>None</td></tr>
        <tr><td>Cut by</td><td>omar</td></tr>
      </table>
      </body>
      """
  })
}

test "a claim lists its flaws along the roll, and each table that scored one, oldest first" {
  with_server(() => {
    clerk = shop_with_roll([stretch(0, 1_000, flaw("HOLE", 100, 103))])
    expect remove(clerk, 0, 500).status() == 200
    expect set_points(clerk, `{"bands":[{"kind":"HOLE","points":9}]}`).status() == 200
    expect add_flaw(clerk, flaw("HOLE", 50, 53)).status() == 200
    expect claimed(clerk) == (2, 13, [13])

    evidence = clerk.get("/rolls/R1/claim")
    fields = ["span.from_cm", "points", "table_version"]
    expect fields.map(field => evidence.int_at("flaws.0.{field}")) == [50, 9, 2]
    expect fields.map(field => evidence.int_at("flaws.1.{field}")) == [100, 4, 1]
    expect evidence.int_at("points_tables.size") == 2
    for at in 0..2 {
      expect evidence.int_at("points_tables.{at}.version") == at + 1
    }
  })
}
