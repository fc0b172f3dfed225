// Taking back what was reported.
import server/scenarios { kill, start }
import ./shop {
  add_order, flaw, lawn_ticket, offered_cm, open_shop, piece, report, rewind, with_server,
}

with scenarios

test "a missed flaw stops a cut, and a mistaken one can be taken back" {
  with_server(() => {
    (clerk, inspector) = open_shop()
    _ = add_order(clerk, "O1")
    _ = inspector.post("/rolls/R1/reports", report(0, 2_000))
    expect inspector.post("/rolls/R1/flaws", flaw("HOLE", 700, 702)).status() == 200
    expect inspector.post("/rolls/R1/pieces", piece("O1", 0, 1_000)).contains("too_many_points")

    expect inspector.post("/rolls/R1/rewind", `{"at_cm":700}`).int_at("measured_cm") == 700
    expect inspector.post("/rolls/R1/pieces", piece("O1", 0, 1_000)).contains("not_inspected")
    _ = inspector.post("/rolls/R1/reports", report(700, 2_000))
    expect inspector.post("/rolls/R1/pieces", piece("O1", 0, 1_000)).status() == 201
  })
}

test "a correction doesn't count a flaw twice against the mill" {
  with_server(() => {
    (clerk, inspector) = open_shop()
    _ = clerk.put("/rolls/R1/ticket", lawn_ticket.replace("10000", "2000"))
    slub = flaw("SLUB", 990, 1_030)
    _ = inspector.post("/rolls/R1/reports", report(0, 2_000, slub))
    expect offered_cm(rewind(inspector, 1_000)) == 990
    expect inspector.get("/rolls/R1").int_at("measured_cm") == 2_000

    expect rewind(inspector, 990).status() == 200
    expect inspector.post("/rolls/R1/reports", report(990, 2_000, slub)).status() == 200
    expect inspector.post("/rolls/R1/end", `{"at_cm":2000}`).status() == 200
    evidence = clerk.get("/rolls/R1/claim")
    expect evidence.int_at("flaws.size") == 1 and evidence.int_at("points") == 4
    expect evidence.json_at("grounds") == "[]"
  })
}

test "a rewind doesn't part a running flaw between its meters, even after a restart" {
  with_server(() => {
    (clerk, inspector) = open_shop()
    flaws = [flaw("SLUB", 800, 1_100), flaw("HOLE", 795, 805)]
    _ = inspector.post("/rolls/R1/reports", report(0, 2_000, flaws.join(",")))

    kill()
    start([])
    for at_cm in [1_000, 800] { expect offered_cm(rewind(inspector, at_cm)) == 795 }
    expect rewind(inspector, 1_100).status() == 200
    expect clerk.get("/rolls/R1/claim").int_at("points") == 16
  })
}

test "a rewind to the loose end may part a flaw" {
  with_server(() => {
    (clerk, inspector) = open_shop()
    _ = inspector.post("/rolls/R1/reports", report(0, 2_000, flaw("SLUB", 990, 1_030)))
    _ = inspector.post("/rolls/R1/waste", `{"from_cm":0,"to_cm":1000}`)
    expect rewind(inspector, 995).text_at("error") == "already_cut"
    expect offered_cm(rewind(inspector, 1_010)) == 1_000
    expect rewind(inspector, 1_000).status() == 200
    expect clerk.get("/rolls/R1/claim").int_at("points") == 4
  })
}
