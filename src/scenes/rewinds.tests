// Taking back what was reported.
import server/scenarios { kill, start }
import /src/roll { Ticket }
import /src/samples
import ./shop {
  add_flaw, correct_ticket, cut, end, flaw, offered_cm, open_shop, place, remove, report, rewind,
  stretch, with_server,
}

with scenarios

test "a missed flaw stops a cut, and a mistaken one can be taken back" {
  with_server(() => {
    (clerk, inspector) = open_shop()
    _ = place(clerk, "O1")
    _ = report(inspector, stretch(0, 2_000))
    expect add_flaw(inspector, flaw("HOLE", 700, 702)).status() == 200
    expect cut(inspector, "O1", 0, 1_000).contains("too_many_points")

    expect rewind(inspector, 700).int_at("measured_cm") == 700
    expect cut(inspector, "O1", 0, 1_000).contains("not_inspected")
    _ = report(inspector, stretch(700, 2_000))
    expect cut(inspector, "O1", 0, 1_000).status() == 201
  })
}

test "a correction doesn't count a flaw twice against the mill" {
  with_server(() => {
    (clerk, inspector) = open_shop()
    _ = correct_ticket(clerk, Ticket { ..samples.ticket(), length_cm: 2_000 })
    slub = flaw("SLUB", 990, 1_030)
    _ = report(inspector, stretch(0, 2_000, slub))
    expect offered_cm(rewind(inspector, 1_000)) == 990
    expect inspector.get("/rolls/R1").int_at("measured_cm") == 2_000

    expect rewind(inspector, 990).status() == 200
    expect report(inspector, stretch(990, 2_000, slub)).status() == 200
    expect end(inspector, 2_000).status() == 200
    evidence = clerk.get("/rolls/R1/claim")
    expect evidence.int_at("flaws.size") == 1 and evidence.int_at("points") == 4
    expect evidence.json_at("grounds") == "[]"
  })
}

test "a rewind doesn't part a running flaw between its meters, even after a restart" {
  with_server(() => {
    (clerk, inspector) = open_shop()
    flaws = [flaw("SLUB", 800, 1_100), flaw("HOLE", 795, 805)]
    _ = report(inspector, stretch(0, 2_000, flaws.join(",")))

    kill()
    start([])
    for at_cm in [1_000, 800] { expect offered_cm(rewind(inspector, at_cm)) == 795 }
    expect rewind(inspector, 1_100).status() == 200
    expect clerk.get("/rolls/R1/claim").int_at("points") == 16
  })
}

test "a rewind to the loose end may part a flaw" {
  with_server(() => {
    (clerk, inspector) = open_shop()
    _ = report(inspector, stretch(0, 2_000, flaw("SLUB", 990, 1_030)))
    _ = remove(inspector, 0, 1_000)
    expect rewind(inspector, 995).text_at("error") == "already_cut"
    expect offered_cm(rewind(inspector, 1_010)) == 1_000
    expect rewind(inspector, 1_000).status() == 200
    expect clerk.get("/rolls/R1/claim").int_at("points") == 4
  })
}
