// Entering a roll, and reporting its cloth and its flaws.
import server/scenarios
import /src/roll { Ticket }
import /src/samples
import ./shop {
  add_flaw, add_roll, correct_ticket, flaw, open_shop, remove, report, stretch, with_server,
}

with scenarios

test "only a clerk enters a roll, once, and rolls are listed in pages" {
  with_server(() => {
    (clerk, inspector) = open_shop()
    expect add_roll(inspector, "R2").status() == 403
    expect add_roll(clerk, "R1").text_at("error") == "id_taken"
    expect report(inspector, stretch(0, 500), roll: "R2").status() == 404
    expect add_roll(clerk, "R2").status() == 201
    next = clerk.get("/rolls?limit=1").text_at("next")
    expect clerk.get("/rolls?from={next}").text_at("items.0.id") == "R2"
  })
}

test "only a clerk corrects a ticket" {
  with_server(() => {
    (clerk, inspector) = open_shop()
    ticket = Ticket { ..samples.ticket(), mill: "Ravi" }
    expect correct_ticket(inspector, ticket).status() == 403
    expect correct_ticket(clerk, ticket).text_at("ticket.mill") == "Ravi"
  })
}

test "every flaw that's sent is stored, with its size across and all of its length" {
  with_server(() => {
    (_, inspector) = open_shop()
    wide = `{"kind":"SLUB","from_cm":10,"to_cm":11,"across_cm":8}`
    flaws = [wide, flaw("SLUB", 50, 251), flaw("SLUB", 20, 27), flaw("SLUB", 20, 27)]
    expect report(inspector, stretch(0, 500, flaws.join(","))).status() == 200
    expect add_flaw(inspector, wide).status() == 200

    roll = inspector.get("/rolls/R1")
    stored = List.filled_by(roll.int_at("flaws.size"), at => {
      ["span.from_cm", "span.to_cm", "points"].map(field => roll.int_at("flaws.{at}.{field}"))
    })

    expect stored == [
      [10, 11, 2],
      [50, 150, 4],
      [150, 250, 4],
      [250, 251, 4],
      [20, 27, 1],
      [20, 27, 1],
      [10, 11, 2],
    ]
  })
}

test "a report that can't be scored leaves its cloth uninspected" {
  with_server(() => {
    (_, inspector) = open_shop()
    for (body, status) in [
      (stretch(0, 500, flaw("STAIN", 10, 12)), 409),
      (stretch(0, 500, flaw("HOLE", 499, 501)), 409),
      (stretch(0, 500, flaw("HOLE", 10, 10)), 400),
      (stretch(0, 500, shade: "a"), 400),
      (stretch(0, 500).replace("500", "500.5"), 400),
      (stretch(0, 0), 400),
    ] {
      expect report(inspector, body).status() == status
    }

    expect inspector.get("/rolls/R1").int_at("measured_cm") == 0
  })
}

test "a report with a flaw outside its stretch is refused whole" {
  with_server(() => {
    (_, inspector) = open_shop()
    _ = report(inspector, stretch(0, 2_000))
    before = inspector.get("/rolls/R1").body
    for flaws in [
      flaw("HOLE", 250, 253),
      [flaw("HOLE", 2_500, 2_503), flaw("HOLE", 1_997, 2_000)].join(","),
    ] {
      refusal = report(inspector, stretch(2_000, 3_000, flaws))
      expect refusal.status() == 409 and refusal.text_at("error") == "flaw_outside_report"
      expect inspector.get("/rolls/R1").body == before
    }

    running_in = stretch(2_000, 3_000, flaw("HOLE", 1_999, 2_002))
    expect report(inspector, running_in).status() == 200
    expect add_flaw(inspector, flaw("HOLE", 250, 253)).status() == 200
  })
}

test "a report that's wrong in another way too is refused for that" {
  with_server(() => {
    (_, inspector) = open_shop()
    _ = report(inspector, stretch(0, 2_000))
    _ = remove(inspector, 0, 100)
    typo = flaw("HOLE", 250, 253)
    for (body, code) in [
      (stretch(2_001, 3_000, typo), "not_next_stretch"),
      (stretch(2_000, 3_000, flaw("HOLE", 50, 53)), "already_cut"),
      (stretch(2_000, 3_000, flaw("HOLE", 3_000, 3_003)), "not_inspected"),
      (stretch(2_000, 3_000, "{typo},{flaw("STAIN", 2_500, 2_503)}"), "not_in_points_table"),
      (stretch(2_000, 300_000, "{typo},{flaw("SLUB", 2_000, 202_000)}"), "roll_is_full"),
    ] {
      expect report(inspector, body).text_at("error") == code
    }
  })
}
