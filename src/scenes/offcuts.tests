// Setting cloth aside, finding it again and cutting from it.
import tasks
import server/scenarios { kill, start }
import /src/order { Terms }
import /src/samples { in_one_shade, strict, with_shorts }
import /src/roll { Ticket }
import ./shop {
  add_roll, balance, correct_ticket, cut, flaw, follow_plan, length, next_step, open_shop, place,
  remove, report, rewind, set_aside, set_shortest_offcut, shelf, shop_with_roll, stretch,
  usual_terms, with_server,
}

with scenarios

test "the shortest offcut starts as null, and a clerk sets it to a length or to null" {
  with_server(() => {
    (clerk, inspector) = open_shop()
    expect inspector.get("/settings").body == `{"shortest_offcut_cm":null}`
    for cm in ["1", "null", "500000"] {
      expect set_shortest_offcut(clerk, cm).json_at("shortest_offcut_cm") == cm
      expect inspector.get("/settings").json_at("shortest_offcut_cm") == cm
    }

    for cm in ["0", "500001", "1.5"] { expect set_shortest_offcut(clerk, cm).status() == 400 }
    expect clerk.put("/settings", `{}`).status() == 400
    expect inspector.get("/settings").int_at("shortest_offcut_cm") == 500_000
  })
}

test "an offcut gets a tag, stays in the remainder, and is treated as cut cloth" {
  with_server(() => {
    (_, inspector) = open_shop()
    _ = report(inspector, stretch(0, 2_000, flaw("SLUB", 990, 1_030)))
    tag = set_aside(inspector, 0, 1_000)
    expect tag.status() == 201
    expect tag.body
      == """
        \{"roll":"R1","cut_number":1,"fabric":"LAWN","span":\{"from_cm":0,"to_cm":1000},
        "length_cm":1000,"width_cm":100,"shade":"A","points":4,
        "flaws":[\{"kind":"SLUB","from_cm":990,"to_cm":1000,"points":4}]}
        """.replace("\n", "")

    expect balance(inspector) == [0, 0, 2_000, 1_000]
    expect rewind(inspector, 500).text_at("error") == "already_cut"
    running_in = stretch(2_000, 3_000, flaw("HOLE", 999, 2_001))
    expect report(inspector, running_in).text_at("error") == "already_cut"

    printed = inspector.get("/rolls/R1/labels/1").body
    expect printed.contains("OFFCUT") and printed.contains("SLUB at 9.90 m")
    expect inspector.get("/rolls/R1/labels").int_at("labels.size") == 0
    evidence = inspector.get("/rolls/R1/claim")
    expect evidence.int_at("waste.size") == 0 and evidence.int_at("balance.offcuts_cm") == 1_000
  })
}

test "setting aside is refused as a removal is, or else for a change of shade" {
  with_server(() => {
    (_, inspector) = open_shop()
    _ = report(inspector, stretch(0, 1_000))
    _ = report(inspector, stretch(1_000, 2_000, shade: "B"))
    expect set_aside(inspector, 0, 1).status() == 201
    for (from_cm, to_cm, code) in [
      (0, 1_001, "already_cut"),
      (2, 1_001, "not_at_loose_end"),
      (1, 2_001, "not_inspected"),
      (1, 1_001, "mixed_shades"),
    ] {
      expect set_aside(inspector, from_cm, to_cm).text_at("error") == code
    }

    expect set_aside(inspector, 1, 1_000, roll: "R2").status() == 404
    expect balance(inspector) == [0, 0, 2_000, 1]
  })
}

test "an offcut is made once, and follows its ticket's fabric past a restart, like the setting" {
  with_server(() => {
    (clerk, inspector) = open_shop()
    _ = set_shortest_offcut(clerk, "500")
    _ = report(inspector, stretch(0, 2_000))
    retrying = inspector.with_header("idempotency-key", "offcut-1")
    _ = simulate(() => set_aside(retrying, 0, 300))
    expect set_aside(retrying, 0, 300).int_at("cut_number") == 1
    expect correct_ticket(clerk, Ticket { ..samples.ticket(), fabric: "SILK" }).status() == 200

    kill()
    start([])
    expect shelf(clerk.get("/offcuts")) == ["R1/1"]
    expect clerk.get("/offcuts?fabric=SILK").text_at("items.0.fabric") == "SILK"
    expect shelf(clerk.get("/offcuts?fabric=LAWN")).is_empty()
    expect set_shortest_offcut(inspector, "600").status() == 403
    expect clerk.get("/settings").int_at("shortest_offcut_cm") == 500
  })
}

test "an offcut is cut from its own loose end until it's used up" {
  with_server(() => {
    (clerk, inspector) = open_shop()
    _ = place(clerk, "O1")
    _ = report(inspector, stretch(0, 4_000, flaw("SLUB", 1_200, 1_205)))
    _ = remove(inspector, 0, 100)
    _ = set_aside(inspector, 100, 1_500)
    expect not cut(inspector, "O1", 1_500, 2_500).contains("offcut")
    label = cut(inspector, "O1", 100, 1_100, offcut: 2)
    expect label.int_at("cut_number") == 4 and label.int_at("offcut") == 2
    expect inspector.get("/rolls/R1/labels/4").body.contains("from offcut R1/2")
    expect inspector.get("/rolls/R1/labels/2").body.contains("SLUB at 1.00 m")
    expect balance(inspector) == [2_000, 100, 1_900, 400]

    for offcut in [-1, 0, 1, 3, 5] {
      expect remove(inspector, 1_100, 1_500, offcut).status() == 404
    }

    expect remove(inspector, 1_100, 1_500, offcut: 2).status() == 200
    expect remove(inspector, 1_500, 1_501, offcut: 2).text_at("error") == "outside_offcut"
    expect balance(inspector) == [2_000, 500, 1_500, 0]
    expect inspector.get("/rolls/R1/labels/2").status() == 404
    expect inspector.get("/rolls/R1/claim").int_at("waste.1.points") == 1

    _ = rewind(inspector, 2_500)
    kill()
    start([])
    expect clerk.get("/orders/O1/labels").json_at("labels.1") == label.body
  })
}

test "an offcut that doesn't exist gets 404 before any refusal" {
  with_server(() => {
    (clerk, inspector) = open_shop()
    _ = place(clerk, "O1", Terms { ..usual_terms(), fabric: "SILK" })
    expect cut(inspector, "O1", 5, 6, offcut: 1).status() == 404
  })
}

test "of a piece and a removal from one offcut at once, only one is made" {
  with_server(() => {
    (clerk, inspector) = open_shop()
    _ = place(clerk, "O1")
    _ = report(inspector, stretch(0, 2_000))
    _ = set_aside(inspector, 0, 2_000)
    replies = simulate(only: [], () => tasks.map_index(2, i => {
      if i == 0 { return remove(inspector, 0, 1_000, offcut: 1) }
      cut(inspector, "O1", 0, 1_000, offcut: 1)
    }))

    expect replies.count(reply => reply.contains("already_cut")) == 1
    expect balance(inspector)[2..] == [1_000, 1_000]
  })
}

test "offcuts are listed by roll and cut number, in pages, for a fabric or an order" {
  with_server(() => {
    (clerk, inspector) = open_shop()
    _ = place(clerk, "O1")
    for id in ["R1-A", "R0"] { _ = add_roll(clerk, id) }
    _ = correct_ticket(clerk, Ticket { ..samples.ticket(), fabric: "SILK" }, roll: "R0")
    for roll in ["R1-A", "R1", "R0"] {
      _ = report(inspector, stretch(0, 3_000), roll)
      for (from_cm, to_cm) in [(0, 1_000), (1_000, 1_999), (1_999, 3_000)] {
        _ = set_aside(inspector, from_cm, to_cm, roll)
      }
    }

    _ = remove(inspector, 0, 1_000, offcut: 1)
    lists: List<(Text, List<Text>)> = [
      ("", ["R0/1", "R0/2", "R0/3", "R1/2", "R1/3", "R1-A/1", "R1-A/2", "R1-A/3"]),
      ("fabric=LAWN", ["R1/2", "R1/3", "R1-A/1", "R1-A/2", "R1-A/3"]),
      ("order=O1", ["R1/3", "R1-A/1", "R1-A/3"]),
      ("order=O1&fabric=SILK", []),
    ]
    for (query, expected) in lists {
      for limit in 1..=4 {
        var page = inspector.get("/offcuts?limit={limit}&{query}")
        var pages: List<List<Text>> = [shelf(page)]
        while page.json_at("next") != "null" {
          page = inspector.get("/offcuts?limit={limit}&{query}&from={page.text_at("next")}")
          pages.push(shelf(page))
        }

        expect pages.flat_map(it => it) == expected
          and pages.size == max(expected.size.ceil_div(limit), 1)
      }
    }

    expect inspector.get("/offcuts?order=O1").json_at("items.0.piece")
      == length(1_999, 2_999).finish()
    expect not inspector.get("/offcuts").body.contains("piece")
    expect shelf(inspector.get("/offcuts?limit=1&from=nonsense")) == ["R0/1"]
    expect inspector.get("/offcuts?order=O2").status() == 404
  })
}

test "an offcut with a flaw is listed with the short piece before it" {
  with_server(() => {
    clerk = shop_with_roll([stretch(0, 2_000, flaw("SLUB", 990, 1_030))])
    _ = set_aside(clerk, 0, 1_000)
    expect set_aside(clerk, 1_000, 2_001).text_at("error") == "not_inspected"
    expect place(clerk, "O1", with_shorts(strict(1, 1_000), 1, 500)).status() == 201
    expect clerk.get("/offcuts?order=O1").json_at("items.0.piece") == length(0, 990).finish()
    expect cut(clerk, "O1", 0, 1_000, offcut: 1).text_at("error") == "too_many_points"
  })
}

test "sound cloth before a hole is set aside, sold to a later order, and used up" {
  with_server(() => {
    clerk = shop_with_roll([stretch(0, 9_000, flaw("HOLE", 2_950, 2_953))])
    expect place(clerk, "O1", strict(5, 3_000)).status() == 201
    expect next_step(clerk) == `{"action":"remove","from_cm":0,"to_cm":2953}`
    _ = set_shortest_offcut(clerk, "500")
    expect follow_plan(clerk)
      == ["set_aside 0-2950", "remove 2950-2953", "cut 2953-5953", "cut 5953-8953"]
    expect balance(clerk) == [6_000, 3, 2_997, 2_950]
    expect next_step(clerk) == `{"action":"keep","from_cm":8953,"to_cm":9000}`

    expect place(clerk, "O2", strict(3, 1_200)).status() == 201
    found = clerk.get("/offcuts?order=O2")
    expect shelf(found) == ["R1/1"] and found.json_at("items.0.piece") == length(0, 1_200).finish()
    expect shelf(clerk.get("/offcuts?order=O1")).is_empty()
    expect follow_plan(clerk, offcut: 1) == ["cut 0-1200", "cut 1200-2400"]
    labels = clerk.get("/orders/O2/labels")
    for at in 0..2 {
      expect labels.int_at("labels.{at}.cut_number") == 5 + at
      expect labels.int_at("labels.{at}.offcut") == 1
    }

    expect clerk.get("/offcuts").json_at("items.0.span") == length(2_400, 2_950).finish()
    expect balance(clerk) == [8_400, 3, 597, 550]
    expect next_step(clerk, offcut: 1) == `{"action":"keep","from_cm":2400,"to_cm":2950}`

    again = cut(clerk, "O2", 1_200, 2_400, offcut: 1)
    expect again.text_at("error") == "already_cut"
    expect remove(clerk, 2_500, 2_600, offcut: 1).text_at("error") == "not_at_loose_end"
    past_its_end = remove(clerk, 2_400, 2_951, offcut: 1)
    expect past_its_end.status() == 409 and past_its_end.text_at("error") == "outside_offcut"
    expect remove(clerk, 2_400, 2_950).text_at("error") == "already_cut"
    expect remove(clerk, 2_400, 2_950, offcut: 2).status() == 404
    expect remove(clerk, 2_400, 2_950, offcut: 1).status() == 200
    expect balance(clerk) == [8_400, 553, 47, 0]
    expect shelf(clerk.get("/offcuts?fabric=LAWN")).is_empty()
    expect next_step(clerk, offcut: 1) == `{"action":"done"}`
    expect clerk.get("/rolls/R1/claim").int_at("waste.size") == 2
  })
}

test "a head in another shade is set aside, and can't then be cut for the same order" {
  with_server(() => {
    clerk = shop_with_roll([stretch(0, 1_000), stretch(1_000, 11_000, shade: "B")])
    expect set_shortest_offcut(clerk, "500").status() == 200
    expect place(clerk, "O1", in_one_shade(strict(11, 1_000))).status() == 201
    expect set_aside(clerk, 0, 1_001).text_at("error") == "mixed_shades"
    in_b = List.filled_by(10, at => "cut {1_000 * (at + 1)}-{1_000 * (at + 2)}")
    steps = follow_plan(clerk)
    expect steps[0] == "set_aside 0-1000" and steps[1..] == in_b

    expect shelf(clerk.get("/offcuts?order=O1")).is_empty()
    expect cut(clerk, "O1", 0, 1_000, offcut: 1).text_at("error") == "wrong_shade"
  })
}

test "narrow cloth is set aside, and still counts against the mill" {
  with_server(() => {
    reports = [stretch(0, 9_000, width_cm: 109), stretch(9_000, 10_000, width_cm: 112)]
    clerk = shop_with_roll(reports, ticket_width_cm: 110)
    expect set_shortest_offcut(clerk, "500").status() == 200
    expect place(clerk, "O1", Terms { ..strict(1, 1_000), min_width_cm: 110 }).status() == 201
    expect follow_plan(clerk) == ["set_aside 0-9000", "cut 9000-10000"]

    evidence = clerk.get("/rolls/R1/claim")
    expect evidence.json_at("grounds") == `["narrow_width"]`
    expect evidence.int_at("narrow_cm") == 9_000 and evidence.int_at("waste.size") == 0
  })
}
