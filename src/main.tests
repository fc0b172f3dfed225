// These tests run the real server on a simulated network, disk and clock.
import tasks
import server/access_test { Customer }
import server/request_search
import server/scenarios { Reply, TestClient, anonymous, as_user, kill, start, wait }
import ./order { Terms }
import ./samples { strict, with_shorts }
import ./scenes/shop {
  add_flaw, add_order, add_roll, advice, balance, claimed, first_tag, flaw, follow_advice,
  follow_plan, four_points, hire, in_shade, lawn_ticket, length, log_in, next_step, offered_cm,
  open_shop, piece, place, readme_points, remove, report, rewind, set_aside, set_shortest_offcut,
  shelf, shop_with_holed_offcut, shop_with_report, shop_with_roll, specks, tagged, usual_terms,
  with_server,
}
import ./shop_model

with scenarios

test "every version of the points table survives a crash" {
  with_server(() => {
    owner = log_in("omar")
    expect owner.get("/points-table").status() == 404
    expect anonymous().put("/points-table", four_points).status() == 401
    expect owner.put("/points-table", four_points).int_at("version") == 1
    expect owner.put("/points-table", `{"bands":[{"kind":"hole","points":4}]}`).status() == 400
    expect owner.put("/points-table", `{"bands":[{"kind":"HOLE","points":9}]}`).status() == 200

    kill()
    start([])
    expect owner.get("/points-table").int_at("bands.0.points") == 9
    expect owner.get("/points-table?version=1").int_at("bands.size") == 3
  })
}

test "only the owner hires, and only a clerk or the owner sets the points" {
  with_server(() => {
    (clerk, inspector) = (hire("sana", :clerk), hire("bilal", :inspector))
    expect clerk.put("/points-table", four_points).status() == 200
    expect inspector.put("/points-table", four_points).status() == 403
    expect inspector.get("/points-table").status() == 200

    friend = `{"name":"zia","password":"zia password","role":"inspector"}`
    expect clerk.post("/staff", friend).status() == 403
  })
}

test "someone who is dismissed is shut out at once, and the owner can't dismiss themselves" {
  with_server(() => {
    (owner, inspector) = (log_in("omar"), hire("bilal", :inspector))
    staff = owner.get("/staff")
    expect owner.delete("/staff/{staff.text_at("staff.0.id")}").status() == 403
    expect owner.delete("/staff/{staff.text_at("staff.1.id")}").status() == 204
    expect inspector.get("/points-table").status() == 401
  })
}

test "a partner who leaves can be dismissed" {
  with_server(() => {
    (owner, partner) = (log_in("omar"), hire("zia", :owner))
    expect owner.delete("/staff/{owner.get("/staff").text_at("staff.1.id")}").status() == 204
    expect partner.get("/staff").status() == 401
  })
}

test "whoever can be hired can be shut out, but only by an owner" {
  with_server(() => {
    (role, by_role) = (each(Role.all), each(Role.all))
    (leaver, colleague) = (hire("zia", role), hire("sana", by_role))
    id = log_in("omar").get("/staff").text_at("staff.1.id")
    expect leaver.delete("/staff/{id}").status() == 403

    is_owner = by_role is :owner
    expect colleague.delete("/staff/{id}").status() == if is_owner { 204 } else { 403 }
    expect leaver.get("/orders").status() == if is_owner { 401 } else { 200 }
    expect anonymous().post("/login", "name=zia&password=zia+password", :form).status()
      == if is_owner { 403 } else { 200 }
  })
}

test "of two owners who dismiss each other at once, one is left" {
  with_server(() => {
    owners = [log_in("omar"), hire("zia", :owner)]
    staff = owners[0].get("/staff")
    _ = simulate(only: [], () => tasks.map_index(2, i => {
      owners[i].delete("/staff/{staff.text_at("staff.{1 - i}.id")}")
    }))

    expect [owners[0].get("/staff").status(), owners[1].get("/staff").status()].sorted()
      == [200, 401]
  })
}

test "a new password ends the old one and its sessions" {
  with_server(() => {
    inspector = hire("bilal", :inspector)
    change = `{"old_password":"bilal password","password":"known to bilal alone"}`
    expect inspector.post("/password", change).status() == 200
    expect inspector.get("/points-table").status() == 401
    expect anonymous().post("/login", "name=bilal&password=bilal+password", :form).status() == 401
  })
}

test "a flaw keeps the points that it was given when it was reported" {
  with_server(() => {
    (clerk, inspector) = open_shop()
    expect inspector.post("/rolls/R1/reports", report(0, 500, flaw("HOLE", 10, 12))).status() == 200
    expect clerk.put("/points-table", `{"bands":[{"kind":"HOLE","points":9}]}`).status() == 200
    _ = inspector.post("/rolls/R1/reports", report(500, 900, flaw("HOLE", 600, 602)))

    roll = clerk.get("/rolls/R1")
    expect roll.int_at("measured_cm") == 900 and roll.text_at("stretches.1.seen.by") == "bilal"
    expect roll.int_at("flaws.0.points") == 4 and roll.int_at("flaws.0.table_version") == 1
    expect roll.int_at("flaws.1.points") == 9 and roll.int_at("flaws.1.table_version") == 2
  })
}

test "every flaw that's sent is stored, with its size across and all of its length" {
  with_server(() => {
    (_, inspector) = open_shop()
    wide = `{"kind":"SLUB","from_cm":10,"to_cm":11,"across_cm":8}`
    flaws = [wide, flaw("SLUB", 50, 251), flaw("SLUB", 20, 27), flaw("SLUB", 20, 27)]
    expect inspector.post("/rolls/R1/reports", report(0, 500, flaws.join(","))).status() == 200
    expect inspector.post("/rolls/R1/flaws", wide).status() == 200

    roll = inspector.get("/rolls/R1")
    stored = List.filled_by(roll.int_at("flaws.size"), at => {
      ["span.from_cm", "span.to_cm", "points"].map(field => roll.int_at("flaws.{at}.{field}"))
    })

    expect stored == [
      [10, 11, 4],
      [50, 150, 4],
      [150, 250, 4],
      [250, 251, 4],
      [20, 27, 1],
      [20, 27, 1],
      [10, 11, 4],
    ]
  })
}

test "a report that can't be scored leaves its cloth uninspected" {
  with_server(() => {
    (_, inspector) = open_shop()
    for (body, status) in [
      (report(0, 500, flaw("STAIN", 10, 12)), 409),
      (report(0, 500, flaw("HOLE", 499, 501)), 409),
      (report(0, 500, flaw("HOLE", 10, 10)), 400),
      (report(0, 500, shade: "a"), 400),
      (report(0, 500).replace("500", "500.5"), 400),
      (report(0, 0), 400),
    ] {
      expect inspector.post("/rolls/R1/reports", body).status() == status
    }

    expect inspector.get("/rolls/R1").int_at("measured_cm") == 0
  })
}

test "a report with a flaw outside its stretch is refused whole" {
  with_server(() => {
    (_, inspector) = open_shop()
    _ = inspector.post("/rolls/R1/reports", report(0, 2_000))
    before = inspector.get("/rolls/R1").body
    for flaws in [
      flaw("HOLE", 250, 253),
      [flaw("HOLE", 2_500, 2_503), flaw("HOLE", 1_997, 2_000)].join(","),
    ] {
      refusal = inspector.post("/rolls/R1/reports", report(2_000, 3_000, flaws))
      expect refusal.status() == 409 and refusal.text_at("error") == "flaw_outside_report"
      expect inspector.get("/rolls/R1").body == before
    }

    running_in = report(2_000, 3_000, flaw("HOLE", 1_999, 2_002))
    expect inspector.post("/rolls/R1/reports", running_in).status() == 200
    expect inspector.post("/rolls/R1/flaws", flaw("HOLE", 250, 253)).status() == 200
  })
}

test "a report that's wrong in another way too is refused for that" {
  with_server(() => {
    (_, inspector) = open_shop()
    _ = inspector.post("/rolls/R1/reports", report(0, 2_000))
    _ = inspector.post("/rolls/R1/waste", `{"from_cm":0,"to_cm":100}`)
    typo = flaw("HOLE", 250, 253)
    for (body, code) in [
      (report(2_001, 3_000, typo), "not_next_stretch"),
      (report(2_000, 3_000, flaw("HOLE", 50, 53)), "already_cut"),
      (report(2_000, 3_000, flaw("HOLE", 3_000, 3_003)), "not_inspected"),
      (report(2_000, 3_000, "{typo},{flaw("STAIN", 2_500, 2_503)}"), "not_in_points_table"),
      (report(2_000, 300_000, "{typo},{flaw("SLUB", 2_000, 202_000)}"), "roll_is_full"),
    ] {
      expect inspector.post("/rolls/R1/reports", body).text_at("error") == code
    }
  })
}

test "only a clerk enters a roll, once, and rolls are listed in pages" {
  with_server(() => {
    (clerk, inspector) = open_shop()
    expect add_roll(inspector, "R2").status() == 403
    expect add_roll(clerk, "R1").text_at("error") == "id_taken"
    expect inspector.post("/rolls/R2/reports", report(0, 500)).status() == 404
    expect add_roll(clerk, "R2").status() == 201
    next = clerk.get("/rolls?limit=1").text_at("next")
    expect clerk.get("/rolls?from={next}").text_at("items.0.id") == "R2"
  })
}

test "only a clerk places and closes an order" {
  with_server(() => {
    (clerk, inspector) = open_shop()
    expect add_order(inspector, "O1").status() == 403
    expect add_order(clerk, "O1").text_at("status") == "open"
    expect add_order(clerk, "O1").text_at("error") == "id_taken"
    expect inspector.post("/orders/O1/close", "").status() == 403
    expect clerk.post("/orders/O1/close", "").status() == 200
    expect inspector.get("/orders").text_at("items.0.status") == "closed"
  })
}

test "terms that contradict themselves are refused" {
  with_server(() => {
    owner = log_in("omar")
    for ending in [`false, "shade": "A"`, `true, "short_pieces": {"count": 1, "min_cm": 1000}`] {
      expect add_order(owner, "O1", usual_terms.replace("true", ending)).status() == 400
    }
  })
}

test "of two inspectors who start one order in different shades at once, only one succeeds" {
  with_server(() => {
    (clerk, inspector) = open_shop()
    _ = add_order(clerk, "O1")
    _ = add_roll(clerk, "R2")
    _ = inspector.post("/rolls/R1/reports", report(0, 1_000))
    _ = inspector.post("/rolls/R2/reports", report(0, 1_000, shade: "B"))
    replies = simulate(only: [], () => tasks.map_index(2, i => {
      inspector.post("/rolls/R{i + 1}/pieces", piece("O1", 0, 1_000))
    }))

    expect replies.count(reply => reply.status() == 201) == 1
    expect replies.any(reply => reply.contains("wrong_shade"))
    expect clerk.get("/rolls/R1").int_at("pieces_cm") + clerk.get("/rolls/R2").int_at("pieces_cm")
      == 1_000
  })
}

test "cloth that two orders want at once is cut for only one" {
  with_server(() => {
    (clerk, inspector) = open_shop()
    for id in ["O0", "O1"] { _ = add_order(clerk, id) }
    _ = inspector.post("/rolls/R1/reports", report(0, 2_000))
    statuses = simulate(only: [], () => tasks.map_index(2, i => {
      inspector.post("/rolls/R1/pieces", piece("O{i}", 0, 1_000)).status()
    }))

    expect statuses.has(201) and statuses.has(409)
  })
}

test "whatever fails, a cut is in both its roll and its order or in neither, and is made once" {
  with_server(() => {
    (clerk, inspector) = open_shop()
    _ = add_order(clerk, "O1")
    _ = inspector.post("/rolls/R1/reports", report(0, 2_500))
    retrying = inspector.with_header("idempotency-key", "cut-1")
    reply = simulate(() => retrying.post("/rolls/R1/pieces", piece("O1", 0, 1_000)))

    saved_cm = clerk.get("/rolls/R1").int_at("pieces_cm")
    expect clerk.get("/orders/O1").int_at("supplied_cm") == saved_cm
    if reply.end is :status(201) { expect saved_cm == 1_000 }

    expect retrying.post("/rolls/R1/pieces", piece("O1", 0, 1_000)).status() == 201
    roll = inspector.post("/rolls/R1/waste", `{"from_cm":1000,"to_cm":1100}`)
    expect roll.int_at("pieces_cm") == 1_000 and roll.int_at("waste_cm") == 100
    expect roll.int_at("remainder_cm") == 1_400 and roll.int_at("measured_cm") == 2_500
  })
}

test "a missed flaw stops a cut, and a mistaken one can be taken back" {
  with_server(() => {
    (clerk, inspector) = open_shop()
    _ = add_order(clerk, "O1")
    _ = inspector.post("/rolls/R1/reports", report(0, 2_000))
    expect inspector.post("/rolls/R1/flaws", flaw("HOLE", 700, 702)).status() == 200
    expect inspector.post("/rolls/R1/pieces", piece("O1", 0, 1_000)).contains("too_many_points")

    expect inspector.post("/rolls/R1/rewind", `{"at_cm":700}`).int_at("measured_cm") == 700
    expect inspector.post("/rolls/R1/pieces", piece("O1", 0, 1_000)).contains("not_inspected")
    _ = inspector.post("/rolls/R1/reports", report(700, 2_000))
    expect inspector.post("/rolls/R1/pieces", piece("O1", 0, 1_000)).status() == 201
  })
}

test "a correction doesn't count a flaw twice against the mill" {
  with_server(() => {
    (clerk, inspector) = open_shop()
    _ = clerk.put("/rolls/R1/ticket", lawn_ticket.replace("10000", "2000"))
    slub = flaw("SLUB", 990, 1_030)
    _ = inspector.post("/rolls/R1/reports", report(0, 2_000, slub))
    expect offered_cm(rewind(inspector, 1_000)) == 990
    expect inspector.get("/rolls/R1").int_at("measured_cm") == 2_000

    expect rewind(inspector, 990).status() == 200
    expect inspector.post("/rolls/R1/reports", report(990, 2_000, slub)).status() == 200
    expect inspector.post("/rolls/R1/end", `{"at_cm":2000}`).status() == 200
    evidence = clerk.get("/rolls/R1/claim")
    expect evidence.int_at("flaws.size") == 1 and evidence.int_at("points") == 4
    expect evidence.json_at("grounds") == "[]"
  })
}

test "a rewind doesn't part a running flaw between its meters, even after a restart" {
  with_server(() => {
    (clerk, inspector) = open_shop()
    flaws = [flaw("SLUB", 800, 1_100), flaw("HOLE", 795, 805)]
    _ = inspector.post("/rolls/R1/reports", report(0, 2_000, flaws.join(",")))

    kill()
    start([])
    for at_cm in [1_000, 800] { expect offered_cm(rewind(inspector, at_cm)) == 795 }
    expect rewind(inspector, 1_100).status() == 200
    expect clerk.get("/rolls/R1/claim").int_at("points") == 16
  })
}

test "a rewind to the loose end may part a flaw" {
  with_server(() => {
    (clerk, inspector) = open_shop()
    _ = inspector.post("/rolls/R1/reports", report(0, 2_000, flaw("SLUB", 990, 1_030)))
    _ = inspector.post("/rolls/R1/waste", `{"from_cm":0,"to_cm":1000}`)
    expect rewind(inspector, 995).text_at("error") == "already_cut"
    expect offered_cm(rewind(inspector, 1_010)) == 1_000
    expect rewind(inspector, 1_000).status() == 200
    expect clerk.get("/rolls/R1/claim").int_at("points") == 4
  })
}

test "only a clerk corrects a ticket" {
  with_server(() => {
    (clerk, inspector) = open_shop()
    ticket = lawn_ticket.replace("Indus", "Ravi")
    expect inspector.put("/rolls/R1/ticket", ticket).status() == 403
    expect clerk.put("/rolls/R1/ticket", ticket).text_at("ticket.mill") == "Ravi"
  })
}

test "the advice leads an inspector along a roll" {
  with_server(() => {
    (clerk, inspector) = open_shop()
    _ = add_order(clerk, "O1")
    expect next_step(inspector) == `{"action":"inspect","to_cm":1000}`
    _ = inspector.post("/rolls/R1/reports", report(0, 1_500, flaw("HOLE", 90, 100)))
    expect next_step(inspector) == `{"action":"remove","from_cm":0,"to_cm":100}`
    _ = inspector.post("/rolls/R1/waste", `{"from_cm":0,"to_cm":100}`)
    expect next_step(inspector) == `{"action":"cut","order":"O1","from_cm":100,"to_cm":1100}`
    _ = inspector.post("/rolls/R1/pieces", piece("O1", 100, 1_100))
    _ = inspector.post("/rolls/R1/end", `{"at_cm":1500}`)
    expect next_step(inspector) == `{"action":"keep","from_cm":1100,"to_cm":1500}`
  })
}

test "the advice is for the oldest open order in the roll's fabric" {
  with_server(() => {
    (clerk, inspector) = open_shop()
    _ = add_order(clerk, "A", usual_terms.replace("LAWN", "SILK"))
    for id in ["B", "D", "C"] {
      wait(1s)
      _ = add_order(clerk, id)
    }

    _ = clerk.post("/orders/B/close", "")
    _ = inspector.post("/rolls/R1/reports", report(0, 2_000))
    expect inspector.get("/rolls/R1/advice").text_at("next.order") == "D"
  })
}

test "a piece has the same label when it's cut, under its roll and under its order" {
  with_server(() => {
    (clerk, inspector) = open_shop()
    _ = add_order(clerk, "O1")
    _ = inspector.post("/rolls/R1/reports", report(0, 1_500, flaw("SLUB", 300, 305)))
    _ = inspector.post("/rolls/R1/waste", `{"from_cm":0,"to_cm":100}`)
    label = inspector.post("/rolls/R1/pieces", piece("O1", 100, 1_100))
    expect label.int_at("cut_number") == 2 and label.int_at("points") == 1

    _ = inspector.post("/rolls/R1/rewind", `{"at_cm":1100}`)
    kill()
    start([])
    for path in ["/rolls/R1/labels", "/orders/O1/labels"] {
      expect clerk.get(path).body == "\{\"labels\":[{label.body}]}"
    }

    expect clerk.get("/rolls/R1/labels/2").body.contains("Noor &amp; Sons")
    for cut_number in [0, 1, 3] {
      expect clerk.get("/rolls/R1/labels/{cut_number}").status() == 404
    }
  })
}

test "a claim shows the points table that scored the flaws, and not a later one" {
  with_server(() => {
    (clerk, inspector) = open_shop()
    _ = inspector.post("/rolls/R1/reports", report(0, 1_500, flaw("HOLE", 90, 100)))
    _ = inspector.post("/rolls/R1/end", `{"at_cm":1500}`)
    _ = clerk.put("/points-table", `{"bands":[{"kind":"HOLE","points":9}]}`)

    evidence = clerk.get("/rolls/R1/claim")
    expect evidence.json_at("grounds") == `["short_length","too_many_points"]`
    expect evidence.int_at("shortage_cm") == 8_500 and evidence.int_at("points") == 4
    expect evidence.int_at("points_tables.size") == 1
    expect evidence.int_at("points_tables.0.version") == 1
  })
}

test "an offcut gets a tag, stays in the remainder, and is treated as cut cloth" {
  with_server(() => {
    (_, inspector) = open_shop()
    _ = inspector.post("/rolls/R1/reports", report(0, 2_000, flaw("SLUB", 990, 1_030)))
    tag = set_aside(inspector, 0, 1_000)
    expect tag.status() == 201
    expect tag.body
      == """
        \{"roll":"R1","cut_number":1,"fabric":"LAWN","span":\{"from_cm":0,"to_cm":1000},
        "length_cm":1000,"width_cm":100,"shade":"A","points":4,
        "flaws":[\{"kind":"SLUB","from_cm":990,"to_cm":1000,"points":4}]}
        """.replace("\n", "")

    expect balance(inspector) == [0, 0, 2_000, 1_000]
    expect rewind(inspector, 500).text_at("error") == "already_cut"
    running_in = report(2_000, 3_000, flaw("HOLE", 999, 2_001))
    expect inspector.post("/rolls/R1/reports", running_in).text_at("error") == "already_cut"

    printed = inspector.get("/rolls/R1/labels/1").body
    expect printed.contains("OFFCUT") and printed.contains("SLUB at 9.90 m")
    expect inspector.get("/rolls/R1/labels").int_at("labels.size") == 0
    evidence = inspector.get("/rolls/R1/claim")
    expect evidence.int_at("waste.size") == 0 and evidence.int_at("balance.offcuts_cm") == 1_000
  })
}

test "setting aside is refused as a removal is, or else for a change of shade" {
  with_server(() => {
    (_, inspector) = open_shop()
    _ = inspector.post("/rolls/R1/reports", report(0, 1_000))
    _ = inspector.post("/rolls/R1/reports", report(1_000, 2_000, shade: "B"))
    expect set_aside(inspector, 0, 1).status() == 201
    for (from_cm, to_cm, code) in [
      (0, 1_001, "already_cut"),
      (2, 1_001, "not_at_loose_end"),
      (1, 2_001, "not_inspected"),
      (1, 1_001, "mixed_shades"),
    ] {
      expect set_aside(inspector, from_cm, to_cm).text_at("error") == code
    }

    expect set_aside(inspector, 1, 1_000, roll: "R2").status() == 404
    expect balance(inspector) == [0, 0, 2_000, 1]
  })
}

test "an offcut is cut from its own loose end until it's used up" {
  with_server(() => {
    (clerk, inspector) = open_shop()
    _ = add_order(clerk, "O1")
    _ = inspector.post("/rolls/R1/reports", report(0, 4_000, flaw("SLUB", 1_200, 1_205)))
    _ = remove(inspector, 0, 100)
    _ = set_aside(inspector, 100, 1_500)
    expect not inspector.post("/rolls/R1/pieces", piece("O1", 1_500, 2_500)).contains("offcut")
    label = inspector.post("/rolls/R1/pieces", piece("O1", 100, 1_100, offcut: 2))
    expect label.int_at("cut_number") == 4 and label.int_at("offcut") == 2
    expect inspector.get("/rolls/R1/labels/4").body.contains("from offcut R1/2")
    expect inspector.get("/rolls/R1/labels/2").body.contains("SLUB at 1.00 m")
    expect balance(inspector) == [2_000, 100, 1_900, 400]

    for offcut in [-1, 0, 1, 3, 5] {
      expect remove(inspector, 1_100, 1_500, offcut).status() == 404
    }

    expect remove(inspector, 1_100, 1_500, offcut: 2).status() == 200
    expect remove(inspector, 1_500, 1_501, offcut: 2).text_at("error") == "outside_offcut"
    expect balance(inspector) == [2_000, 500, 1_500, 0]
    expect inspector.get("/rolls/R1/labels/2").status() == 404
    expect inspector.get("/rolls/R1/claim").int_at("waste.1.points") == 1

    _ = rewind(inspector, 2_500)
    kill()
    start([])
    expect clerk.get("/orders/O1/labels").json_at("labels.1") == label.body
  })
}

test "offcuts are listed by roll and cut number, in pages, for a fabric or an order" {
  with_server(() => {
    (clerk, inspector) = open_shop()
    _ = add_order(clerk, "O1")
    for id in ["R1-A", "R0"] { _ = add_roll(clerk, id) }
    _ = clerk.put("/rolls/R0/ticket", lawn_ticket.replace("LAWN", "SILK"))
    for roll in ["R1-A", "R1", "R0"] {
      _ = inspector.post("/rolls/{roll}/reports", report(0, 3_000))
      for (from_cm, to_cm) in [(0, 1_000), (1_000, 1_999), (1_999, 3_000)] {
        _ = set_aside(inspector, from_cm, to_cm, roll)
      }
    }

    _ = remove(inspector, 0, 1_000, offcut: 1)
    lists: List<(Text, List<Text>)> = [
      ("", ["R0/1", "R0/2", "R0/3", "R1/2", "R1/3", "R1-A/1", "R1-A/2", "R1-A/3"]),
      ("fabric=LAWN", ["R1/2", "R1/3", "R1-A/1", "R1-A/2", "R1-A/3"]),
      ("order=O1", ["R1/3", "R1-A/1", "R1-A/3"]),
      ("order=O1&fabric=SILK", []),
    ]
    for (query, expected) in lists {
      for limit in 1..=4 {
        var page = inspector.get("/offcuts?limit={limit}&{query}")
        var pages: List<List<Text>> = [shelf(page)]
        while page.json_at("next") != "null" {
          page = inspector.get("/offcuts?limit={limit}&{query}&from={page.text_at("next")}")
          pages.push(shelf(page))
        }

        expect pages.flat_map(it => it) == expected
          and pages.size == max(expected.size.ceil_div(limit), 1)
      }
    }

    expect inspector.get("/offcuts?order=O1").json_at("items.0.piece")
      == length(1_999, 2_999).finish()
    expect not inspector.get("/offcuts").body.contains("piece")
    expect shelf(inspector.get("/offcuts?limit=1&from=nonsense")) == ["R0/1"]
    expect inspector.get("/offcuts?order=O2").status() == 404
  })
}

test "a roll and its offcut each have their own advice" {
  with_server(() => {
    (clerk, inspector) = open_shop()
    _ = add_order(clerk, "O1")
    _ = inspector.post("/rolls/R1/reports", report(0, 1_500, flaw("HOLE", 90, 100)))
    _ = set_aside(inspector, 0, 1_500)
    expect next_step(inspector) == `{"action":"inspect","to_cm":2500}`
    expect next_step(inspector, offcut: 1) == `{"action":"remove","from_cm":0,"to_cm":100}`
    _ = inspector.post("/rolls/R1/end", `{"at_cm":1500}`)
    expect next_step(inspector) == `{"action":"done"}`

    _ = remove(inspector, 0, 1_000, offcut: 1)
    expect next_step(inspector, offcut: 1) == `{"action":"keep","from_cm":1000,"to_cm":1500}`
    for number in [0, 2, 3] {
      expect inspector.get("/rolls/R1/advice?offcut={number}").status() == 404
    }
  })
}

test "an offcut that doesn't exist gets 404 before any refusal" {
  with_server(() => {
    (clerk, inspector) = open_shop()
    _ = add_order(clerk, "O1", usual_terms.replace("LAWN", "SILK"))
    expect inspector.post("/rolls/R1/pieces", piece("O1", 5, 6, offcut: 1)).status() == 404
  })
}

test "of a piece and a removal from one offcut at once, only one is made" {
  with_server(() => {
    (clerk, inspector) = open_shop()
    _ = add_order(clerk, "O1")
    _ = inspector.post("/rolls/R1/reports", report(0, 2_000))
    _ = set_aside(inspector, 0, 2_000)
    replies = simulate(only: [], () => tasks.map_index(2, i => {
      if i == 0 { return remove(inspector, 0, 1_000, offcut: 1) }
      inspector.post("/rolls/R1/pieces", piece("O1", 0, 1_000, offcut: 1))
    }))

    expect replies.count(reply => reply.contains("already_cut")) == 1
    expect balance(inspector)[2..] == [1_000, 1_000]
  })
}

test "the shortest offcut starts as null, and a clerk sets it to a length or to null" {
  with_server(() => {
    (clerk, inspector) = open_shop()
    expect inspector.get("/settings").body == `{"shortest_offcut_cm":null}`
    for cm in ["1", "null", "500000"] {
      expect set_shortest_offcut(clerk, cm).json_at("shortest_offcut_cm") == cm
      expect inspector.get("/settings").json_at("shortest_offcut_cm") == cm
    }

    for cm in ["0", "500001", "1.5"] { expect set_shortest_offcut(clerk, cm).status() == 400 }
    expect clerk.put("/settings", `{}`).status() == 400
    expect inspector.get("/settings").int_at("shortest_offcut_cm") == 500_000
  })
}

test "an offcut is made once, and follows its ticket's fabric past a restart, like the setting" {
  with_server(() => {
    (clerk, inspector) = open_shop()
    _ = set_shortest_offcut(clerk, "500")
    _ = inspector.post("/rolls/R1/reports", report(0, 2_000))
    retrying = inspector.with_header("idempotency-key", "offcut-1")
    _ = simulate(() => set_aside(retrying, 0, 300))
    expect set_aside(retrying, 0, 300).int_at("cut_number") == 1
    expect clerk.put("/rolls/R1/ticket", lawn_ticket.replace("LAWN", "SILK")).status() == 200

    kill()
    start([])
    expect shelf(clerk.get("/offcuts")) == ["R1/1"]
    expect clerk.get("/offcuts?fabric=SILK").text_at("items.0.fabric") == "SILK"
    expect shelf(clerk.get("/offcuts?fabric=LAWN")).is_empty()
    expect set_shortest_offcut(inspector, "600").status() == 403
    expect clerk.get("/settings").int_at("shortest_offcut_cm") == 500
  })
}

test "clean cloth before a hole is set aside, sold to a later order, and used up" {
  with_server(() => {
    clerk = shop_with_roll([report(0, 9_000, flaw("HOLE", 2_950, 2_953))], 9_000)
    place(clerk, "O1", strict(5, 3_000))
    _ = set_shortest_offcut(clerk, "null")
    expect next_step(clerk) == `{"action":"remove","from_cm":0,"to_cm":2953}`
    _ = set_shortest_offcut(clerk, "500")
    expect follow_plan(clerk)
      == ["set_aside 0-2950", "remove 2950-2953", "cut 2953-5953", "cut 5953-8953"]
    expect balance(clerk) == [6_000, 3, 2_997, 2_950]
    expect next_step(clerk) == `{"action":"keep","from_cm":8953,"to_cm":9000}`

    place(clerk, "O2", strict(3, 1_200))
    found = clerk.get("/offcuts?order=O2")
    expect shelf(found) == ["R1/1"] and found.json_at("items.0.piece") == length(0, 1_200).finish()
    expect shelf(clerk.get("/offcuts?order=O1")).is_empty()
    expect follow_plan(clerk, offcut: 1) == ["cut 0-1200", "cut 1200-2400"]
    labels = clerk.get("/orders/O2/labels")
    for at in 0..2 {
      expect labels.int_at("labels.{at}.cut_number") == 5 + at
      expect labels.int_at("labels.{at}.offcut") == 1
    }

    expect clerk.get("/offcuts").json_at("items.0.span") == length(2_400, 2_950).finish()
    expect balance(clerk) == [8_400, 3, 597, 550]
    expect next_step(clerk, offcut: 1) == `{"action":"keep","from_cm":2400,"to_cm":2950}`

    again = clerk.post("/rolls/R1/pieces", piece("O2", 1_200, 2_400, offcut: 1))
    expect again.text_at("error") == "already_cut"
    expect remove(clerk, 2_500, 2_600, offcut: 1).text_at("error") == "not_at_loose_end"
    past_its_end = remove(clerk, 2_400, 2_951, offcut: 1)
    expect past_its_end.status() == 409 and past_its_end.text_at("error") == "outside_offcut"
    expect remove(clerk, 2_400, 2_950).text_at("error") == "already_cut"
    expect remove(clerk, 2_400, 2_950, offcut: 2).status() == 404
    expect remove(clerk, 2_400, 2_950, offcut: 1).status() == 200
    expect balance(clerk) == [8_400, 553, 47, 0]
    expect shelf(clerk.get("/offcuts?fabric=LAWN")).is_empty()
    expect next_step(clerk, offcut: 1) == `{"action":"done"}`
    expect clerk.get("/rolls/R1/claim").int_at("waste.size") == 2
  })
}

test "a head in another shade is set aside, and can't then be cut for the same order" {
  with_server(() => {
    clerk = shop_with_roll([report(0, 1_000), report(1_000, 11_000, shade: "B")], 11_000)
    place(clerk, "O1", Terms { ..strict(11, 1_000), one_shade: true })
    expect set_aside(clerk, 0, 1_001).text_at("error") == "mixed_shades"
    in_b = List.filled_by(10, at => "cut {1_000 * (at + 1)}-{1_000 * (at + 2)}")
    steps = follow_plan(clerk)
    expect steps[0] == "set_aside 0-1000" and steps[1..] == in_b

    expect shelf(clerk.get("/offcuts?order=O1")).is_empty()
    expect clerk.post("/rolls/R1/pieces", piece("O1", 0, 1_000, offcut: 1)).text_at("error")
      == "wrong_shade"
  })
}

test "narrow cloth is set aside, and still counts against the mill" {
  with_server(() => {
    reports = [report(0, 9_000, width_cm: 109), report(9_000, 10_000, width_cm: 112)]
    clerk = shop_with_roll(reports, 10_000, width_cm: 110)
    place(clerk, "O1", Terms { ..strict(1, 1_000), min_width_cm: 110 })
    expect follow_plan(clerk) == ["set_aside 0-9000", "cut 9000-10000"]

    evidence = clerk.get("/rolls/R1/claim")
    expect evidence.json_at("grounds") == `["narrow_width"]`
    expect evidence.int_at("narrow_cm") == 9_000 and evidence.int_at("waste.size") == 0
  })
}

test "an offcut with a flaw is listed with the short piece before it" {
  with_server(() => {
    clerk = shop_with_roll([report(0, 2_000, flaw("SLUB", 990, 1_030))], 2_000)
    _ = set_aside(clerk, 0, 1_000)
    expect set_aside(clerk, 1_000, 2_001).text_at("error") == "not_inspected"
    place(clerk, "O1", with_shorts(strict(1, 1_000), 1, 500))
    expect clerk.get("/offcuts?order=O1").json_at("items.0.piece") == length(0, 990).finish()
    expect clerk.post("/rolls/R1/pieces", piece("O1", 0, 1_000, offcut: 1)).text_at("error")
      == "too_many_points"
  })
}

test "cloth that's under the ticket's width isn't scrapped once its order is filled" {
  (shortest, expected) = each(
    ("null", "cut 0-1000, keep 1000-10000"),
    ("3000", "cut 0-1000, set_aside 1000-9000, cut 9000-9100, keep 9100-10000"),
  )
  with_server(() => {
    clerk = shop_with_roll([report(0, 9_000, width_cm: 99), report(9_000, 10_000)], 10_000)
    _ = set_shortest_offcut(clerk, shortest)
    place(clerk, "O1", Terms { ..strict(1, 1_000), min_width_cm: 95 })
    place(clerk, "O2", strict(1, 100))
    expect follow_advice(clerk).join(", ") == expected
  })
}

test "narrow cloth is only removed for a piece that's longer" {
  (narrow_cm, expected) = each((500, "keep 0-1000"), (50, "remove 0-50, cut 50-150, keep 150-1000"))
  with_server(() => {
    clerk = shop_with_roll([report(0, narrow_cm, width_cm: 99), report(narrow_cm, 1_000)], 1_000)
    _ = set_shortest_offcut(clerk, "null")
    place(clerk, "O1", strict(1, 100))
    expect follow_advice(clerk).join(", ") == expected
  })
}

test "cloth with a slub every 9 meters isn't scrapped, since it's within its ticket" {
  (kind, shortest, expected) = each(
    ("SLUB", "null", `{"action":"keep","from_cm":0,"to_cm":19000}`),
    ("SLUB", "1000", `{"action":"keep","from_cm":0,"to_cm":19000}`),
    ("SLUB", "500", `{"action":"set_aside","from_cm":0,"to_cm":900}`),
    ("HOLE", "null", `{"action":"remove","from_cm":0,"to_cm":9000}`),
  )
  with_server(() => {
    flaws = specks(kind, List.filled_by(9, at => 900 * (at + 1)))
    clerk = shop_with_roll([report(0, 9_000, flaws, "B"), report(9_000, 19_000)], 19_000)
    _ = set_shortest_offcut(clerk, shortest)
    place(clerk, "O1", in_shade("A", 10, 1_000))
    expect next_step(clerk) == expected
  })
}

test "10 meters are only removed if they have more points than their ticket allows" {
  (slubs, expected) = each((2, "keep 0-3000"), (3, "remove 0-1000, cut 1000-2000, cut 2000-3000"))
  with_server(() => {
    flaws = specks("SLUB", [300, 600, 800][..slubs])
    clerk = shop_with_roll([report(0, 1_000, flaws, "B"), report(1_000, 3_000)], 3_000)
    _ = set_shortest_offcut(clerk, "null")
    place(clerk, "O1", in_shade("A", 2, 1_000))
    expect follow_advice(clerk).join(", ") == expected
  })
}

test "pieces that an order wants are cut on the way to longer ones, and not scrapped" {
  shortest = each("null", "3000")
  with_server(() => {
    reports = [
      report(0, 1_000, shade: "B"),
      report(1_000, 3_500, shade: "C"),
      report(3_500, 12_500),
    ]
    clerk = shop_with_roll(reports, 12_500)
    _ = set_shortest_offcut(clerk, shortest)
    place(clerk, "O1", in_shade("A", 3, 3_000))
    place(clerk, "O2", in_shade("C", 5, 500))
    steps = follow_advice(clerk)
    expect steps[0] == "remove 0-1000"
    expect steps[1..6] == List.filled_by(5, at => "cut {1_000 + 500 * at}-{1_500 + 500 * at}")
    expect steps[6..].join(", ") == "cut 3500-6500, cut 6500-9500, cut 9500-12500"
  })
}

test "an order in one shade starts in one that fills it, unless that would scrap stock" {
  head_cm = each(300, 1_200)
  with_server(() => {
    end_cm = head_cm + 3_000
    clerk = shop_with_roll([report(0, head_cm, shade: "B"), report(head_cm, end_cm)], end_cm)
    _ = set_shortest_offcut(clerk, "null")
    place(clerk, "O1", Terms { ..strict(10, 300), one_shade: true })
    cuts = List.filled_by(11, at => "cut {300 * at}-{300 * (at + 1)}")
    expect follow_advice(clerk).join(", ")
      == if head_cm == 300 {
        "remove 0-300, {cuts[1..].join(", ")}"
      } else {
        "{cuts[..4].join(", ")}, keep 1200-4200"
      }
  })
}

test "an offcut's flawless 19 meters aren't scrapped, but kept until an order wants them" {
  with_server(() => {
    clerk = shop_with_holed_offcut(1_900)
    expect follow_advice(clerk, offcut: 1) == ["keep 0-5000"]
    place(clerk, "O2", strict(1, 1_900))
    expect follow_advice(clerk, offcut: 1)
      == ["cut 0-1900", "remove 1900-1903", "cut 1903-4903", "keep 4903-5000"]
  })
}

test "a flawless length is only removed from an offcut if it's under the shortest offcut" {
  (hole_cm, shortest, expected) = each(
    (500, "500", "keep 0-5000"),
    (500, "null", "remove 0-503, cut 503-3503, keep 3503-5000"),
    (499, "500", "remove 0-502, cut 502-3502, keep 3502-5000"),
  )
  with_server(() => {
    clerk = shop_with_holed_offcut(hole_cm)
    _ = set_shortest_offcut(clerk, shortest)
    expect follow_advice(clerk, offcut: 1).join(", ") == expected
  })
}

test "a hole that's found in an offcut counts in its tag, the list, its plan and its waste" {
  with_server(() => {
    clerk = shop_with_report(3_000)
    _ = set_aside(clerk, 0, 2_000)
    place(clerk, "O1", strict(1, 1_200))
    found = clerk.get("/offcuts?order=O1")
    expect shelf(found) == ["R1/1"] and found.json_at("items.0.piece") == length(0, 1_200).finish()

    summary = clerk.get("/rolls").json_at("items.0")
    added = add_flaw(clerk, "HOLE", 700, 703)
    expect added.status() == 200 and added.body == summary
    expect first_tag(clerk) == (4, [(700, 703)])
    expect clerk.get("/rolls/R1/labels/1").body.contains("HOLE at 7.00 m")
    expect shelf(clerk.get("/offcuts?order=O1")).is_empty()
    expect clerk.post("/rolls/R1/pieces", piece("O1", 0, 1_200, offcut: 1)).text_at("error")
      == "too_many_points"
    expect follow_plan(clerk, offcut: 1) == ["remove 0-703", "cut 703-1903"]

    expect add_flaw(clerk, "SLUB", 1_950, 1_955).status() == 200
    expect clerk.get("/offcuts").json_at("items.0.span") == length(1_903, 2_000).finish()
    expect first_tag(clerk) == (1, [(47, 52)])
    expect add_flaw(clerk, "SLUB", 100, 110).status() == 200
    expect claimed(clerk) == (3, 7, [6])
    expect balance(clerk) == [1_200, 703, 1_097, 97]
  })
}

test "a flaw that's found in waste can give grounds for a claim" {
  with_server(() => {
    clerk = shop_with_report(2_000, flaw("HOLE", 100, 103))
    _ = clerk.post("/rolls/R1/end", `{"at_cm":2000}`)
    _ = remove(clerk, 0, 500)
    evidence = clerk.get("/rolls/R1/claim")
    expect evidence.int_at("points") == 4 and evidence.int_at("allowed_points") == 4
    expect evidence.json_at("grounds") == "[]"

    expect add_flaw(clerk, "SLUB", 300, 310).status() == 200
    expect claimed(clerk) == (2, 6, [6])
    expect clerk.get("/rolls/R1/claim").json_at("grounds") == `["too_many_points"]`
    expect balance(clerk) == [0, 500, 1_500, 0]
  })
}

test "a flaw that runs from waste into an offcut counts in full on both sides" {
  with_server(() => {
    clerk = shop_with_report(2_000)
    _ = remove(clerk, 0, 200)
    _ = set_aside(clerk, 200, 1_000)
    expect add_flaw(clerk, "SLUB", 150, 400).status() == 200
    expect claimed(clerk) == (3, 12, [4])
    expect first_tag(clerk) == (12, [(0, 50), (50, 150), (150, 200)])
  })
}

test "a flaw that runs from an offcut onto the roll is added once, and outlasts a restart" {
  with_server(() => {
    clerk = shop_with_report(2_000)
    _ = set_aside(clerk, 0, 1_000)
    retrying = clerk.with_header("idempotency-key", "flaw-1")
    for _ in 0..2 {
      expect add_flaw(retrying, "SLUB", 990, 1_030).status() == 200
    }

    kill()
    start([])
    expect claimed(clerk) == (1, 4, [])
    expect first_tag(clerk) == (4, [(990, 1_000)])
    place(clerk, "O1", strict(1, 1_000))
    expect clerk.post("/rolls/R1/pieces", piece("O1", 1_000, 2_000)).text_at("error")
      == "too_many_points"
  })
}

test "a flaw in waste has to be inspected and scored, and can't come by a report or a rewind" {
  with_server(() => {
    clerk = shop_with_report(1_000)
    _ = remove(clerk, 0, 1_000)
    expect add_flaw(clerk, "HOLE", 990, 1_001).text_at("error") == "not_inspected"
    expect add_flaw(clerk, "STAIN", 10, 13).text_at("error") == "not_in_points_table"
    running_in = report(1_000, 2_000, flaw("HOLE", 990, 1_010))
    expect clerk.post("/rolls/R1/reports", running_in).text_at("error") == "already_cut"
    expect rewind(clerk, 500).text_at("error") == "already_cut"
    expect claimed(clerk) == (0, 0, [0])
    expect clerk.get("/rolls/R1").int_at("measured_cm") == 1_000
  })
}

test "a flaw that touches a piece is refused whole, wherever it starts" {
  with_server(() => {
    clerk = shop_with_report(3_000)
    place(clerk, "O1", Terms { ..strict(2, 500), max_points_per_100_m2: 100_000 })
    _ = remove(clerk, 0, 300)
    _ = clerk.post("/rolls/R1/pieces", piece("O1", 300, 800))
    _ = set_aside(clerk, 800, 2_000)
    _ = remove(clerk, 800, 900, offcut: 3)
    _ = clerk.post("/rolls/R1/pieces", piece("O1", 900, 1_400, offcut: 3))
    (roll, labels) = (clerk.get("/rolls/R1").body, clerk.get("/orders/O1/labels").body)
    for (from_cm, to_cm, code) in [
      (299, 301, "already_cut"),
      (50, 301, "already_cut"),
      (250, 850, "already_cut"),
      (799, 810, "already_cut"),
      (890, 901, "already_cut"),
      (1_399, 1_410, "already_cut"),
      (1_399, 3_001, "already_cut"),
      (890, 3_001, "not_inspected"),
    ] {
      expect add_flaw(clerk, "SLUB", from_cm, to_cm).text_at("error") == code
      expect clerk.get("/rolls/R1").body == roll
    }

    for (from_cm, to_cm) in [(50, 300), (800, 900), (1_400, 1_401)] {
      expect add_flaw(clerk, "SLUB", from_cm, to_cm).status() == 200
    }

    expect claimed(clerk) == (5, 17, [12, 4])
    expect clerk.get("/orders/O1/labels").body == labels
  })
}

test "of a hole in an offcut and a piece over it at once, only one is recorded" {
  with_server(() => {
    clerk = shop_with_report(2_000)
    _ = set_aside(clerk, 0, 2_000)
    place(clerk, "O1", strict(1, 1_000))
    [hole, cut] = simulate(only: [], () => tasks.map_index(2, i => {
      if i == 0 { return add_flaw(clerk, "HOLE", 700, 703) }
      clerk.post("/rolls/R1/pieces", piece("O1", 0, 1_000, offcut: 1))
    })) else panic("there are two replies")

    if hole.status() == 200 {
      expect cut.text_at("error") == "too_many_points"
      expect claimed(clerk) == (1, 4, []) and balance(clerk) == [0, 0, 2_000, 2_000]
    } else {
      expect hole.text_at("error") == "already_cut" and cut.int_at("points") == 0
      expect claimed(clerk) == (0, 0, []) and balance(clerk) == [1_000, 0, 1_000, 1_000]
    }
  })
}

test "whatever fails, a running flaw in waste is recorded whole, and once" {
  with_server(() => {
    clerk = shop_with_report(2_000)
    _ = remove(clerk, 0, 200)
    retrying = clerk.with_header("idempotency-key", "flaw-1")
    reply = simulate(() => add_flaw(retrying, "SLUB", 150, 400))
    saved = claimed(clerk)
    expect saved == (3, 12, [4]) or (saved == (0, 0, [0]) and reply.end is not :status(200))

    expect add_flaw(retrying, "SLUB", 150, 400).status() == 200
    expect claimed(clerk) == (3, 12, [4])
  })
}

type Steps = List<shop_model.Step> where it.size <= 30

test "the server accepts just what a plain model does, and its labels never change" (steps: Steps) {
  set_time_limit(5m)
  with_server(() => {
    owner = log_in("omar")
    _ = owner.put("/points-table", shop_model.points_table)
    for at, terms in shop_model.terms {
      expect add_order(owner, "O{at}", terms).status() == 201
      expect add_roll(owner, "R{at}").status() == 201
    }

    var shop = shop_model.Shop {}, labels = List.filled(2, List<Text>())
    for step in shop_model.opening_steps() + steps {
      sent = shop.perform(step)
      (path, roll) = ("/rolls/R{step.roll}", shop.rolls[step.roll])
      reply = owner.post("{path}/{sent.route}", sent.body)
      creates = sent.route is "pieces" | "offcuts"
      expect reply.status() == if not sent.is_fair { 409 } else if creates { 201 } else { 200 }
      if sent.is_fair and sent.route == "pieces" {
        made = roll.pieces.last() else panic("the model has cut it")
        expect ["length_cm", "width_cm", "points"].map(name => reply.int_at(name))
          == [made.length_cm, made.width_cm, made.points]
        expect reply.text_at("shade") == made.shade and reply.text_at("order") == "O{made.order}"
        labels[step.roll].push(reply.body)
      }

      saved = owner.get(path)
      expect ["measured_cm", "pieces_cm", "waste_cm", "remainder_cm", "offcuts_cm"].map(
        name => saved.int_at(name)
      ) == roll.balance()
      expect saved.int_at("flaws.size") == roll.marks.size
    }

    kill()
    start([])
    for at in 0..2 {
      expect owner.get("/rolls/R{at}/labels").body == "\{\"labels\":[{labels[at].join(",")}]}"
      expect owner.get("/orders/O{at}/labels").int_at("labels.size") == shop.pieces_for(at).size
      expect claimed(owner, "R{at}") == shop.rolls[at].claimed()
    }

    expect tagged(owner) == shop.rolls.flat_map(roll => roll.tags())
  })
}

// Two more of the merchant's staff, with a roll that's partly cut for an order.
fn set_up_shift(name: Str) -> Customer {
  (clerk, inspector) = (hire("{name}_clerk", :clerk), hire("{name}_inspector", :inspector))
  id = name.upper_ascii()
  _ = clerk.put("/points-table", four_points)
  _ = set_shortest_offcut(clerk, "500")
  _ = add_order(clerk, id, usual_terms.replace("Noor", name))
  _ = add_roll(clerk, id)
  _ = clerk.put("/rolls/{id}/ticket", lawn_ticket.replace("Indus", name))
  _ = inspector.post("/rolls/{id}/reports", report(0, 3_000, flaw("SLUB", 5, 10)))
  expect inspector.post("/rolls/{id}/pieces", piece(id, 0, 1_000)).status() == 201
  _ = inspector.get("/rolls/{id}/labels/1")
  _ = inspector.post("/rolls/{id}/flaws", flaw("HOLE", 1_090, 1_100))
  _ = inspector.post("/rolls/{id}/waste", `{"from_cm":1000,"to_cm":1100}`)
  _ = inspector.post("/rolls/{id}/end", `{"at_cm":3000}`)
  _ = inspector.post("/rolls/{id}/rewind", `{"at_cm":2500}`)

  // A cut only works once, so the search needs uncut rolls to repeat those requests on.
  for spare in ["{id}-2", "{id}-3", "{id}-6"] {
    _ = add_roll(clerk, spare)
    _ = inspector.post("/rolls/{spare}/reports", report(0, 3_000))
  }

  _ = inspector.post("/rolls/{id}-2/waste", `{"from_cm":0,"to_cm":1000}`)
  _ = set_aside(inspector, 0, 2_500, roll: "{id}-6")
  _ = inspector.post("/rolls/{id}-6/waste", length(0, 1_000, offcut: 1).finish())

  // Likewise, a report only works where the last one ended, so the search needs a roll with none.
  _ = add_roll(clerk, "{id}-4")
  _ = add_roll(clerk, "{id}-5")
  _ = inspector.post("/rolls/{id}-4/reports", report(0, 1_000))
  Customer {
    people: [log_in("omar"), clerk, inspector],
    refused: [
      (clerk, "/staff/*"),
      (inspector, "/staff/*"),
      (inspector, "POST /orders/*"),
      (inspector, "PUT /*"),
    ],
  }
}

test "no route shows a stranger anything, or lets a role do another's job" {
  set_time_limit(5m)
  access_test.run(with_server, set_up_shift, [:shared("/*")])
}

test "no sequence of requests breaks a rule or panics" (seed: request_search.Seed) {
  set_time_limit(2m)
  request_search.run(with_server, seed, set_up_shift)
}
