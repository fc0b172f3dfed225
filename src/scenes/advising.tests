// The advice for a roll or an offcut.
import server/scenarios { wait }
import /src/order { Terms }
import /src/samples { in_one_shade, strict }
import ./shop {
  close_order, cut, end, flaw, follow_advice, next_in_words, next_step, open_shop, place, remove,
  report, set_aside, set_shortest_offcut, shop_with_holed_offcut, shop_with_roll, specks, stretch,
  usual_terms, with_server,
}

with scenarios

test "the advice leads an inspector along a roll" {
  with_server(() => {
    (clerk, inspector) = open_shop()
    _ = place(clerk, "O1")
    expect next_step(inspector) == `{"action":"inspect","to_cm":1000}`
    _ = report(inspector, stretch(0, 1_500, flaw("HOLE", 90, 100)))
    expect next_step(inspector) == `{"action":"remove","from_cm":0,"to_cm":100}`
    _ = remove(inspector, 0, 100)
    expect next_step(inspector) == `{"action":"cut","order":"O1","from_cm":100,"to_cm":1100}`
    _ = cut(inspector, "O1", 100, 1_100)
    _ = end(inspector, 1_500)
    expect next_step(inspector) == `{"action":"keep","from_cm":1100,"to_cm":1500}`
  })
}

test "the advice is for the oldest open order in the roll's fabric" {
  with_server(() => {
    (clerk, inspector) = open_shop()
    _ = place(clerk, "A", Terms { ..usual_terms(), fabric: "SILK" })
    for id in ["B", "D", "C"] {
      wait(1s)
      _ = place(clerk, id)
    }

    _ = close_order(clerk, "B")
    _ = report(inspector, stretch(0, 2_000))
    expect inspector.get("/rolls/R1/advice").text_at("next.order") == "D"
  })
}

test "cloth that's under the ticket's width isn't scrapped once its order is filled" {
  (shortest, expected) = each(
    ("null", "cut 0-1000, keep 1000-10000"),
    ("3000", "cut 0-1000, set_aside 1000-9000, cut 9000-9100, keep 9100-10000"),
  )
  with_server(() => {
    clerk = shop_with_roll([stretch(0, 9_000, width_cm: 99), stretch(9_000, 10_000)])
    _ = set_shortest_offcut(clerk, shortest)
    expect place(clerk, "O1", Terms { ..strict(1, 1_000), min_width_cm: 95 }).status() == 201
    expect place(clerk, "O2", strict(1, 100)).status() == 201
    expect follow_advice(clerk).join(", ") == expected
  })
}

test "narrow cloth is only removed for a piece that's longer" {
  (narrow_cm, expected) = each((500, "keep 0-1000"), (50, "remove 0-50, cut 50-150, keep 150-1000"))
  with_server(() => {
    clerk = shop_with_roll([stretch(0, narrow_cm, width_cm: 99), stretch(narrow_cm, 1_000)])
    expect place(clerk, "O1", strict(1, 100)).status() == 201
    expect follow_advice(clerk).join(", ") == expected
  })
}

test "cloth with a slub every 9 meters isn't scrapped, since it's within its ticket" {
  (kind, shortest, expected) = each(
    ("SLUB", "null", `{"action":"keep","from_cm":0,"to_cm":19000}`),
    ("SLUB", "1000", `{"action":"keep","from_cm":0,"to_cm":19000}`),
    ("SLUB", "500", `{"action":"set_aside","from_cm":0,"to_cm":900}`),
    ("HOLE", "null", `{"action":"remove","from_cm":0,"to_cm":9000}`),
  )
  with_server(() => {
    flaws = specks(kind, List.filled_by(9, at => 900 * (at + 1)))
    clerk = shop_with_roll([stretch(0, 9_000, flaws, "B"), stretch(9_000, 19_000)])
    _ = set_shortest_offcut(clerk, shortest)
    expect place(clerk, "O1", in_one_shade(strict(10, 1_000), "A")).status() == 201
    expect next_step(clerk) == expected
  })
}

test "10 meters are only removed if they have more points than their ticket allows" {
  (slubs, expected) = each((2, "keep 0-3000"), (3, "remove 0-1000, cut 1000-2000, cut 2000-3000"))
  with_server(() => {
    flaws = specks("SLUB", [300, 600, 800][..slubs])
    clerk = shop_with_roll([stretch(0, 1_000, flaws, "B"), stretch(1_000, 3_000)])
    expect place(clerk, "O1", in_one_shade(strict(2, 1_000), "A")).status() == 201
    expect follow_advice(clerk).join(", ") == expected
  })
}

test "pieces that an order wants are cut on the way to longer ones, and not scrapped" {
  shortest = each("null", "3000")
  with_server(() => {
    reports = [
      stretch(0, 1_000, shade: "B"),
      stretch(1_000, 3_500, shade: "C"),
      stretch(3_500, 12_500),
    ]
    clerk = shop_with_roll(reports)
    _ = set_shortest_offcut(clerk, shortest)
    expect place(clerk, "O1", in_one_shade(strict(3, 3_000), "A")).status() == 201
    expect place(clerk, "O2", in_one_shade(strict(5, 500), "C")).status() == 201
    steps = follow_advice(clerk)
    expect steps[0] == "remove 0-1000"
    expect steps[1..6] == List.filled_by(5, at => "cut {1_000 + 500 * at}-{1_500 + 500 * at}")
    expect steps[6..].join(", ") == "cut 3500-6500, cut 6500-9500, cut 9500-12500"
  })
}

test "an order in one shade starts in one that fills it, unless that would scrap stock" {
  head_cm = each(300, 1_200)
  with_server(() => {
    end_cm = head_cm + 3_000
    clerk = shop_with_roll([stretch(0, head_cm, shade: "B"), stretch(head_cm, end_cm)])
    expect place(clerk, "O1", in_one_shade(strict(10, 300))).status() == 201
    cuts = List.filled_by(11, at => "cut {300 * at}-{300 * (at + 1)}")
    expect follow_advice(clerk).join(", ")
      == if head_cm == 300 {
        "remove 0-300, {cuts[1..].join(", ")}"
      } else {
        "{cuts[..4].join(", ")}, keep 1200-4200"
      }
  })
}

test "a roll and its offcut each have their own advice" {
  with_server(() => {
    (clerk, inspector) = open_shop()
    _ = place(clerk, "O1")
    _ = report(inspector, stretch(0, 1_500, flaw("HOLE", 90, 100)))
    _ = set_aside(inspector, 0, 1_500)
    expect next_step(inspector) == `{"action":"inspect","to_cm":2500}`
    expect next_step(inspector, offcut: 1) == `{"action":"remove","from_cm":0,"to_cm":100}`
    _ = end(inspector, 1_500)
    expect next_step(inspector) == `{"action":"done"}`

    _ = remove(inspector, 0, 1_000, offcut: 1)
    expect next_step(inspector, offcut: 1) == `{"action":"keep","from_cm":1000,"to_cm":1500}`
    for number in [0, 2, 3] {
      expect inspector.get("/rolls/R1/advice?offcut={number}").status() == 404
    }
  })
}

test "an offcut's sound 19 meters aren't scrapped, but kept until an order wants them" {
  with_server(() => {
    clerk = shop_with_holed_offcut(1_900)
    expect set_shortest_offcut(clerk, "500").status() == 200
    expect follow_advice(clerk, offcut: 1) == ["keep 0-5000"]
    expect place(clerk, "O2", strict(1, 1_900)).status() == 201
    expect follow_advice(clerk, offcut: 1)
      == ["cut 0-1900", "remove 1900-1903", "cut 1903-4903", "keep 4903-5000"]
  })
}

test "a sound length is only removed from an offcut if it's under the shortest offcut" {
  (hole_cm, shortest, expected) = each(
    (500, "500", "keep 0-5000"),
    (500, "null", "remove 0-503, cut 503-3503, keep 3503-5000"),
    (499, "500", "remove 0-502, cut 502-3502, keep 3502-5000"),
  )
  with_server(() => {
    clerk = shop_with_holed_offcut(hole_cm)
    _ = set_shortest_offcut(clerk, shortest)
    expect follow_advice(clerk, offcut: 1).join(", ") == expected
  })
}

test "15 meters are removed if no 10 of them are within their ticket, though the whole is" {
  (slubs, expected) = each(
    ([700, 750, 800], "remove 0-1500, cut 1500-2500, cut 2500-3500"),
    ([100, 750, 1_400], "keep 0-3500"),
  )
  with_server(() => {
    clerk = shop_with_roll([stretch(0, 1_500, specks("SLUB", slubs), "B"), stretch(1_500, 3_500)])
    expect place(clerk, "O1", in_one_shade(strict(2, 1_000), "A")).status() == 201
    expect follow_advice(clerk).join(", ") == expected
  })
}

test "the advice says why a roll is kept, and when nothing is left of it or of its offcut" {
  with_server(() => {
    clerk = shop_with_roll([stretch(0, 1_000)])
    expect next_in_words(clerk) == "keep 0-1000: No order is open for this fabric."
    expect place(clerk, "O1", strict(1, 1_001)).status() == 201
    expect next_in_words(clerk)
      == "keep 0-1000: No order's piece fits the inspected cloth without scrapping too much that's sound."

    expect set_aside(clerk, 0, 1_000).status() == 201
    expect next_in_words(clerk) == "done: Nothing is left of the roll."
    expect remove(clerk, 0, 1_000, offcut: 1).status() == 200
    expect next_in_words(clerk, offcut: 1) == "done: Nothing is left of the offcut."
  })
}

test "the advice says why it sets cloth aside, removes it or cuts it" {
  with_server(() => {
    clerk = shop_with_roll([stretch(0, 4_000, flaw("HOLE", 600, 603))])
    expect set_shortest_offcut(clerk, "500").status() == 200
    expect place(clerk, "O1", strict(1, 3_000)).status() == 201
    expect next_in_words(clerk)
      == "set_aside 0-600: This length is in the way of a piece, but is good enough to sell later."
    expect set_aside(clerk, 0, 600).status() == 201
    expect next_in_words(clerk)
      == "remove 600-603: This stretch is in the way of a piece that a buyer accepts."
    expect remove(clerk, 600, 603).status() == 200
    expect next_in_words(clerk) == "cut 603-3603: This piece meets its order's terms."
  })
}
