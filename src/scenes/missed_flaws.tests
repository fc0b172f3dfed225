// Flaws that turn up in waste or an offcut.
import tasks
import server/scenarios { kill, start }
import /src/order { Terms }
import /src/samples { strict }
import ./shop {
  add_flaw, balance, claimed, cut, first_tag, flaw, follow_plan, length, place, remove, report,
  rewind, set_aside, shelf, shop_with_roll, stretch, with_server,
}

with scenarios

test "a hole that's found in an offcut counts in its tag, the list, its plan and its waste" {
  with_server(() => {
    clerk = shop_with_roll([stretch(0, 3_000)], has_ended: false)
    _ = set_aside(clerk, 0, 2_000)
    expect place(clerk, "O1", strict(1, 1_200)).status() == 201
    found = clerk.get("/offcuts?order=O1")
    expect shelf(found) == ["R1/1"] and found.json_at("items.0.piece") == length(0, 1_200).finish()

    summary = clerk.get("/rolls").json_at("items.0")
    added = add_flaw(clerk, flaw("HOLE", 700, 703))
    expect added.status() == 200 and added.body == summary
    expect first_tag(clerk) == (4, [(700, 703)])
    expect clerk.get("/rolls/R1/labels/1").body.contains("HOLE at 7.00 m")
    expect shelf(clerk.get("/offcuts?order=O1")).is_empty()
    expect cut(clerk, "O1", 0, 1_200, offcut: 1).text_at("error") == "too_many_points"
    expect follow_plan(clerk, offcut: 1) == ["remove 0-703", "cut 703-1903"]

    expect add_flaw(clerk, flaw("SLUB", 1_950, 1_955)).status() == 200
    expect clerk.get("/offcuts").json_at("items.0.span") == length(1_903, 2_000).finish()
    expect first_tag(clerk) == (1, [(47, 52)])
    expect add_flaw(clerk, flaw("SLUB", 100, 110)).status() == 200
    expect claimed(clerk) == (3, 7, [6])
    expect balance(clerk) == [1_200, 703, 1_097, 97]
  })
}

test "a flaw that's found in waste can give grounds for a claim" {
  with_server(() => {
    clerk = shop_with_roll([stretch(0, 2_000, flaw("HOLE", 100, 103))])
    _ = remove(clerk, 0, 500)
    evidence = clerk.get("/rolls/R1/claim")
    expect evidence.int_at("points") == 4 and evidence.int_at("allowed_points") == 4
    expect evidence.json_at("grounds") == "[]"

    expect add_flaw(clerk, flaw("SLUB", 300, 310)).status() == 200
    expect claimed(clerk) == (2, 6, [6])
    expect clerk.get("/rolls/R1/claim").json_at("grounds") == `["too_many_points"]`
    expect balance(clerk) == [0, 500, 1_500, 0]
  })
}

test "a flaw that runs from waste into an offcut counts in full on both sides" {
  with_server(() => {
    clerk = shop_with_roll([stretch(0, 2_000)], has_ended: false)
    _ = remove(clerk, 0, 200)
    _ = set_aside(clerk, 200, 1_000)
    expect add_flaw(clerk, flaw("SLUB", 150, 400)).status() == 200
    expect claimed(clerk) == (3, 12, [4])
    expect first_tag(clerk) == (12, [(0, 50), (50, 150), (150, 200)])
  })
}

test "a flaw that runs from an offcut onto the roll is added once, and outlasts a restart" {
  with_server(() => {
    clerk = shop_with_roll([stretch(0, 2_000)], has_ended: false)
    _ = set_aside(clerk, 0, 1_000)
    retrying = clerk.with_header("idempotency-key", "flaw-1")
    for _ in 0..2 {
      expect add_flaw(retrying, flaw("SLUB", 990, 1_030)).status() == 200
    }

    kill()
    start([])
    expect claimed(clerk) == (1, 4, [])
    expect first_tag(clerk) == (4, [(990, 1_000)])
    expect place(clerk, "O1", strict(1, 1_000)).status() == 201
    expect cut(clerk, "O1", 1_000, 2_000).text_at("error") == "too_many_points"
  })
}

test "a flaw in waste has to be inspected and scored, and can't come by a report or a rewind" {
  with_server(() => {
    clerk = shop_with_roll([stretch(0, 1_000)], has_ended: false)
    _ = remove(clerk, 0, 1_000)
    expect add_flaw(clerk, flaw("HOLE", 990, 1_001)).text_at("error") == "not_inspected"
    expect add_flaw(clerk, flaw("STAIN", 10, 13)).text_at("error") == "not_in_points_table"
    running_in = stretch(1_000, 2_000, flaw("HOLE", 990, 1_010))
    expect report(clerk, running_in).text_at("error") == "already_cut"
    expect rewind(clerk, 500).text_at("error") == "already_cut"
    expect claimed(clerk) == (0, 0, [0])
    expect clerk.get("/rolls/R1").int_at("measured_cm") == 1_000
  })
}

test "a flaw that touches a piece is refused whole, wherever it starts" {
  with_server(() => {
    clerk = shop_with_roll([stretch(0, 3_000)], has_ended: false)
    expect place(clerk, "O1", Terms { ..strict(2, 500), max_points_per_100_m2: 100_000 }).status()
      == 201
    _ = remove(clerk, 0, 300)
    _ = cut(clerk, "O1", 300, 800)
    _ = set_aside(clerk, 800, 2_000)
    _ = remove(clerk, 800, 900, offcut: 3)
    _ = cut(clerk, "O1", 900, 1_400, offcut: 3)
    (roll, labels) = (clerk.get("/rolls/R1").body, clerk.get("/orders/O1/labels").body)
    for (from_cm, to_cm, code) in [
      (299, 301, "already_cut"),
      (50, 301, "already_cut"),
      (250, 850, "already_cut"),
      (799, 810, "already_cut"),
      (890, 901, "already_cut"),
      (1_399, 1_410, "already_cut"),
      (1_399, 3_001, "already_cut"),
      (890, 3_001, "not_inspected"),
    ] {
      expect add_flaw(clerk, flaw("SLUB", from_cm, to_cm)).text_at("error") == code
      expect clerk.get("/rolls/R1").body == roll
    }

    for (from_cm, to_cm) in [(50, 300), (800, 900), (1_400, 1_401)] {
      expect add_flaw(clerk, flaw("SLUB", from_cm, to_cm)).status() == 200
    }

    expect claimed(clerk) == (5, 17, [12, 4])
    expect clerk.get("/orders/O1/labels").body == labels
  })
}

test "of a hole in an offcut and a piece over it at once, only one is recorded" {
  with_server(() => {
    clerk = shop_with_roll([stretch(0, 2_000)], has_ended: false)
    _ = set_aside(clerk, 0, 2_000)
    expect place(clerk, "O1", strict(1, 1_000)).status() == 201
    [hole, cut] = simulate(only: [], () => tasks.map_index(2, i => {
      if i == 0 { return add_flaw(clerk, flaw("HOLE", 700, 703)) }
      cut(clerk, "O1", 0, 1_000, offcut: 1)
    })) else panic("there are two replies")

    if hole.status() == 200 {
      expect cut.text_at("error") == "too_many_points"
      expect claimed(clerk) == (1, 4, []) and balance(clerk) == [0, 0, 2_000, 2_000]
    } else {
      expect hole.text_at("error") == "already_cut" and cut.int_at("points") == 0
      expect claimed(clerk) == (0, 0, []) and balance(clerk) == [1_000, 0, 1_000, 1_000]
    }
  })
}

test "whatever fails, a running flaw in waste is recorded whole, and once" {
  with_server(() => {
    clerk = shop_with_roll([stretch(0, 2_000)], has_ended: false)
    _ = remove(clerk, 0, 200)
    retrying = clerk.with_header("idempotency-key", "flaw-1")
    reply = simulate(() => add_flaw(retrying, flaw("SLUB", 150, 400)))
    saved = claimed(clerk)
    expect saved == (3, 12, [4]) or (saved == (0, 0, [0]) and reply.end is not :status(200))

    expect add_flaw(retrying, flaw("SLUB", 150, 400)).status() == 200
    expect claimed(clerk) == (3, 12, [4])
  })
}

// The roll has room for one more meter. Its first 3 meters are waste, and the next 3 are a piece.
test "a flaw with several faults is refused for the first, which depends on where it starts" {
  with_server(() => {
    clerk = shop_with_roll([stretch(0, 1_000)], has_ended: false)
    expect report(clerk, stretch(1_000, 200_900, flaw("SLUB", 1_000, 200_900))).status() == 200
    expect place(clerk, "O1", strict(1, 300)).status() == 201
    expect remove(clerk, 0, 300).status() == 200 and cut(clerk, "O1", 300, 600).status() == 201
    for (from_cm, to_cm, code) in [
      (250, 200_901, "not_inspected"),
      (250, 351, "roll_is_full"),
      (250, 350, "already_cut"),
      (550, 200_901, "already_cut"),
      (200_700, 200_901, "roll_is_full"),
      (200_701, 200_901, "not_inspected"),
    ] {
      expect add_flaw(clerk, flaw("SLUB", from_cm, to_cm)).text_at("error") == code
    }
  })
}
