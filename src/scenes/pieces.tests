// Cutting pieces, when requests race or fail.
import tasks
import server/scenarios
import ./shop { add_roll, cut, open_shop, place, remove, report, stretch, with_server }

with scenarios

test "of two inspectors who start one order in different shades at once, only one succeeds" {
  with_server(() => {
    (clerk, inspector) = open_shop()
    _ = place(clerk, "O1")
    _ = add_roll(clerk, "R2")
    _ = report(inspector, stretch(0, 1_000))
    _ = report(inspector, stretch(0, 1_000, shade: "B"), roll: "R2")
    replies = simulate(only: [], () => tasks.map_index(2, i => {
      cut(inspector, "O1", 0, 1_000, roll: "R{i + 1}")
    }))

    expect replies.count(reply => reply.status() == 201) == 1
    expect replies.any(reply => reply.contains("wrong_shade"))
    expect clerk.get("/rolls/R1").int_at("pieces_cm") + clerk.get("/rolls/R2").int_at("pieces_cm")
      == 1_000
  })
}

test "cloth that two orders want at once is cut for only one" {
  with_server(() => {
    (clerk, inspector) = open_shop()
    for id in ["O0", "O1"] { _ = place(clerk, id) }
    _ = report(inspector, stretch(0, 2_000))
    statuses = simulate(only: [], () => tasks.map_index(2, i => {
      cut(inspector, "O{i}", 0, 1_000).status()
    }))

    expect statuses.has(201) and statuses.has(409)
  })
}

test "whatever fails, a cut is in both its roll and its order or in neither, and is made once" {
  with_server(() => {
    (clerk, inspector) = open_shop()
    _ = place(clerk, "O1")
    _ = report(inspector, stretch(0, 2_500))
    retrying = inspector.with_header("idempotency-key", "cut-1")
    reply = simulate(() => cut(retrying, "O1", 0, 1_000))

    saved_cm = clerk.get("/rolls/R1").int_at("pieces_cm")
    expect clerk.get("/orders/O1").int_at("supplied_cm") == saved_cm
    if reply.end is :status(201) { expect saved_cm == 1_000 }

    expect cut(retrying, "O1", 0, 1_000).status() == 201
    roll = remove(inspector, 1_000, 1_100)
    expect roll.int_at("pieces_cm") == 1_000 and roll.int_at("waste_cm") == 100
    expect roll.int_at("remainder_cm") == 1_400 and roll.int_at("measured_cm") == 2_500
  })
}
