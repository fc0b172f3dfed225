// Placing and closing orders.
import server/scenarios
import /src/samples { strict }
import ./shop { close_order, cut, log_in, open_shop, place, shop_with_roll, stretch, with_server }

with scenarios

test "only a clerk places and closes an order" {
  with_server(() => {
    (clerk, inspector) = open_shop()
    expect place(inspector, "O1").status() == 403
    expect place(clerk, "O1").text_at("status") == "open"
    expect place(clerk, "O1").text_at("error") == "id_taken"
    expect close_order(inspector, "O1").status() == 403
    expect close_order(clerk, "O1").status() == 200
    expect inspector.get("/orders").text_at("items.0.status") == "closed"
  })
}

test "terms that contradict themselves are refused" {
  with_server(() => {
    owner = log_in("omar")
    for (ending, status) in [
      (`false, "shade": "A"`, 400),
      (`true, "short_pieces": {"count": 1, "min_cm": 1000}`, 400),
      (`true, "shade": "A", "short_pieces": {"count": 1, "min_cm": 999}`, 201),
    ] {
      order = """
        \{"id": "O1", "terms": \{"buyer": "Noor", "fabric": "LAWN", "pieces": 2, "piece_cm": 1000,
          "min_width_cm": 100, "max_points_per_100_m2": 20, "one_shade": {ending}}}
        """

      expect owner.post("/orders", order).status() == status
    }
  })
}

test "a fabric's 201st open order is refused until another is filled, which then stays filled" {
  with_server(() => {
    clerk = shop_with_roll([stretch(0, 1_000)])
    terms = strict(1, 1_000)
    for number in 1..=200 { expect place(clerk, "O{number}", terms).status() == 201 }
    refusal = place(clerk, "O201", terms)
    expect refusal.status() == 409 and refusal.text_at("error") == "conflict"
    expect refusal.text_at("message") == "A fabric can have 200 open orders."
    expect clerk.get("/orders/O201").status() == 404

    expect cut(clerk, "O1", 0, 1_000).status() == 201
    expect place(clerk, "O201", terms).status() == 201
    expect close_order(clerk, "O1").text_at("status") == "filled"
  })
}
