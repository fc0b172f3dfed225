// Placing and closing orders.
import server/scenarios
import ./shop { add_order, close_order, log_in, open_shop, usual_terms, with_server }

with scenarios

test "only a clerk places and closes an order" {
  with_server(() => {
    (clerk, inspector) = open_shop()
    expect add_order(inspector, "O1").status() == 403
    expect add_order(clerk, "O1").text_at("status") == "open"
    expect add_order(clerk, "O1").text_at("error") == "id_taken"
    expect close_order(inspector, "O1").status() == 403
    expect close_order(clerk, "O1").status() == 200
    expect inspector.get("/orders").text_at("items.0.status") == "closed"
  })
}

test "terms that contradict themselves are refused" {
  with_server(() => {
    owner = log_in("omar")
    for ending in [`false, "shade": "A"`, `true, "short_pieces": {"count": 1, "min_cm": 1000}`] {
      expect add_order(owner, "O1", usual_terms.replace("true", ending)).status() == 400
    }
  })
}
