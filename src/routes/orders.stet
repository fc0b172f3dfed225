// The clerk's routes for orders.
import error
import json { Json }
import server/http { Created, Reply, Request, Response, SignedIn }
import server/verbs { Verbs }
import /src/access { Clerk }
import /src/order { Order, Status, Terms }
import /src/refusal { Refusal }
import /src/state { database }
import /src/units { Code }
import ./paging { Page, Paging }

pub fn add_routes(edit router: http.Router<Text>) {
  router.write("POST /orders", place)
  router.read("GET /orders", list)
  router.read("GET /orders/:id", show)
  router.write("POST /orders/:id/close", close)
}

data OrderView is Json {
  id: Text,
  terms: Terms,
  placed_at: Moment,
  status: Status,
  pieces_cut: Int,
  supplied_cm: Int,
  shade: Code?,
}

fn view(id: Str, order: Order) -> OrderView {
  OrderView {
    id,
    terms: order.terms,
    placed_at: order.placed_at,
    status: order.status(),
    pieces_cut: order.supplied.size,
    supplied_cm: order.supplied.sum(piece => piece.length_cm),
    shade: order.required_shade(),
  }
}

data NewOrder is Json { id: Code, terms: Terms }

fn place(clerk: Clerk, request: Request, new: NewOrder) -> Response {
  database.write(request, clerk.caller, (state, tx) => {
    if state.orders.has(new.id) { fail Refusal.id_taken.to_error() }
    order = Order(new.terms, tx.now)
    state.orders.insert(new.id, order)
    Created(view(new.id, order)).respond()
  })
}

fn list(_: SignedIn<Text>, request: Request, wanted: Paging) -> Page<OrderView> {
  database.read(request, state => {
    page = state.orders.all().page(wanted.from, wanted.limit, (id, order) => view(id, order))
    Page { items: page.items, next: page.next }
  })
}

fn show(_: SignedIn<Text>, request: Request, id: Str) -> OrderView {
  database.read(request, state => view(id, error.found(state.orders.get(id))))
}

fn close(clerk: Clerk, request: Request, id: Str) -> Response {
  database.write(request, clerk.caller, (state, _) => {
    var order = error.found(state.orders.get(id))
    order.close()
    state.orders.put(id, order)
    http.json_of(200, view(id, order))
  })
}
