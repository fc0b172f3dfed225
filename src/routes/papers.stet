// The routes for labels and tags, and for the evidence against a mill.
import error
import format { Flat }
import json { Json }
import server/http { Request, Response, SignedIn }
import server/page
import server/verbs { Verbs }
import /src/evidence { Evidence }
import /src/label { Label }
import /src/roll { Roll }
import /src/state { database, State }
import ./points_table { TableView }

pub fn add_routes(edit router: http.Router<Text>) {
  router.read("GET /rolls/:id/labels", roll_labels)
  router.read("GET /rolls/:id/labels/:cut_number", printable_label)
  router.read("GET /orders/:id/labels", order_labels)
  router.read("GET /rolls/:id/claim", mill_claim)
}

data Labels is Json { labels: List<Label> }

// Returns none if there's no such cut, or it isn't a piece.
fn find_label(state: State, roll_id: Str, roll: Roll, cut_number: Size) -> Label? {
  piece = try roll.cuts.get(cut_number - 1)?.piece
  state.orders.read(piece.order_id, order => Label(roll_id, roll, cut_number, order.terms))
    else panic("an order is never removed")
}

fn roll_labels(_: SignedIn<Text>, request: Request, id: Str) -> Labels {
  database.read(request, state => {
    roll = error.found(state.rolls.get(id))
    var labels = List<Label>()
    for cut_number in 1..=roll.cuts.size {
      if find_label(state, id, roll, cut_number) is some(found) { labels.push(found) }
    }

    Labels { labels }
  })
}

fn printable_label(_: SignedIn<Text>, request: Request, id: Str, cut_number: Size) -> Response {
  printable = database.read(request, state => {
    roll = error.found(state.rolls.get(id))
    if label.tag(id, roll, cut_number) is some(tag) { return tag.html() }
    error.found(find_label(state, id, roll, cut_number)).html()
  })

  page.html(200, printable)
}

fn order_labels(_: SignedIn<Text>, request: Request, id: Str) -> Labels {
  database.read(request, state => {
    order = error.found(state.orders.get(id))
    labels = order.supplied.map(piece => {
      state.rolls.read(
        piece.roll_id,
        roll => Label(piece.roll_id, roll, piece.cut_number, order.terms),
      ) else panic("a roll is never removed")
    })

    Labels { labels }
  })
}

// `points_tables` has each version that scored one of the roll's flaws.
data MillClaim is Json { roll: Text, evidence: Flat<Evidence>, points_tables: List<TableView> }

fn mill_claim(_: SignedIn<Text>, request: Request, id: Str) -> MillClaim {
  database.read(request, state => {
    roll = error.found(state.rolls.get(id))
    versions = Set.of(roll.flaws.map(flaw => flaw.table_version))
    points_tables = versions.map(version => {
      points_table.find(state, version) else panic("a points table is never removed")
    })

    MillClaim { roll: id, evidence: Flat { value: Evidence(roll) }, points_tables }
  })
}
