// The routes that put good cloth on the shelf, and find it again.
import error
import format { Flat }
import json { Json }
import server/http { Created, Reply, Request, Response, SignedIn }
import server/verbs { Verbs }
import /src/advice
import /src/label { Tag }
import /src/order { Order }
import /src/roll { Roll }
import /src/state { database }
import /src/units { Code, Span }
import ./paging { Page, Paging }
import ./rolls

pub fn add_routes(edit router: http.Router<Text>) {
  router.write("POST /rolls/:id/offcuts", set_aside)
  router.read("GET /offcuts", list)
}

data NewOffcut is Json { span: Flat<Span> }

fn set_aside(caller: SignedIn<Text>, request: Request, id: Str, new: NewOffcut) -> Response {
  rolls.change_and_reply(
    caller,
    request,
    id,
    (roll, _, made) => roll.set_aside(new.span.value, made),
    roll => {
      tag = label.tag(id, roll, roll.cuts.size) else panic("it has just been set aside")
      Created(tag).respond()
    },
  )
}

data Filter is http.Query { fabric: Code?, order: Text? }

// `piece` is the longest that the order would accept, if the list is for one.
data Listed is Json { tag: Flat<Tag>, piece: Span? }

// Returns none if that cut has no place in the list.
fn listed(id: Str, roll: Roll, cut_number: Int, order: Order?) -> Listed? {
  if not roll.has_offcut(cut_number) { return none }
  var piece: Span? = none
  if order is some(wanted) {
    piece = try advice.longest_from_offcut(roll, cut_number, wanted)
  }

  Listed { tag: Flat { value: try label.tag(id, roll, cut_number) }, piece }
}

// The store pages by rows, and a roll has many offcuts. So this list has its own cursor, which is
// where the next page starts. As in the other lists, anything else gets the first page.
fn cursor(roll_id: Str, cut_number: Int) -> Text { "{roll_id}.{cut_number}" }

fn read_cursor(text: Str) -> (Code, Int)? {
  (roll_id, cut_number) = text.cut('.')
  (try Code.of(roll_id), try (try cut_number).to_int())
}

fn list(_: SignedIn<Text>, request: Request, paging: Paging, filter: Filter) -> Page<Listed> {
  start = read_cursor(paging.from)
  database.read(request, state => {
    var order: Order? = none
    if filter.order is some(id) { order = error.found(state.orders.get(id)) }
    shelved = match filter.fabric else order?.terms.fabric {
      some(fabric) => state.rolls.all_with_key(it => it.shelved_in_fabric, fabric)
      none => state.rolls.all_by(it => it.shelved)
    }

    var items = List<Listed>()
    for row in shelved.from(start?.0 else "") {
      (id, roll) = (row.key(), row.value())
      for cut_number in 1..=roll.cuts.size {
        if start is some((first_id, first)) and id == first_id and cut_number < first { continue }
        item = listed(id, roll, cut_number, order) else continue
        if items.size == paging.limit { return Page { items, next: cursor(id, cut_number) } }
        items.push(item)
      }
    }

    Page { items, next: none }
  })
}
