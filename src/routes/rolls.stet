// The routes that enter a roll and follow its inspection.
import error
import format { Flat }
import json { Json }
import server/http { Created, Reply, Request, Response, SignedIn }
import server/verbs { Verbs }
import /src/access { Clerk }
import /src/cloth { Flaw, Sighting, Stretch }
import /src/refusal { Refusal, ThroughAFlaw }
import /src/roll { Balance, Cut, Roll, Ticket }
import /src/state { database, State }
import /src/units { Code, Position, Span, Stamp, Width }
import ./paging { Page, Paging }

pub fn add_routes(edit router: http.Router<Text>) {
  router.write("POST /rolls", add)
  router.read("GET /rolls", list)
  router.read("GET /rolls/:id", show)
  router.write("POST /rolls/:id/reports", report)
  router.write("POST /rolls/:id/end", end)
  router.write("POST /rolls/:id/flaws", add_missed_flaw)
  router.write("POST /rolls/:id/rewind", rewind)

  // allow(mass-assignment): the clerk sets the whole ticket.
  router.write("PUT /rolls/:id/ticket", correct_ticket)
}

data Summary is Json { id: Text, ticket: Ticket, has_ended: Bool, balance: Flat<Balance> }

fn summary(id: Str, roll: Roll) -> Summary {
  Summary {
    id,
    ticket: roll.ticket,
    has_ended: roll.has_ended,
    balance: Flat { value: roll.balance() },
  }
}

// Edits one roll in a transaction, and replies with its summary.
pub fn change_roll(
  caller: SignedIn<Text>,
  request: Request,
  id: Str,
  change: pure fn(edit Roll, State, Stamp) fails Refusal | ThroughAFlaw,
) -> Response {
  change_and_reply(caller, request, id, change, roll => http.json_of(200, summary(id, roll)))
}

// Edits one roll in a transaction. `reply` is given the roll as it then is.
pub fn change_and_reply(
  caller: SignedIn<Text>,
  request: Request,
  id: Str,
  change: pure fn(edit Roll, State, Stamp) fails Refusal | ThroughAFlaw,
  reply: pure fn(Roll) -> Response,
) -> Response {
  database.write(request, caller, (state, tx) => {
    var roll = error.found(state.rolls.get(id))
    change(edit roll, state, access.stamp(tx)) catch failure {
      match failure {
        Refusal(refused) => fail refused.to_error()
        ThroughAFlaw(refused) => fail refused.to_error()
      }
    }

    response = reply(roll)
    state.rolls.put(id, roll)
    response
  })
}

data NewRoll is Json { id: Code, ticket: Ticket }

fn add(clerk: Clerk, request: Request, new: NewRoll) -> Response {
  database.write(request, clerk.caller, (state, _) => {
    if state.rolls.has(new.id) { fail Refusal.id_taken.to_error() }
    roll = Roll(new.ticket)
    state.rolls.insert(new.id, roll)
    Created(summary(new.id, roll)).respond()
  })
}

fn list(_: SignedIn<Text>, request: Request, wanted: Paging) -> Page<Summary> {
  database.read(request, state => {
    page = state.rolls.all().page(wanted.from, wanted.limit, (id, roll) => summary(id, roll))
    Page { items: page.items, next: page.next }
  })
}

data Details is Json {
  summary: Flat<Summary>,
  stretches: List<Stretch>,
  flaws: List<Flaw>,
  cuts: List<Cut>,
}

fn show(_: SignedIn<Text>, request: Request, id: Str) -> Details {
  database.read(request, state => {
    roll = error.found(state.rolls.get(id))
    Details {
      summary: Flat { value: summary(id, roll) },
      stretches: roll.stretches,
      flaws: roll.flaws,
      cuts: roll.cuts,
    }
  })
}

data FlawReport is Json { kind: Code, span: Flat<Span>, across_cm: Width = 1 }

fn FlawReport.sighting(self) -> Sighting {
  Sighting { kind: @kind, span: @span.value, across_cm: @across_cm }
}

// `flaws` has no default, so that cloth is never taken for sound because a field was left out.
data Report is Json { span: Flat<Span>, width_cm: Width, shade: Code, flaws: List<FlawReport> }

fn report(caller: SignedIn<Text>, request: Request, id: Str, sent: Report) -> Response {
  change_roll(caller, request, id, (roll, state, seen) => {
    stretch = Stretch { span: sent.span.value, width_cm: sent.width_cm, shade: sent.shade, seen }
    state.add_report(edit roll, stretch, sent.flaws.map(flaw => flaw.sighting()))
  })
}

data Place is Json { at_cm: Position }

fn end(caller: SignedIn<Text>, request: Request, id: Str, place: Place) -> Response {
  change_roll(caller, request, id, (roll, _, _) => roll.end(place.at_cm))
}

fn add_missed_flaw(
  caller: SignedIn<Text>,
  request: Request,
  id: Str,
  flaw: FlawReport,
) -> Response {
  change_roll(
    caller,
    request,
    id,
    (roll, state, seen) => state.add_missed_flaw(edit roll, flaw.sighting(), seen),
  )
}

fn rewind(caller: SignedIn<Text>, request: Request, id: Str, place: Place) -> Response {
  change_roll(caller, request, id, (roll, _, _) => roll.rewind(place.at_cm))
}

fn correct_ticket(clerk: Clerk, request: Request, id: Str, ticket: Ticket) -> Response {
  change_roll(clerk.caller, request, id, (roll, _, _) => roll.correct_ticket(ticket))
}
