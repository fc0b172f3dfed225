// The routes that say where to cut a roll, and record what the inspector cuts.
import error
import format { Flat }
import json { Json }
import server/http { Created, Reply, Request, Response, SignedIn }
import server/verbs { Verbs }
import /src/access
import /src/advice { Advice }
import /src/state { database }
import /src/subject { Subject }
import /src/units { Code, Span }
import ./rolls

pub fn add_routes(edit router: http.Router<Text>) {
  router.write("POST /rolls/:id/pieces", cut_piece)
  router.write("POST /rolls/:id/waste", remove)

  // A plan for the longest roll and the most orders takes seconds.
  router.with(http.Options { cpu: 30s }, group => group.read("GET /rolls/:id/advice", advise))
}

data Wanted is http.Query { offcut: Int? }

fn advise(_: SignedIn<Text>, request: Request, id: Str, wanted: Wanted) -> Advice {
  database.read(request, state => {
    roll = error.found(state.rolls.get(id))
    roll.check_offcut(wanted.offcut) catch refused { fail refused.to_error() }
    subject = Subject { offcut: wanted.offcut, shortest_offcut_cm: state.shortest_offcut_cm }
    advice.advise(roll, state.open_orders(roll.ticket.fabric), subject)
  })
}

data NewPiece is Json { order: Code, span: Flat<Span>, offcut: Int? }

fn cut_piece(caller: SignedIn<Text>, request: Request, id: Str, new: NewPiece) -> Response {
  database.write(request, caller, (state, tx) => {
    Created(state.cut_piece(id, new.order, new.span.value, access.stamp(tx), new.offcut)).respond()
  })
}

data Waste is Json { span: Flat<Span>, offcut: Int? }

fn remove(caller: SignedIn<Text>, request: Request, id: Str, waste: Waste) -> Response {
  rolls.change_roll(caller, request, id, (roll, _, made) => {
    roll.remove(waste.span.value, made, waste.offcut)
  })
}
