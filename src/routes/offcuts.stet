// The routes that put good cloth on the shelf.
import error
import format { Flat }
import json { Json }
import server/http { Created, Reply, Request, Response, SignedIn }
import server/verbs { Verbs }
import /src/access
import /src/label
import /src/state { database }
import /src/units { Span }

pub fn add_routes(edit router: http.Router<Text>) {
  router.write("POST /rolls/:id/offcuts", set_aside)
}

data NewOffcut is Json { span: Flat<Span> }

fn set_aside(caller: SignedIn<Text>, request: Request, id: Str, new: NewOffcut) -> Response {
  database.write(request, caller, (state, tx) => {
    var roll = error.found(state.rolls.get(id))
    roll.set_aside(new.span.value, access.stamp(tx)) catch refused { fail refused.to_error() }
    tag = label.tag(id, roll, roll.cuts.size) else panic("it has just been set aside")
    state.rolls.put(id, roll)
    Created(tag).respond()
  })
}
