// The clerk's routes for the settings.
import error
import json { Json }
import server/http { Request, Response, SignedIn }
import server/verbs { Verbs }
import /src/access { Clerk }
import /src/state { database }
import /src/units { Length }

pub fn add_routes(edit router: http.Router<Text>) {
  router.write("PUT /settings", change)
  router.read("GET /settings", show)
}

data Settings { shortest_offcut_cm: Length? }
Settings is Json { writes_null = true }

// The field may be null but has to be sent, so that leaving it out doesn't send cloth to waste.
data NewSettings is Json { shortest_offcut_cm: Length?? }

fn change(clerk: Clerk, request: Request, new: NewSettings) -> Response {
  shortest_offcut_cm = error.check_field("shortest_offcut_cm", new.shortest_offcut_cm, "is needed")
  database.write(request, clerk.caller, (state, _) => {
    state.shortest_offcut_cm = shortest_offcut_cm
    http.json_of(200, Settings { shortest_offcut_cm })
  })
}

fn show(_: SignedIn<Text>, request: Request) -> Settings {
  database.read(request, state => Settings { shortest_offcut_cm: state.shortest_offcut_cm })
}
