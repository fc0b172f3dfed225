// The clerk's routes for the points table.
import error
import json { Json }
import server/http { Request, Response, SignedIn }
import server/verbs { Verbs }
import /src/access { Clerk }
import /src/points { Band, PointsTable }
import /src/state { database, State }

pub fn add_routes(edit router: http.Router<Text>) {
  // allow(mass-assignment): the clerk sets the whole table.
  router.write("PUT /points-table", set_table)
  router.read("GET /points-table", show)
}

pub data TableView is Json { version: Int, bands: List<Band> }

pub fn find(state: State, version: Int) -> TableView? {
  state.points_tables.get(version).map(scores => TableView { version, bands: scores.bands })
}

fn set_table(clerk: Clerk, request: Request, new: PointsTable) -> Response {
  database.write(request, clerk.caller, (state, _) => {
    version = state.points_version() + 1
    state.points_tables.insert(version, new)
    http.json_of(200, TableView { version, bands: new.bands })
  })
}

data Wanted is http.Query { version: Int? }

fn show(_: SignedIn<Text>, request: Request, wanted: Wanted) -> TableView {
  database.read(request, state => {
    error.found(find(state, wanted.version else state.points_version()))
  })
}
