// Tries the built server, for what a simulation can't show: real sockets and files, and the
// time that it takes with the longest roll, and the most reports, flaws and open orders.
import exec
import json { Json }
import settings
import web

data Session is Json { token: Text }

// Starts the server, and waits until it says that it's ready.
fn start() -> exec.Child {
  program = settings.program("PROGRAM") else panic("PROGRAM isn't set")
  options = exec.Start {
    output: :pipe,
    error: :inherit,
    env: [
      exec.Variable { name: "OWNER_NAME", value: "omar" },
      exec.Variable { name: "OWNER_PASSWORD", value: "a long password" },
    ],
    overrides: exec.any_environment(),
  }

  :started(server) = exec.start(program, options) else panic("the server didn't start")
  if Exec.stream(server, :output)?.next() is none { panic("the server didn't start") }
  server
}

fn log_in() -> web.Client {
  url = settings.url("URL") else panic("URL isn't set")
  var api = web.Client { site: web.site(url) }
  token = api.post_json<Session>("/login", `{"name":"omar","password":"a long password"}`).token
  api.auth = web.bearer_from_secret(copy token, url)
  api
}

const records = 2_000
const stretch_cm = 250

fn post(api: web.Client, path: Url, body: Str) {
  _ = api.post(path, :bytes("application/json", copy body.bytes))
}

fn get(api: web.Client, path: Url) -> json.Tree { api.get_json<json.Tree>(path) }

fn enter_orders(api: web.Client) {
  for number in 0..200 {
    post(
      api,
      "/orders",
      """
        \{"id": "O{number}", "terms": \{"buyer": "Noor", "fabric": "LAWN", "pieces": 10000,
          "piece_cm": {1_000 + 37 * number}, "short_pieces": \{"count": 10000, "min_cm": {stretch_cm}},
          "min_width_cm": 100, "max_points_per_100_m2": {40 - number % 20}, "one_shade": {number % 2 == 1}}}
        """,
    )
  }
}

// The flaw in the stretch that starts here.
fn slub(at: Int) -> Text {
  json.object()
    .put("kind", "SLUB")
    .put("from_cm", at + 1 + at % 97)
    .put("to_cm", at + 5 + at % 97)
    .finish()
}

// The stretch that starts at `missed_cm` is reported without its flaw.
fn inspect_roll(api: web.Client, missed_cm: Int) {
  post(
    api,
    "/rolls",
    """
      \{"id": "R1", "ticket": \{"mill": "Indus", "fabric": "LAWN", "length_cm": 500000,
        "width_cm": 110, "max_points_per_100_m2": 20}}
      """,
  )
  for at in 0..records * stretch_cm by stretch_cm {
    post(
      api,
      "/rolls/R1/reports",
      """
        \{"from_cm": {at}, "to_cm": {at + stretch_cm}, "width_cm": {110 + at % 3}, "shade": "S{at / 50_000}",
          "flaws": [{if at == missed_cm { "" } else { slub(at) }}]}
        """,
    )
  }

  post(api, "/rolls/R1/end", `{"at_cm":500000}`)
}

fn cut_roll(api: web.Client, cuts: Int) {
  for at in 0..cuts * stretch_cm by stretch_cm {
    piece = json.object().put("order", "O0").put("from_cm", at).put("to_cm", at + stretch_cm)
    post(api, "/rolls/R1/pieces", piece.finish())
  }
}

fn check_advice(api: web.Client, path: Url) {
  if get(api, path).at("next").at("action").text() != "cut" { panic("no cut is advised") }
}

// Shelves the rest of a shade, and cuts its first piece from there.
fn cut_by_offcut(api: web.Client, from_cm: Int, cut_number: Int) {
  to_cm = (from_cm + 1).round_up(50_000)
  post(api, "/rolls/R1/offcuts", json.object().put("from_cm", from_cm).put("to_cm", to_cm).finish())
  check_advice(api, "/rolls/R1/advice?offcut={cut_number}")
  found = get(api, "/offcuts?order=O0").at("items").item(0).at("piece")
  piece = json.object().put("order", "O0").put("offcut", cut_number).put("from_cm", from_cm)
  if found.at("from_cm").int() != from_cm { panic("the offcut isn't listed") }
  post(api, "/rolls/R1/pieces", piece.put("to_cm", from_cm + stretch_cm).finish())
}

// The last two cuts are an offcut and a piece from it. The last flaw is found in what's left of it.
pub fn try_with_cuts(cuts: Int) {
  var server = start()
  api = log_in()
  bands = web.Request { method: "PUT", body: :json(`{"bands":[{"kind":"SLUB","points":1}]}`) }
  _ = api.request("/points-table", bands)
  enter_orders(api)
  missed_cm = (cuts - 1) * stretch_cm
  inspect_roll(api, missed_cm)
  check_advice(api, "/rolls/R1/advice")
  shortest = web.Request { method: "PUT", body: :json(`{"shortest_offcut_cm":100}`) }
  _ = api.request("/settings", shortest)
  check_advice(api, "/rolls/R1/advice")

  cut_roll(api, cuts - 2)
  cut_by_offcut(api, (cuts - 2) * stretch_cm, cut_number: cuts - 1)
  post(api, "/rolls/R1/flaws", slub(missed_cm))

  // It's all really on the disk.
  _ = exec.stop(server, :kill, 0s)
  server = start()
  evidence = get(api, "/rolls/R1/claim")
  if evidence.at("balance").at("pieces_cm").int() != (cuts - 1) * stretch_cm {
    panic("a piece is lost")
  }

  if evidence.at("points").int() != records { panic("a flaw is lost") }
  if get(api, "/rolls/R1/labels") != get(api, "/orders/O0/labels") { panic("the labels differ") }
  if exec.stop(server, :term, 10s) is not :exited(0) { panic("the server didn't stop cleanly") }
}
