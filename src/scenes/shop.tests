// The helpers for scenes, which are tests that run the real server on a simulated network, disk and
// clock. Each feature's scenes are in a file beside this one, and main.tests has those for the
// whole server.
import json { Json }
import server/scenarios { Reply, TestClient, anonymous, as_user }
import /src/access { Role }
import /src/main
import /src/order { Terms }
import /src/roll { Ticket }
import /src/samples { in_one_shade, strict }

// The server and its staff.

pub fn with_server(scenario: fn()) {
  scenarios.run(main.main, settings: ["OWNER_NAME=omar", "OWNER_PASSWORD=omar password"], scenario)
}

pub fn log_in(name: Str) -> TestClient {
  as_user(name)
    .with_login(anonymous().post("/login", "name={name}&password={name}+password", :form))
}

pub fn hire(name: Str, role: Role) -> TestClient {
  person = json.object().put("name", name).put("password", "{name} password").put("role", role.name)
  expect log_in("omar").post("/staff", person.finish()).status() == 201
  log_in(name)
}

// The bodies of requests.

// README.md's points table.
pub const points_table = """
  \{"bands": [
    \{"kind": "SLUB", "up_to_cm": 7, "points": 1},
    \{"kind": "SLUB", "up_to_cm": 15, "points": 2},
    \{"kind": "SLUB", "points": 4},
    \{"kind": "HOLE", "points": 4}
  ]}
  """

// Two pieces of 10 meters in one shade, each of which may have 2 points.
pub fn usual_terms() -> Terms {
  Terms { ..in_one_shade(strict(2, 1_000)), buyer: "Noor & Sons", max_points_per_100_m2: 20 }
}

pub fn stretch(
  from_cm: Int,
  to_cm: Int,
  flaws: Str = "",
  shade: Str = "A",
  width_cm: Int = 100,
) -> Text {
  """
    \{"from_cm":{from_cm},"to_cm":{to_cm},"width_cm":{width_cm},"shade":"{shade}","flaws":[{flaws}]}
    """
}

pub fn flaw(kind: Str, from_cm: Int, to_cm: Int) -> Text {
  json.object().put("kind", kind).put("from_cm", from_cm).put("to_cm", to_cm).finish()
}

// A flaw of 3 cm at each of these positions.
pub fn specks(kind: Str, positions: [Int]) -> Text {
  positions.map(at => flaw(kind, at, at + 3)).join(",")
}

pub fn length(from_cm: Int, to_cm: Int, offcut: Int? = none) -> json.Writer {
  body = json.object().put("from_cm", from_cm).put("to_cm", to_cm)
  if offcut is some(number) { body.put("offcut", number) } else { body }
}

// Requests, each of which returns its reply. Those for a roll are for R1, unless they name another.

pub fn set_points(client: TestClient, table: Str) -> Reply { client.put("/points-table", table) }

pub fn set_shortest_offcut(client: TestClient, cm: Str) -> Reply {
  client.put("/settings", "\{\"shortest_offcut_cm\":{cm}}")
}

data SentOrder is Json { id: Text, terms: Terms }

pub fn place(client: TestClient, id: Str, terms: Terms = usual_terms()) -> Reply {
  client.post("/orders", json.encode(SentOrder { id, terms }))
}

pub fn close_order(client: TestClient, id: Str) -> Reply { client.post("/orders/{id}/close", "") }

pub fn add_roll(client: TestClient, id: Str) -> Reply {
  client.post("/rolls", json.object().put("id", id).put("ticket", samples.ticket()).finish())
}

pub fn correct_ticket(client: TestClient, ticket: Ticket, roll: Str = "R1") -> Reply {
  client.put("/rolls/{roll}/ticket", json.encode(ticket))
}

pub fn report(client: TestClient, body: Str, roll: Str = "R1") -> Reply {
  client.post("/rolls/{roll}/reports", body)
}

pub fn add_flaw(client: TestClient, body: Str, roll: Str = "R1") -> Reply {
  client.post("/rolls/{roll}/flaws", body)
}

pub fn rewind(client: TestClient, at_cm: Int, roll: Str = "R1") -> Reply {
  client.post("/rolls/{roll}/rewind", json.object().put("at_cm", at_cm).finish())
}

pub fn end(client: TestClient, at_cm: Int, roll: Str = "R1") -> Reply {
  client.post("/rolls/{roll}/end", json.object().put("at_cm", at_cm).finish())
}

pub fn cut(
  client: TestClient,
  order: Str,
  from_cm: Int,
  to_cm: Int,
  offcut: Int? = none,
  roll: Str = "R1",
) -> Reply {
  client.post("/rolls/{roll}/pieces", length(from_cm, to_cm, offcut).put("order", order).finish())
}

pub fn remove(
  client: TestClient,
  from_cm: Int,
  to_cm: Int,
  offcut: Int? = none,
  roll: Str = "R1",
) -> Reply {
  client.post("/rolls/{roll}/waste", length(from_cm, to_cm, offcut).finish())
}

pub fn set_aside(client: TestClient, from_cm: Int, to_cm: Int, roll: Str = "R1") -> Reply {
  client.post("/rolls/{roll}/offcuts", length(from_cm, to_cm).finish())
}

pub fn advice(client: TestClient, offcut: Int? = none) -> Reply {
  if offcut is some(number) { return client.get("/rolls/R1/advice?offcut={number}") }
  client.get("/rolls/R1/advice")
}

// Shops to start from.

// Enters a points table and the roll R1, and returns a clerk and an inspector.
pub fn open_shop() -> (TestClient, TestClient) {
  clerk = hire("sana", :clerk)
  expect set_points(clerk, points_table).status() == 200
  expect add_roll(clerk, "R1").status() == 201
  (clerk, hire("bilal", :inspector))
}

// Opens the shop, and returns its clerk. R1 has these reports, and its ticket has their length.
pub fn shop_with_roll(
  reports: [Text],
  has_ended: Bool = true,
  ticket_width_cm: Int = 100,
) -> TestClient {
  (clerk, _) = open_shop()
  for body in reports { expect report(clerk, body).status() == 200 }
  length_cm = clerk.get("/rolls/R1").int_at("measured_cm")
  ticket = Ticket { ..samples.ticket(), length_cm, width_cm: ticket_width_cm }
  expect correct_ticket(clerk, ticket).status() == 200
  if has_ended { expect end(clerk, length_cm).status() == 200 }
  clerk
}

// A shop with an order for 30 meters. A hole has turned up in its offcut of 50.
pub fn shop_with_holed_offcut(hole_cm: Int) -> TestClient {
  clerk = shop_with_roll([stretch(0, 5_000)])
  expect set_aside(clerk, 0, 5_000).status() == 201
  expect add_flaw(clerk, flaw("HOLE", hole_cm, hole_cm + 3)).status() == 200
  expect place(clerk, "O1", strict(1, 3_000)).status() == 201
  clerk
}

// What the replies say.

// The position that a refusal to part a flaw offers in its place.
pub fn offered_cm(refusal: Reply) -> Int? {
  expect refusal.status() == 409 and refusal.text_at("error") == "through_a_flaw"
  [position] = refusal.text_at("message").words().filter_map(word => word.to_int()) else return none
  position
}

// The pieces, the waste, the remainder and the offcuts.
pub fn balance(client: TestClient) -> List<Int> {
  roll = client.get("/rolls/R1")
  ["pieces_cm", "waste_cm", "remainder_cm", "offcuts_cm"].map(name => roll.int_at(name))
}

// Each offcut's roll and cut number.
pub fn shelf(page: Reply) -> List<Text> {
  List.filled_by(page.int_at("items.size"), at => {
    "{page.text_at("items.{at}.roll")}/{page.int_at("items.{at}.cut_number")}"
  })
}

// The points on the first tag in the list, and the places of its flaws.
pub fn first_tag(client: TestClient) -> (Int, List<(Int, Int)>) {
  page = client.get("/offcuts")
  places = List.filled_by(page.int_at("items.0.flaws.size"), at => {
    (page.int_at("items.0.flaws.{at}.from_cm"), page.int_at("items.0.flaws.{at}.to_cm"))
  })

  (page.int_at("items.0.points"), places)
}

// The points of the flaws on each tag in the list, from the least.
pub fn tagged(client: TestClient) -> List<List<Int>> {
  page = client.get("/offcuts")
  List.filled_by(page.int_at("items.size"), at => {
    flaws = "items.{at}.flaws"
    List.filled_by(page.int_at("{flaws}.size"), i => page.int_at("{flaws}.{i}.points")).sorted()
  })
}

// The claim's count of flaws, its points, and each removal's points.
pub fn claimed(client: TestClient, roll: Str = "R1") -> (Int, Int, List<Int>) {
  evidence = client.get("/rolls/{roll}/claim")
  removals =
    List.filled_by(evidence.int_at("waste.size"), at => evidence.int_at("waste.{at}.points"))
  (evidence.int_at("flaws.size"), evidence.int_at("points"), removals)
}

pub fn next_step(client: TestClient, offcut: Int? = none) -> Text {
  advice(client, offcut).json_at("next")
}

// One of the advice's steps, as in "cut 0-300".
fn in_words(advised: Reply, step: Str) -> Text {
  action = advised.text_at("{step}.action")
  if action == "done" { return action }
  "{action} {advised.int_at("{step}.from_cm")}-{advised.int_at("{step}.to_cm")}"
}

// The next step and its reason.
pub fn next_in_words(client: TestClient, offcut: Int? = none) -> Text {
  advised = advice(client, offcut)
  "{in_words(advised, "next")}: {advised.text_at("reason")}"
}

// Doing as the advice says.

// Records each step of the plan, and returns them in words.
pub fn follow_plan(client: TestClient, offcut: Int? = none) -> List<Text> {
  advised = advice(client, offcut)
  var steps = List<Text>()
  for at in 0..advised.int_at("plan.size") {
    action = advised.text_at("plan.{at}.action")
    (from_cm, to_cm) = (advised.int_at("plan.{at}.from_cm"), advised.int_at("plan.{at}.to_cm"))
    expect next_step(client, offcut) == advised.json_at("plan.{at}")
    reply = match action {
      "set_aside" => set_aside(client, from_cm, to_cm)
      "remove" => remove(client, from_cm, to_cm, offcut)
      else => cut(client, advised.text_at("plan.{at}.order"), from_cm, to_cm, offcut)
    }

    expect reply.status() == if action == "remove" { 200 } else { 201 }
    steps.push(in_words(advised, "plan.{at}"))
  }

  steps
}

// Records each step that's advised, and returns them in words, down to what's kept.
pub fn follow_advice(client: TestClient, offcut: Int? = none) -> List<Text> {
  var steps = follow_plan(client, offcut)
  last = in_words(advice(client, offcut), "next")
  if last != "done" { steps.push(last) }
  steps
}
