// The scenes that try the whole server at once. Each feature's own are in scenes/, and the helpers
// are in scenes/shop.tests.
import json
import server/access_test { Customer }
import server/request_search
import server/scenarios { kill, start }
import ./order { Terms }
import ./roll { Ticket }
import ./samples
import ./scenes/shop {
  add_flaw, add_roll, claimed, correct_ticket, cut, end, flaw, hire, log_in, place, points_table,
  remove, report, rewind, set_aside, set_points, set_shortest_offcut, stretch, tagged, usual_terms,
  with_server,
}
import ./shop_model

with scenarios

type Steps = List<shop_model.Step> where it.size <= 30

test "the server accepts just what a plain model does, and its labels never change" (steps: Steps) {
  set_time_limit(5m)
  with_server(() => {
    owner = log_in("omar")
    _ = set_points(owner, shop_model.points_table)
    for at, terms in shop_model.terms {
      expect owner.post("/orders", "\{\"id\":\"O{at}\",\"terms\":{terms}}").status() == 201
      expect add_roll(owner, "R{at}").status() == 201
    }

    var shop = shop_model.Shop {}, labels = List.filled(2, List<Text>())
    for step in shop_model.opening_steps() + steps {
      sent = shop.perform(step)
      (path, roll) = ("/rolls/R{step.roll}", shop.rolls[step.roll])
      reply = owner.post("{path}/{sent.route}", sent.body)
      creates = sent.route is "pieces" | "offcuts"
      expect reply.status() == if not sent.is_fair { 409 } else if creates { 201 } else { 200 }
      if sent.is_fair and sent.route == "pieces" {
        made = roll.pieces.last() else panic("the model has cut it")
        expect ["length_cm", "width_cm", "points"].map(name => reply.int_at(name))
          == [made.length_cm, made.width_cm, made.points]
        expect reply.text_at("shade") == made.shade and reply.text_at("order") == "O{made.order}"
        labels[step.roll].push(reply.body)
      }

      saved = owner.get(path)
      expect ["measured_cm", "pieces_cm", "waste_cm", "remainder_cm", "offcuts_cm"].map(
        name => saved.int_at(name)
      ) == roll.balance()
      expect saved.int_at("flaws.size") == roll.marks.size
    }

    kill()
    start([])
    for at in 0..2 {
      expect owner.get("/rolls/R{at}/labels").body == "\{\"labels\":[{labels[at].join(",")}]}"
      expect owner.get("/orders/O{at}/labels").int_at("labels.size") == shop.pieces_for(at).size
      expect claimed(owner, "R{at}") == shop.rolls[at].claimed()
    }

    expect tagged(owner) == shop.rolls.flat_map(roll => roll.tags())
  })
}

// Two more of the merchant's staff, with a roll that's partly cut for an order.
fn set_up_shift(name: Str) -> Customer {
  (clerk, inspector) = (hire("{name}_clerk", :clerk), hire("{name}_inspector", :inspector))
  id = name.upper_ascii()
  _ = set_points(clerk, points_table)
  _ = set_shortest_offcut(clerk, "500")
  _ = place(clerk, id, Terms { ..usual_terms(), buyer: "{name} & Sons" })
  _ = place(clerk, "{id}-2", Terms { ..usual_terms(), buyer: name, one_shade: false })
  _ = add_roll(clerk, id)
  _ = correct_ticket(clerk, Ticket { ..samples.ticket(), mill: name }, roll: id)
  _ = report(inspector, stretch(0, 3_000, flaw("SLUB", 5, 10)), roll: id)
  expect cut(inspector, id, 0, 1_000, roll: id).status() == 201
  _ = inspector.get("/rolls/{id}/labels/1")
  _ = add_flaw(inspector, flaw("HOLE", 1_090, 1_100), roll: id)
  _ = remove(inspector, 1_000, 1_100, roll: id)
  _ = end(inspector, 3_000, roll: id)
  _ = rewind(inspector, 2_500, roll: id)

  // A cut only works once, so the search needs uncut rolls to repeat those requests on.
  for spare in ["{id}-2", "{id}-3", "{id}-6"] {
    _ = add_roll(clerk, spare)
    _ = report(inspector, stretch(0, 3_000), roll: spare)
  }

  _ = remove(inspector, 0, 1_000, roll: "{id}-2")
  _ = set_aside(inspector, 0, 2_500, roll: "{id}-6")
  _ = remove(inspector, 0, 1_000, offcut: 1, roll: "{id}-6")

  // Likewise, a report only works where the last one ended, so the search needs a roll with none.
  _ = add_roll(clerk, "{id}-4")
  _ = add_roll(clerk, "{id}-5")
  _ = report(inspector, stretch(0, 1_000), roll: "{id}-4")

  // The search can't guess a password, so it needs a change of one to repeat.
  password = "{name}_inspector password"
  change = json.object().put("old_password", password).put("password", password).finish()
  expect inspector.post("/password", change).status() == 200
  returned = log_in("{name}_inspector")
  Customer {
    people: [log_in("omar"), clerk, returned],
    refused: [
      (clerk, "/staff/*"),
      (returned, "/staff/*"),
      (returned, "POST /orders/*"),
      (returned, "PUT /*"),
    ],
  }
}

test "no route shows a stranger anything, or lets a role do another's job" {
  set_time_limit(5m)
  access_test.run(with_server, set_up_shift, [:shared("/*")])
}

test "no sequence of requests breaks a rule or panics" (seed: request_search.Seed) {
  set_time_limit(2m)
  request_search.run(with_server, seed, set_up_shift)
}
