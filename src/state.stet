// The stored data, and the rules that every change to it has to follow.
import server/saved_state { Tx }
import server/store
import ./cloth { Sighting, Stretch }
import ./order { Order, Supply }
import ./points { PointsTable }
import ./refusal { Refusal }
import ./roll { Cut, Roll }
import ./units { Stamp }

pub type State {
  // By version, from 1. Old ones are kept, to show a mill how a flaw was scored.
  pub points_tables: store.Table<Int, PointsTable> = store.Table(),
  pub rolls: store.Table<Text, Roll> = store.Table(),
  pub orders: store.Table<Text, Order, store.InMemory, OrderIndexes> = store.Table(),
}

pub State is store.Tables

pub const database = saved_state.Database<State>.new()

pub data OrderIndexes { open_in_fabric: store.Index<Text> }

OrderIndexes is store.Indexes<Text, Order> {
  fn add_keys(edit self, _id: Text, order: Order) {
    if order.status() is :open { @open_in_fabric.add(order.terms.fabric) }
  }
}

// Each plan weighs all the open orders for its fabric, so this bounds how long one takes.
const max_open_orders = 200

// The version of the points table that's in force, or 0 if the clerk hasn't entered one.
pub fn State.points_version(self) -> Int { @points_tables.size() }

// The open orders for a fabric with their ids, oldest first.
pub fn State.open_orders(self, fabric: Str) -> List<(Text, Order)> {
  open = @orders.all_with_key(it => it.open_in_fabric, fabric).to_list()
  open.sorted_by(((_, order)) => order.placed_at)
}

// Scores a sighting by the points table that's in force, and adds it to the roll.
pub fn State.add_sighting(self, edit roll: Roll, sighting: Sighting, seen: Stamp) {
  claim roll.keeps_cut_cloth_of(old roll)
  claim if succeeds { @has_recorded(roll, sighting) }
  claim if succeeds {
    (old roll.flaws).is_prefix_of(roll.flaws)
      and roll.flaws.size == old roll.flaws.size + sighting.meters()
  }

  version = @points_version()
  scores = @points_tables.get(version) else fail Refusal.not_in_points_table
  for flaw in sighting.score(scores, version, seen) { roll.add_flaw(flaw) }
}

// Adds the next stretch to the roll, with the flaws that were seen as it was unwound.
pub fn State.add_report(self, edit roll: Roll, stretch: Stretch, sightings: [Sighting]) {
  claim roll.keeps_cut_cloth_of(old roll)
  claim if succeeds { roll.stretches == old roll.stretches + [stretch] }
  claim if succeeds {
    every sighting in sightings { @has_recorded(roll, sighting) }
  }

  claim if succeeds {
    (old roll.flaws).is_prefix_of(roll.flaws)
      and roll.flaws.size == old roll.flaws.size + sightings.sum(sighting => sighting.meters())
  }

  roll.inspect(stretch)
  for sighting in sightings { @add_sighting(edit roll, sighting, stretch.seen) }
}

spec fn State.has_recorded(self, roll: Roll, sighting: Sighting) -> Bool {
  @points_tables.row(@points_version()) is some(scores) and sighting.is_recorded(roll.flaws, scores)
}

// Whether a cut is waste, or a piece that its order has on record, under that order's tolerance.
fn State.is_in_its_order(self, roll_id: Str, cut_number: Int, cut: Cut) -> Bool {
  piece = cut.piece else return true
  order = @orders.get(piece.order_id) else return false
  supply = Supply { roll_id, cut_number, length_cm: cut.span.length(), shade: piece.grade.shade }
  piece.tolerance == order.terms.tolerance() and order.supplied.has(supply)
}

pub State is saved_state.Stored {
  keeps_members = true

  fn rules(before: State, after: State, edit tx: Tx) {
    // A new table won't compile until it's listed here.
    State { points_tables, rolls, orders } = after

    tables_kept = points_tables.all_old_rows(before.points_tables, _ => false)
    tx.guard_rule("a points table never changes", tables_kept)

    cuts_kept = rolls.all_changes(before.rolls, (_, old_roll, new_roll) => {
      was = old_roll else return true
      new_roll is some(roll) and roll.cuts.first_items(was.cuts.size) == was.cuts
    })

    keeps_cuts = tx.keeps_rule("a cut is never lost or changed", cuts_kept)
    proved require keeps_cuts

    cloth_kept = rolls.all_changes(before.rolls, (_, old_roll, new_roll) => {
      was = old_roll else return true
      new_roll is some(roll) and roll.keeps_cut_cloth_of(was)
    })

    keeps_cloth = tx.keeps_rule("cut cloth keeps its flaws and its fabric", cloth_kept)
    proved require keeps_cloth

    orders_kept = orders.all_changes(before.orders, (_, old_order, new_order) => {
      was = old_order else return true
      new_order is some(order)
        and order.terms == was.terms
        and order.supplied.first_items(was.supplied.size) == was.supplied
    })

    keeps_orders = tx.keeps_rule("an order keeps its terms and its pieces", orders_kept)
    proved require keeps_orders

    pieces_supplied = rolls.all_changes(before.rolls, (id, old_roll, new_roll) => {
      roll = new_roll else return true
      every at in (old_roll?.cuts.size else 0)..roll.cuts.size {
        after.is_in_its_order(id, at + 1, roll.cuts[at])
      }
    })

    tx.guard_rule("each piece is in its order", pieces_supplied)

    within_quota = orders.all_new_values(
      before.orders,
      order => order.terms.fabric,
      fabric => {
        orders.count_by(it => it.open_in_fabric, fabric) <= max_open_orders
      },
    )

    tx.guard_rule(
      "open orders are limited",
      within_quota,
      message: "A fabric can have 200 open orders.",
    )
  }
}
