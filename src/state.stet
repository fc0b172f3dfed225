// The stored data, and the rules that every change to it has to follow.
import server/saved_state { Tx }
import server/store
import ./cloth { Sighting }
import ./order { Order }
import ./points { PointsTable }
import ./refusal { Refusal }
import ./roll { Roll }
import ./units { Stamp }

pub type State {
  // By version, from 1. Old ones are kept, to show a mill how a flaw was scored.
  pub points_tables: store.Table<Int, PointsTable> = store.Table(),
  pub rolls: store.Table<Text, Roll> = store.Table(),
  pub orders: store.Table<Text, Order, store.InMemory, OrderIndexes> = store.Table(),
}

pub State is store.Tables

pub const database = saved_state.Database<State>.new()

pub data OrderIndexes { open_in_fabric: store.Index<Text> }

OrderIndexes is store.Indexes<Text, Order> {
  fn add_keys(edit self, _id: Text, order: Order) {
    if order.status() is :open { @open_in_fabric.add(order.terms.fabric) }
  }
}

// Each plan weighs all the open orders for its fabric, so this bounds how long one takes.
const max_open_orders = 200

// The version of the points table that's in force, or 0 if the clerk hasn't entered one.
pub fn State.points_version(self) -> Int { @points_tables.size() }

// Scores a sighting by the points table that's in force, and adds it to the roll.
pub fn State.add_sighting(self, edit roll: Roll, sighting: Sighting, seen: Stamp) {
  version = @points_version()
  scores = @points_tables.get(version) else fail Refusal.not_in_points_table
  for flaw in sighting.score(scores, version, seen) { roll.add_flaw(flaw) }
}

pub State is saved_state.Stored {
  keeps_members = true

  fn rules(before: State, after: State, edit tx: Tx) {
    // A new table won't compile until it's listed here.
    State { points_tables, rolls: _, orders } = after

    tables_kept = points_tables.all_old_rows(before.points_tables, _ => false)
    tx.guard_rule("a points table never changes", tables_kept)

    within_quota = orders.all_new_values(
      before.orders,
      order => order.terms.fabric,
      fabric => {
        orders.count_by(it => it.open_in_fabric, fabric) <= max_open_orders
      },
    )

    tx.guard_rule(
      "open orders are limited",
      within_quota,
      message: "A fabric can have 200 open orders.",
    )
  }
}
