// The stored data, and the rules that every change to it has to follow.
part proofs/state

import error
import server/saved_state { Tx }
import server/store
import ./cloth { Flaw, Sighting, Stretch }
import ./cutting
import ./label { Label }
import ./order { Order, Supply }
import ./points { PointsTable }
import ./refusal { Refusal }
import ./roll { Cut, Roll, max_records }
import ./units { Length, Span, Stamp }

pub type State {
  // By version, from 1. Old ones are kept, to show a mill how a flaw was scored.
  pub points_tables: store.Table<Int, PointsTable> = store.Table(),
  pub rolls: store.Table<Text, Roll, store.InMemory, RollIndexes> = store.Table(),
  pub orders: store.Table<Text, Order, store.InMemory, OrderIndexes> = store.Table(),

  // The shortest length that advice sets aside. While it's none, advice sets none aside.
  pub shortest_offcut_cm: Length? = none,
}

pub State is store.Tables

pub const database = saved_state.Database<State>.new()

// The rolls that have cloth on the shelf, by id and by fabric.
pub data RollIndexes { shelved: store.Index<Text>, shelved_in_fabric: store.Index<Text> }

RollIndexes is store.Indexes<Text, Roll> {
  fn add_keys(edit self, id: Text, roll: Roll) {
    if roll.balance().offcuts_cm == 0 { return }
    @shelved.add(id)
    @shelved_in_fabric.add(roll.ticket.fabric)
  }
}

pub data OrderIndexes { open_in_fabric: store.Index<Text> }

OrderIndexes is store.Indexes<Text, Order> {
  fn add_keys(edit self, _id: Text, order: Order) {
    if order.status() is :open { @open_in_fabric.add(order.terms.fabric) }
  }
}

// Each plan weighs all the open orders for its fabric, so this bounds how long one takes.
const max_open_orders = 200

// The version of the points table that's in force, or 0 if the clerk hasn't entered one.
pub fn State.points_version(self) -> Int { @points_tables.size() }

// The open orders for a fabric with their ids, oldest first.
pub fn State.open_orders(self, fabric: Str) -> List<(Text, Order)> {
  open = @orders.all_with_key(it => it.open_in_fabric, fabric).to_list()
  open.sorted_by(((_, order)) => order.placed_at)
}

// Scores a sighting by the points table that's in force.
fn State.score(self, sighting: Sighting, seen: Stamp) -> List<Flaw> {
  claim succeeds == @can_score(sighting)
  claim if succeeds { @are_meters_of(sighting, result) }

  version = @points_version()
  scores = @points_tables.get(version) else fail Refusal.not_in_points_table
  sighting.score(scores, version, seen)
}

// Adds one of a report's flaws, which has to start in uncut cloth.
fn State.add_reported_flaw(self, edit roll: Roll, sighting: Sighting, seen: Stamp) {
  claim succeeds == (@can_add(old roll, sighting) and old roll.cut_cm <= sighting.span.from_cm)
  claim roll.changes_only_uncut_cloth_of(old roll)
  claim if succeeds { @has_recorded(roll, sighting) }
  claim if succeeds { @has_added(old roll, roll, sighting) }

  meters = @score(sighting, seen)
  proof meters_fit_as_whole(self, roll, sighting, meters)
  roll.check_uncut(meters[0].span)
  roll.add_flaw(meters)
}

// Adds a flaw that its report left out. Unlike a report's, it may start in waste or an offcut.
pub fn State.add_missed_flaw(self, edit roll: Roll, sighting: Sighting, seen: Stamp) {
  claim succeeds == @can_add(old roll, sighting)
  claim if succeeds { @has_added(old roll, roll, sighting) }
  claim roll.changes_only_unsold_cloth_of(old roll)
  claim roll.balance() == (old roll).balance()

  meters = @score(sighting, seen)
  proof meters_fit_as_whole(self, roll, sighting, meters)
  roll.add_flaw(meters)
}

// Adds the next stretch to the roll, with the flaws that were seen as it was unwound.
pub fn State.add_report(self, edit roll: Roll, stretch: Stretch, sightings: [Sighting]) {
  claim roll.changes_only_uncut_cloth_of(old roll)
  claim if succeeds { roll.stretches == old roll.stretches + [stretch] }
  claim if succeeds {
    every sighting in sightings { @has_recorded(roll, sighting) }
  }

  // Each flaw has a centimeter in the stretch.
  claim if succeeds {
    every sighting in sightings {
      max(sighting.span.from_cm, stretch.span.from_cm)
        < min(sighting.span.to_cm, stretch.span.to_cm)
    }
  }

  claim if succeeds {
    (old roll.flaws).is_prefix_of(roll.flaws)
      and roll.flaws.size == old roll.flaws.size + sightings.sum(sighting => sighting.meters())
  }

  roll.inspect(stretch)
  for sighting in sightings { @add_reported_flaw(edit roll, sighting, stretch.seen) }

  // This comes last, so that any other refusal of the report is the one that's given.
  if not sightings.all(sighting => sighting.span.overlaps(stretch.span)) {
    fail Refusal.flaw_outside_report
  }
}

// By the newest table. It doesn't share `points_version` with the code.
spec fn State.has_recorded(self, roll: Roll, sighting: Sighting) -> Bool {
  @points_tables.row(@points_tables.size()) is some(scores)
    and sighting.is_recorded(roll.flaws, scores)
}

spec fn State.can_score(self, sighting: Sighting) -> Bool {
  @points_tables.row(@points_tables.size()) is some(scores)
    and scores.can_score(sighting.kind, sighting.size_cm())
}

spec fn State.are_meters_of(self, sighting: Sighting, flaws: [Flaw]) -> Bool {
  @points_tables.row(@points_tables.size()) is some(scores)
    and flaws.size == sighting.meters()
    and every meter, flaw in flaws { sighting.has_meter(meter, flaw, scores) }
}

spec fn State.can_add(self, roll: Roll, sighting: Sighting) -> Bool {
  @can_score(sighting)
    and roll.can_have_flaw(sighting.span)
    and roll.flaws.size + sighting.meters() <= max_records
}

// The roll has gained each meter of the sighting once, and no other flaw, and has lost none.
spec fn State.has_added(self, before: Roll, after: Roll, sighting: Sighting) -> Bool {
  before.flaws.is_prefix_of(after.flaws)
    and @are_meters_of(sighting, after.flaws[before.flaws.size..])
}

// Cuts a piece for an order, saves it in both, and returns its label.
pub fn State.cut_piece(
  edit self,
  roll_id: Str,
  order_id: Str,
  span: Span,
  made: Stamp,
  offcut: Int?,
) -> Label {
  claim if (old self).is_valid() { @is_valid() }

  spec before = self
  uncut = error.found(@rolls.get(roll_id))
  wanted = error.found(@orders.get(order_id))
  (roll, order) = cutting.cut_for_order(
    roll_id, uncut, order_id, wanted, span, made, offcut,
  ) catch refused {
    fail refused.to_error()
  }

  label = Label(roll_id, roll, roll.cuts.size, order.terms)
  @rolls.put(roll_id, roll)
  @orders.put(order_id, order)
  proof cut_keeps_valid(before, self, roll_id, order_id)
  label
}

// Whether a cut is waste, or a piece that its order has on record, in that order's fabric and under
// its tolerance. `at` is the cut's index.
fn State.is_in_its_order(self, roll_id: Str, roll: Roll, at: Size) -> Bool {
  cut = roll.cuts[at]
  piece = cut.piece else return true
  order = @orders.get(piece.order_id) else return false
  piece.tolerance == order.terms.tolerance()
    and roll.ticket.fabric == order.terms.fabric
    and order.supplied.any(supply => {
      supply.roll_id == roll_id
        and supply.cut_number == at + 1
        and is_same_piece(supply, cut, piece.order_id)
    })
}

// Whether a piece that an order has on record is a cut that was made for it.
fn State.is_on_its_roll(self, order_id: Str, supply: Supply) -> Bool {
  @rolls.read(supply.roll_id, roll => {
    1 <= supply.cut_number <= roll.cuts.size
      and is_same_piece(supply, roll.cuts[supply.cut_number - 1], order_id)
  }) else false
}

fn is_same_piece(supply: Supply, cut: Cut, order_id: Str) -> Bool {
  cut.piece is some(piece)
    and piece.order_id == order_id
    and piece.grade.shade == supply.shade
    and cut.span.length() == supply.length_cm
}

// The rolls and the orders have the same pieces. Every change keeps this true.
spec fn State.is_valid(self) -> Bool {
  (every id: Text {
    if @rolls.row(id) is some(roll) {
      every at in 0..roll.cuts.size { @is_in_its_order(id, roll, at) }
    }
  })
    and every id: Text {
      if @orders.row(id) is some(order) {
        every at, supply in order.supplied {
          @is_on_its_roll(id, supply) and order.is_first_record(at)
        }
      }
    }
}

pub State is saved_state.Stored {
  keeps_members = true

  fn rules(before: State, after: State, edit tx: Tx) {
    // A new table won't compile until it's listed here.
    State { points_tables, rolls, orders, shortest_offcut_cm: _ } = after

    tables_kept = points_tables.all_old_rows(before.points_tables, _ => false)
    tx.guard_rule("a points table never changes", tables_kept)

    cuts_kept = rolls.all_changes(before.rolls, (_, old_roll, new_roll) => {
      was = old_roll else return true
      new_roll is some(roll) and roll.cuts.first_items(was.cuts.size) == was.cuts
    })

    keeps_cuts = tx.keeps_rule("a cut is never lost or changed", cuts_kept)
    proved require keeps_cuts

    cloth_kept = rolls.all_changes(before.rolls, (_, old_roll, new_roll) => {
      was = old_roll else return true
      new_roll is some(roll) and roll.changes_only_unsold_cloth_of(was)
    })

    keeps_cloth = tx.keeps_rule("cut cloth keeps its flaws, and a piece its label", cloth_kept)
    proved require keeps_cloth

    orders_kept = orders.all_changes(before.orders, (_, old_order, new_order) => {
      was = old_order else return true
      new_order is some(order)
        and order.terms == was.terms
        and order.supplied.first_items(was.supplied.size) == was.supplied
    })

    keeps_orders = tx.keeps_rule("an order keeps its terms and its pieces", orders_kept)
    proved require keeps_orders

    pieces_supplied = rolls.all_changes(before.rolls, (id, old_roll, new_roll) => {
      roll = new_roll else return true
      every at in (old_roll?.cuts.size else 0)..roll.cuts.size {
        after.is_in_its_order(id, roll, at)
      }
    })

    supplies_pieces = tx.keeps_rule("each piece is in its order", pieces_supplied)
    proved require supplies_pieces

    supplies_cut = orders.all_changes(before.orders, (id, old_order, new_order) => {
      order = new_order else return true
      every at in (old_order?.supplied.size else 0)..order.supplied.size {
        after.is_on_its_roll(id, order.supplied[at]) and order.is_first_record(at)
      }
    })

    tx.guard_rule("each of an order's pieces is a cut of its own", supplies_cut)

    within_quota = orders.all_new_values(
      before.orders,
      order => order.terms.fabric,
      fabric => {
        orders.count_by(it => it.open_in_fabric, fabric) <= max_open_orders
      },
    )

    tx.guard_rule(
      "open orders are limited",
      within_quota,
      message: "A fabric can have 200 open orders.",
    )

    if not tx.skips_proof {
      proved require if before.is_valid() { after.is_valid() }
      proved require if before.is_valid() { supplies_cut }
    }
  }
}
