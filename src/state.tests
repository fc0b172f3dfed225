// These tests break each rule in `State.rules` on purpose. The routes never do, so nothing else
// would notice if a rule were weakened or removed.
import ./points { Band }
import ./samples { placed, strict }

fn sample_state() -> State {
  var state = State {}
  state.points_tables.insert(1, PointsTable { bands: [Band { kind: "HOLE", points: 4 }] })
  state
}

fn is_allowed(make_edit: fn(edit State)) -> Bool {
  before = sample_state()
  var after = copy before, tx = saved_state.fake_tx("", Moment.epoch())
  make_edit(edit after)
  saved_state.run_rules(before, after, edit tx)
  tx.broken_rule is none
}

test "a points table never changes" {
  lenient = PointsTable { bands: [Band { kind: "HOLE", points: 1 }] }
  expect is_allowed(state => state.points_tables.put(2, lenient))
  expect not is_allowed(state => state.points_tables.put(1, lenient))
}

test "a fabric has at most 200 open orders" {
  order = placed(order.Terms { ..strict(1, 100), fabric: "SILK" })
  expect is_allowed(state => for i in 0..200 { state.orders.put("{i}", order) })
  expect not is_allowed(state => for i in 0..201 { state.orders.put("{i}", order) })

  var closed = copy order
  closed.close()
  expect is_allowed(state => for i in 0..201 { state.orders.put("{i}", closed) })
}
