import ./order { ShortPieces, Terms }
import ./samples { in_one_shade, inspected, placed, span, stamp, stretch, strict }

// Cuts these lengths, one after another, from 30 meters of shade A and then 30 of shade B.
fn cut_lengths(take order: Order, lengths: [Int]) -> Order {
  var roll = inspected([stretch(0, 3_000), stretch(3_000, 6_000, shade: "B")])
  for length in lengths {
    next = span(roll.cut_cm, roll.cut_cm + length)
    (roll, order) = cut_for_order("R1", roll, "O1", order, next, stamp())
  }

  order
}

test "an order takes its own fabric and length, until it's filled or closed" {
  var order = placed(strict(2, 1_000))
  expect cut_lengths(order, [1_000]).status() == :open
  expect cut_lengths(order, [1_000, 1_000]).status() == :filled
  expect cut_lengths(order, [1_000, 1_000, 1_000]) fails :order_not_open
  expect cut_lengths(order, [each(999, 1_001)]) fails :wrong_length
  expect cut_lengths(placed(Terms { ..order.terms, fabric: "SILK" }), [1_000]) fails :wrong_fabric
  order.close()
  expect cut_lengths(order, [1_000]) fails :order_not_open
}

test "short pieces are limited in number and in length" {
  order = placed(Terms { ..strict(3, 1_000), short_pieces: ShortPieces { count: 1, min_cm: 600 } })
  expect cut_lengths(order, [1_000, 600, 1_000]).status() == :filled
  expect cut_lengths(order, [599]) fails :wrong_length
  expect cut_lengths(order, [999, 999]) fails :wrong_length
}

test "an order in one shade keeps to the one that it names, or else to its first piece's" {
  terms = strict(2, 3_000)
  expect cut_lengths(placed(terms), [3_000, 3_000]).status() == :filled
  expect cut_lengths(placed(in_one_shade(terms)), [3_000, 3_000]) fails :wrong_shade
  expect cut_lengths(placed(in_one_shade(terms, "B")), [3_000]) fails :wrong_shade
}
