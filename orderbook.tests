// Worked examples. tests/ has those with owners, and compares the book with a plain model.

import ./tests/helpers { account, buy, fills, sell, shown }

test "orders that don't meet rest in the book" {
  var book = Book.new()
  expect buy(edit book, 5, 99).trades == [] and sell(edit book, 7, 100).trades == []
  _ = buy(edit book, 2, 98)
  _ = buy(edit book, 3, 99)
  expect shown(book, :buy) == [(8, 99), (2, 98)] and shown(book, :sell) == [(7, 100)]
  expect book.depth(:buy, 1) == [DepthLevel { price: 99, visible: 8, orders: 2 }]
  expect book.depth(:buy, each(0, -1)) == []
}

test "an order trades by price and then by arrival, at the makers' prices, and the rest is queued" {
  var book = Book.new()
  for price in [101, 100, 100, 103] { _ = sell(edit book, 10, price) }
  expect fills(buy(edit book, 35, 102)) == [(2, 10, 100), (3, 10, 100), (1, 10, 101)]
  expect account(book, 5) == [35, 30, 0, 5] and account(book, 2) == [10, 10, 0, 0]
  expect shown(book, :buy) == [(5, 102)] and shown(book, :sell) == [(10, 103)]
}

test "a plain order of any size shows all that remains, and keeps its place until that's gone" {
  quantity = each(5000, 1 << 32, Int.max_value() - 1)
  var book = Book.new()
  _ = sell(edit book, quantity, 100)
  _ = sell(edit book, 1, 100)
  expect shown(book, :sell) == [(quantity + 1, 100)]
  expect fills(buy(edit book, 1500, 100)) == [(1, 1500, 100)]
  expect book.queue_position(2)?.visible_ahead == quantity - 1500
  expect fills(buy(edit book, quantity - 1501, 100)) == [(1, quantity - 1501, 100)]
  expect fills(buy(edit book, 2, 100)) == [(1, 1, 100), (2, 1, 100)]
}

test "a plain order that grows shows its new size" {
  var book = Book.new()
  _ = sell(edit book, 1, 100)
  _ = book.amend(1, 100, Int.max_value())
  expect shown(book, :sell) == [(Int.max_value(), 100)]
}

test "prices may be zero or negative" {
  var book = Book.new()
  for price in [-5, 0, Int.min_value()] { _ = buy(edit book, 1, price) }
  expect fills(sell(edit book, 3, -5)) == [(2, 1, 0), (1, 1, -5)]
}

test "an order with no quantity is refused, and takes no id" {
  var book = Book.new()
  expect buy(edit book, each(0, -1, Int.min_value()), 100) fails :quantity_not_positive
  expect buy(edit book, 1, 100).id == 1
  expect book.status(each(0, 2, -1, Int.min_value(), Int.max_value())) is none
}

test "the total at one price has to fit in 64 bits" {
  var book = Book.new()
  _ = sell(edit book, Int.max_value() - 1, 100)
  expect sell(edit book, 2, 100) fails :too_large
  _ = sell(edit book, 1, 100)
  _ = sell(edit book, Int.max_value(), 101)
  expect fills(buy(edit book, Int.max_value(), 101)) == [(1, Int.max_value() - 1, 100), (2, 1, 100)]
}

test "canceling takes what remains out of the queue, and keeps what has filled" {
  var book = Book.new()
  for _ in 0..4 { _ = sell(edit book, 10, 100) }
  _ = buy(edit book, 4, 100)
  expect book.cancel(1) == 6 and book.cancel(3) == 10
  expect account(book, 1) == [10, 4, 6, 0]
  expect fills(buy(edit book, 15, 100)) == [(2, 10, 100), (4, 5, 100)]
  expect book.cancel(4) == 5 and shown(book, :sell) == []
}

test "canceling a finished order doesn't touch the one that has taken its slot" {
  var book = Book.new()
  for _ in 0..2 { _ = sell(edit book, 10, 100) }
  if each(true, false) { _ = book.cancel(1) } else { _ = buy(edit book, 10, 100) }
  _ = sell(edit book, 7, 100)
  expect book.cancel(1) == 0 and shown(book, :sell) == [(17, 100)]
  expect book.cancel(each(0, 9)) fails :unknown_order
}

test "an order that shrinks, or stays the same, keeps its place" {
  var book = Book.new()
  for _ in 0..2 { _ = sell(edit book, 10, 100) }
  remaining = each(4, 10)
  expect book.amend(1, 100, remaining).trades == []
  expect account(book, 1) == [10, 0, 10 - remaining, remaining]
  expect fills(buy(edit book, 99, 100)) == [(1, remaining, 100), (2, 10, 100)]
}

test "an order that grows goes to the back, even if it's no larger than it once was" {
  var book = Book.new()
  for _ in 0..2 { _ = sell(edit book, 10, 100) }
  _ = buy(edit book, 4, 100)
  _ = book.amend(1, 100, 7)
  expect account(book, 1) == [11, 4, 0, 7]
  expect fills(buy(edit book, 99, 100)) == [(2, 10, 100), (1, 7, 100)]
}

test "an order that moves to another price goes to the back there, even if it shrinks" {
  var book = Book.new()
  for price in [101, 100] { _ = sell(edit book, 10, price) }
  _ = book.amend(1, 100, 3)
  expect shown(book, :sell) == [(13, 100)]
  expect fills(buy(edit book, 99, 101)) == [(2, 10, 100), (1, 3, 100)]
}

test "an order that's moved to meet another trades as the taker" {
  var book = Book.new()
  _ = buy(edit book, 10, 98)
  _ = sell(edit book, 4, 100)
  expect book.amend(1, 101, 10).trades == [Trade { maker: 2, taker: 1, price: 100, quantity: 4 }]
  expect shown(book, :buy) == [(6, 101)] and shown(book, :sell) == []
}

test "a refused amendment changes nothing" {
  var book = Book.new()
  for price in [100, 100, 101] { _ = sell(edit book, 10, price) }
  _ = buy(edit book, 11, 100)
  _ = sell(edit book, Int.max_value() - 10, 101)
  before = copy book
  expect book.amend(9, 100, 5) fails :unknown_order
  expect book.amend(1, 100, 5) fails :order_finished
  expect book.amend(2, 100, each(0, Int.min_value())) fails :quantity_not_positive
  expect book.amend(2, 100, Int.max_value()) fails :too_large  // With what has filled, it's 1 over.
  expect book.amend(2, 101, 1) fails :too_large
  expect book.amend(3, 101, 11) fails :too_large
  expect book.amend(3, 101, 10).status == before.status(3)
  for id in 1..=5 { expect book.status(id) == before.status(id) }
  expect shown(book, :sell) == shown(before, :sell)
}

test "an iceberg shows one slice, and goes to the back for the next" {
  var book = Book.new()
  _ = sell(edit book, 25, 100, :iceberg(10))
  _ = sell(edit book, 5, 100)
  expect shown(book, :sell) == [(15, 100)]
  expect fills(buy(edit book, 4, 100)) == [(1, 4, 100)] and shown(book, :sell) == [(11, 100)]
  expect fills(buy(edit book, 6, 100)) == [(1, 6, 100)] and shown(book, :sell) == [(15, 100)]
  expect fills(buy(edit book, 15, 100)) == [(2, 5, 100), (1, 10, 100)]
  expect shown(book, :sell) == [(5, 100)]
}

test "hidden quantity trades before a worse price, in one trade" {
  var book = Book.new()
  _ = sell(edit book, 5, 101)
  _ = sell(edit book, 25, 100, :iceberg(2))
  expect fills(buy(edit book, 26, 101)) == [(2, 25, 100), (1, 1, 101)]
}

test "a sweep takes a vast iceberg's slices in one trade, in its place in the queue" {
  vast = 1_000_000_000_000
  var book = Book.new()
  _ = sell(edit book, 100, 100)
  _ = sell(edit book, vast, 100, :iceberg(1))
  _ = sell(edit book, 100, 100)
  expect fills(buy(edit book, vast + 199, 100))
    == [(1, 100, 100), (2, vast - 1, 100), (3, 100, 100)]
  expect shown(book, :sell) == [(1, 100)]
}

test "an arriving iceberg trades with its whole size, and then shows a full slice" {
  var book = Book.new()
  _ = buy(edit book, 23, 100)
  expect fills(sell(edit book, 50, 100, :iceberg(10))) == [(1, 23, 100)]
  expect shown(book, :sell) == [(10, 100)]
}

test "an iceberg shrinks by its hidden part first, and keeps its peak when it grows or moves" {
  var book = Book.new()
  _ = sell(edit book, 50, 100, :iceberg(10))
  _ = buy(edit book, 3, 100)
  for (price, remaining, visible) in [(100, 8, 7), (100, 5, 5), (100, 40, 10), (101, 30, 10)] {
    _ = book.amend(1, price, remaining)
    expect shown(book, :sell) == [(visible, price)]
  }
}

test "an iceberg has to show something" {
  var book = Book.new()
  expect sell(edit book, 5, 100, :iceberg(each(0, -1))) fails :peak_not_positive
}

test "an order that demands a complete fill counts hidden quantity, as far as its limit" {
  var book = Book.new()
  _ = sell(edit book, 5, 100)
  _ = sell(edit book, 20, 101, :iceberg(2))
  _ = sell(edit book, 50, 102)

  expect buy(edit book, 26, 101, :fill_or_kill).trades == [] and account(book, 4) == [26, 0, 26, 0]
  expect shown(book, :buy) == [] and shown(book, :sell) == [(5, 100), (2, 101), (50, 102)]

  expect fills(buy(edit book, 25, 101, :fill_or_kill)) == [(1, 5, 100), (2, 20, 101)]
  expect account(book, 5) == [25, 25, 0, 0]
}

test "a complete fill can be found among more than 64 bits of offers" {
  var book = Book.new()
  _ = sell(edit book, Int.max_value() - 1, 100)
  _ = sell(edit book, Int.max_value(), 101)
  expect buy(edit book, Int.max_value(), 101, :fill_or_kill).status.filled == Int.max_value()
}

test "a quote walks up the offers, with or without what's hidden" {
  var book = Book.new()
  _ = sell(edit book, 20, 100, :iceberg(5))
  _ = sell(edit book, 10, 103)
  expect book.quote(:buy, 12, :with_hidden) == Quote { quantity: 12, cost: 1200, worst_price: 100 }
  expect book.quote(:buy, 12, :visible_only) == Quote { quantity: 12, cost: 1221, worst_price: 103 }
  expect book.quote(:buy, 99, :with_hidden) == Quote { quantity: 30, cost: 3030, worst_price: 103 }
  expect book.quote(:sell, 1, :with_hidden) == Quote { quantity: 0, cost: 0, worst_price: none }
  expect book.quote(:buy, each(0, -1), :with_hidden) fails :quantity_not_positive
}

test "a quote is refused only if its final cost doesn't fit in 64 bits" {
  var book = Book.new()
  for price in [Int.min_value(), Int.max_value()] { _ = sell(edit book, 2, price) }
  expect book.quote(:buy, 1, :with_hidden).cost == Int.min_value()
  expect book.quote(:buy, each(2, 3), :with_hidden) fails :too_large
  expect book.quote(:buy, 4, :with_hidden).cost == -2
}

test "a trade is made even if its value doesn't fit in 64 bits" {
  (quantity, price) = (1_000_000_000, 10_000_000_000)
  var book = Book.new()
  _ = sell(edit book, quantity, price)
  expect book.quote(:buy, quantity, each(Counting.all)) fails :too_large
  expect fills(buy(edit book, quantity, price)) == [(1, quantity, price)]
}

test "a queue position counts what's shown ahead at the same price" {
  var book = Book.new()
  _ = sell(edit book, 50, 100, :iceberg(10))
  _ = sell(edit book, 7, 100)
  _ = sell(edit book, 3, 100)
  _ = sell(edit book, 1, 99)
  expect book.queue_position(3) == QueuePosition { orders_ahead: 2, visible_ahead: 17, visible: 3 }

  _ = buy(edit book, 13, 100)
  expect book.queue_position(3) == QueuePosition { orders_ahead: 1, visible_ahead: 5, visible: 3 }
  expect book.queue_position(1) == QueuePosition { orders_ahead: 2, visible_ahead: 8, visible: 10 }
  expect book.queue_position(each(0, 4, 5, 6)) is none
}

test "a reinstated order keeps its id and its fills, but not its place" {
  var book = Book.new()
  for quantity in [10, 5] { _ = sell(edit book, quantity, 100) }
  _ = buy(edit book, 4, 100)
  expect book.cancel(1) == 6
  receipt = book.reinstate(1, 6)
  expect receipt.id == 1 and receipt.trades == [] and receipt.status == book.status(1)
  expect account(book, 1) == [10, 4, 0, 6]
  expect book.queue_position(1) == QueuePosition { orders_ahead: 1, visible_ahead: 5, visible: 6 }
  expect buy(edit book, 1, 99).id == 4
}

test "an iceberg comes back at its latest price with a full slice, and what an amendment took" {
  var book = Book.new()
  _ = sell(edit book, 50, 100, :iceberg(10))
  _ = buy(edit book, 3, 100)
  _ = book.amend(1, 102, 20)
  expect book.cancel(1) == 20
  _ = book.reinstate(1, 30)
  expect account(book, 1) == [50, 3, 17, 30] and shown(book, :sell) == [(10, 102)]
}

test "a reinstated order trades as the taker, and may be reinstated again" {
  var book = Book.new()
  _ = buy(edit book, 10, 101)
  _ = book.cancel(1)
  _ = sell(edit book, 4, 100)
  expect book.reinstate(1, 3).trades == [Trade { maker: 2, taker: 1, price: 100, quantity: 3 }]
  expect account(book, 1) == [10, 3, 7, 0]
  expect fills(book.reinstate(1, 7)) == [(2, 1, 100)]
  expect account(book, 1) == [10, 4, 0, 6] and shown(book, :buy) == [(6, 101)]
}

test "a refused reinstatement names the first reason that applies" {
  var book = Book.new()
  _ = sell(edit book, 5, 100)
  expect book.reinstate(2, 0) fails :unknown_order
  expect book.reinstate(1, 0) fails :order_resting
  _ = book.cancel(1)
  expect book.reinstate(1, each(0, Int.min_value())) fails :quantity_not_positive
  expect book.reinstate(1, 6) fails :more_than_canceled
  expect book.amend(1, 100, 5) fails :order_finished
  expect book.reinstate(1, 5).status.remaining == 5
  expect fills(buy(edit book, 5, 100)) == [(1, 5, 100)]
  expect book.reinstate(1, 1) fails :more_than_canceled
}

test "the total at a reinstated order's price has to fit in 64 bits" {
  most = Int.max_value()
  var book = Book.new()
  _ = sell(edit book, most, 100)
  _ = book.cancel(1)
  _ = sell(edit book, 1, 100)
  expect book.reinstate(1, most) fails :too_large
  expect account(book, 1) == [most, 0, most, 0]
  _ = book.reinstate(1, most - 1)
  expect account(book, 1) == [most, 0, 1, most - 1]
  expect book.depth(:sell, 9) == [DepthLevel { price: 100, visible: most, orders: 2 }]
}

test "a killed order that's reinstated still gets all of its quantity or none, and never waits" {
  var book = Book.new()
  _ = buy(edit book, 10, 100, :fill_or_kill)
  _ = sell(edit book, 9, 100)
  expect book.reinstate(1, each(3, 9)) fails :less_than_whole
  expect book.reinstate(1, 10).trades == [] and account(book, 1) == [10, 0, 10, 0]
  expect shown(book, :buy) == [] and shown(book, :sell) == [(9, 100)]

  _ = sell(edit book, 1, 100)
  expect book.reinstate(1, 9) fails :less_than_whole
  expect account(book, 1) == [10, 0, 10, 0]
  expect fills(book.reinstate(1, 10)) == [(2, 9, 100), (3, 1, 100)]
  expect account(book, 1) == [10, 10, 0, 0]
}

test "a killed order isn't refused for the total at its price, which it never joins" {
  var book = Book.new()
  _ = buy(edit book, Int.max_value(), 100)
  _ = buy(edit book, 5, 100, :fill_or_kill)
  expect book.reinstate(2, 5).trades == [] and account(book, 2) == [5, 0, 5, 0]
}

test "reinstating part of an order that demands a complete fill is refused" {
  var book = Book.new()
  _ = sell(edit book, 3, 100)
  _ = buy(edit book, 10, 100, :fill_or_kill)
  expect book.reinstate(2, 3) fails :less_than_whole
  expect book.reinstate(2, 0) fails :quantity_not_positive
  expect book.reinstate(2, 11) fails :more_than_canceled
  expect book.reinstate(2, 10).trades == [] and account(book, 2) == [10, 0, 10, 0]

  _ = sell(edit book, 7, 100)
  expect book.reinstate(2, 9) fails :less_than_whole
  expect fills(book.reinstate(2, 10)) == [(1, 3, 100), (3, 7, 100)]
  expect book.reinstate(2, 1) fails :more_than_canceled
}

test "a quote and a complete fill count hidden quantity at prices around zero" {
  var book = Book.new()
  _ = buy(edit book, 5, 1)
  _ = buy(edit book, 10, 0, :iceberg(4))
  _ = buy(edit book, 5, -2)
  expect book.quote(:sell, 18, :with_hidden) == Quote { quantity: 18, cost: -1, worst_price: -2 }
  expect book.quote(:sell, 18, :visible_only) == Quote { quantity: 14, cost: -5, worst_price: -2 }
  expect sell(edit book, 16, 0, :fill_or_kill).trades == [] and account(book, 4) == [16, 0, 16, 0]
  expect fills(sell(edit book, 15, 0, :fill_or_kill)) == [(1, 5, 1), (2, 10, 0)]
}

test "what amendments took away can be reinstated, beyond what canceling returned" {
  var book = Book.new()
  _ = sell(edit book, 10, 100)
  for remaining in [1, 10] { _ = book.amend(1, 100, remaining) }
  expect book.cancel(1) == 10 and account(book, 1) == [19, 0, 19, 0]
  expect book.reinstate(1, 20) fails :more_than_canceled
  _ = book.reinstate(1, 19)
  expect shown(book, :sell) == [(19, 100)]
}

test "what an iceberg hides counts toward the total at its price" {
  var book = Book.new()
  _ = sell(edit book, Int.max_value(), 100, :iceberg(10))
  expect sell(edit book, 1, 100) fails :too_large
  expect sell(edit book, 1, 100, :fill_or_kill).id == 2 and account(book, 2) == [1, 0, 1, 0]
  expect buy(edit book, 1, 100).id == 3
  expect sell(edit book, 1, 100).id == 4
  expect book.queue_position(4) == QueuePosition { orders_ahead: 1, visible_ahead: 9, visible: 1 }
  expect sell(edit book, 1, 100) fails :too_large
}
