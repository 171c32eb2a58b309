// Worked examples. tests/ compares the book with a plain model.

fn Book.buy(edit self, quantity: Int, price: Price) -> Receipt {
  @submit(Order { side: :buy, price, quantity })
}

fn Book.sell(edit self, quantity: Int, price: Price) -> Receipt {
  @submit(Order { side: :sell, price, quantity })
}

// Returns each trade's maker, quantity and price.
fn Receipt.fills(self) -> List<(Int, Int, Int)> {
  @trades.map(trade => (trade.maker, Int(trade.quantity), trade.price))
}

// Returns each level's visible quantity and price.
fn Book.shown(self, side: Side) -> List<(Int, Int)> {
  @depth(side, Int.max_value()).map(level => (Int(level.visible), level.price))
}

// Returns an order's quantity, and how much of that has filled, been canceled and remains.
fn Book.account(self, id: OrderId) -> [Int; 4] {
  status = @status(id) else panic("there's no order {id}")
  [status.quantity, status.filled, status.canceled, status.remaining]
}

test "orders that don't meet rest in the book" {
  var book = Book.new()
  expect book.buy(5, 99).trades == [] and book.sell(7, 100).trades == []
  _ = book.buy(2, 98)
  _ = book.buy(3, 99)
  expect book.shown(:buy) == [(8, 99), (2, 98)] and book.shown(:sell) == [(7, 100)]
  expect book.depth(:buy, 1) == [DepthLevel { price: 99, visible: 8, orders: 2 }]
  expect book.depth(:buy, each(0, -1)) == []
}

test "an order trades by price and then by arrival, at the makers' prices, and the rest is queued" {
  var book = Book.new()
  for price in [101, 100, 100, 103] { _ = book.sell(10, price) }
  expect book.buy(35, 102).fills() == [(2, 10, 100), (3, 10, 100), (1, 10, 101)]
  expect book.account(5) == [35, 30, 0, 5] and book.account(2) == [10, 10, 0, 0]
  expect book.shown(:buy) == [(5, 102)] and book.shown(:sell) == [(10, 103)]
}

test "a plain order of any size shows all that remains, and keeps its place until that's gone" {
  quantity = each(5000, 1 << 32, Int.max_value() - 1)
  var book = Book.new()
  _ = book.sell(quantity, 100)
  _ = book.sell(1, 100)
  expect book.shown(:sell) == [(quantity + 1, 100)]
  expect book.buy(1500, 100).fills() == [(1, 1500, 100)]
  expect book.queue_position(2)?.visible_ahead == quantity - 1500
  expect book.buy(quantity - 1501, 100).fills() == [(1, quantity - 1501, 100)]
  expect book.buy(2, 100).fills() == [(1, 1, 100), (2, 1, 100)]
}

test "a plain order that grows shows its new size" {
  var book = Book.new()
  _ = book.sell(1, 100)
  _ = book.amend(1, 100, Int.max_value())
  expect book.shown(:sell) == [(Int.max_value(), 100)]
}

test "prices may be zero or negative" {
  var book = Book.new()
  for price in [-5, 0, Int.min_value()] { _ = book.buy(1, price) }
  expect book.sell(3, -5).fills() == [(2, 1, 0), (1, 1, -5)]
}

test "an order with no quantity is refused, and takes no id" {
  var book = Book.new()
  expect book.buy(each(0, -1, Int.min_value()), 100) fails :quantity_not_positive
  expect book.buy(1, 100).id == 1
  expect book.status(each(0, 2, -1, Int.min_value(), Int.max_value())) is none
}

test "the total at one price has to fit in 64 bits" {
  var book = Book.new()
  _ = book.sell(Int.max_value() - 1, 100)
  expect book.sell(2, 100) fails :too_large
  _ = book.sell(1, 100)
  _ = book.sell(Int.max_value(), 101)
  expect book.buy(Int.max_value(), 101).fills() == [(1, Int.max_value() - 1, 100), (2, 1, 100)]
}

test "canceling takes what remains out of the queue, and keeps what has filled" {
  var book = Book.new()
  for _ in 0..4 { _ = book.sell(10, 100) }
  _ = book.buy(4, 100)
  expect book.cancel(1) == 6 and book.cancel(3) == 10
  expect book.account(1) == [10, 4, 6, 0]
  expect book.buy(15, 100).fills() == [(2, 10, 100), (4, 5, 100)]
  expect book.cancel(4) == 5 and book.shown(:sell) == []
}

test "canceling a finished order doesn't touch the one that has taken its slot" {
  var book = Book.new()
  for _ in 0..2 { _ = book.sell(10, 100) }
  if each(true, false) { _ = book.cancel(1) } else { _ = book.buy(10, 100) }
  _ = book.sell(7, 100)
  expect book.cancel(1) == 0 and book.shown(:sell) == [(17, 100)]
  expect book.cancel(each(0, 9)) fails :unknown_order
}

test "an order that shrinks, or stays the same, keeps its place" {
  var book = Book.new()
  for _ in 0..2 { _ = book.sell(10, 100) }
  remaining = each(4, 10)
  expect book.amend(1, 100, remaining).trades == []
  expect book.account(1) == [10, 0, 10 - remaining, remaining]
  expect book.buy(99, 100).fills() == [(1, remaining, 100), (2, 10, 100)]
}

test "an order that grows goes to the back, even if it's no larger than it once was" {
  var book = Book.new()
  for _ in 0..2 { _ = book.sell(10, 100) }
  _ = book.buy(4, 100)
  _ = book.amend(1, 100, 7)
  expect book.account(1) == [11, 4, 0, 7]
  expect book.buy(99, 100).fills() == [(2, 10, 100), (1, 7, 100)]
}

test "an order that moves to another price goes to the back there, even if it shrinks" {
  var book = Book.new()
  for price in [101, 100] { _ = book.sell(10, price) }
  _ = book.amend(1, 100, 3)
  expect book.shown(:sell) == [(13, 100)]
  expect book.buy(99, 101).fills() == [(2, 10, 100), (1, 3, 100)]
}

test "an order that's moved to meet another trades as the taker" {
  var book = Book.new()
  _ = book.buy(10, 98)
  _ = book.sell(4, 100)
  expect book.amend(1, 101, 10).trades == [Trade { maker: 2, taker: 1, price: 100, quantity: 4 }]
  expect book.shown(:buy) == [(6, 101)] and book.shown(:sell) == []
}

test "a refused amendment changes nothing" {
  var book = Book.new()
  for price in [100, 100, 101] { _ = book.sell(10, price) }
  _ = book.buy(11, 100)
  _ = book.sell(Int.max_value() - 10, 101)
  before = copy book
  expect book.amend(9, 100, 5) fails :unknown_order
  expect book.amend(1, 100, 5) fails :order_finished
  expect book.amend(2, 100, each(0, Int.min_value())) fails :quantity_not_positive
  expect book.amend(2, 100, Int.max_value()) fails :too_large  // With what has filled, it's 1 over.
  expect book.amend(2, 101, 1) fails :too_large
  expect book.amend(3, 101, 11) fails :too_large
  expect book.amend(3, 101, 10).status == before.status(3)
  for id in 1..=5 { expect book.status(id) == before.status(id) }
  expect book.shown(:sell) == before.shown(:sell)
}

fn Book.sell_iceberg(edit self, quantity: Int, price: Price, peak: Int) -> Receipt {
  @submit(Order { side: :sell, price, quantity, terms: :iceberg(peak) })
}

test "an iceberg shows one slice, and goes to the back for the next" {
  var book = Book.new()
  _ = book.sell_iceberg(25, 100, 10)
  _ = book.sell(5, 100)
  expect book.shown(:sell) == [(15, 100)]
  expect book.buy(4, 100).fills() == [(1, 4, 100)] and book.shown(:sell) == [(11, 100)]
  expect book.buy(6, 100).fills() == [(1, 6, 100)] and book.shown(:sell) == [(15, 100)]
  expect book.buy(15, 100).fills() == [(2, 5, 100), (1, 10, 100)]
  expect book.shown(:sell) == [(5, 100)]
}

test "hidden quantity trades before a worse price, in one trade" {
  var book = Book.new()
  _ = book.sell(5, 101)
  _ = book.sell_iceberg(25, 100, 2)
  expect book.buy(26, 101).fills() == [(2, 25, 100), (1, 1, 101)]
}

test "a sweep takes a vast iceberg's slices in one trade, in its place in the queue" {
  vast = 1_000_000_000_000
  var book = Book.new()
  _ = book.sell(100, 100)
  _ = book.sell_iceberg(vast, 100, 1)
  _ = book.sell(100, 100)
  expect book.buy(vast + 199, 100).fills() == [(1, 100, 100), (2, vast - 1, 100), (3, 100, 100)]
  expect book.shown(:sell) == [(1, 100)]
}

test "an arriving iceberg trades with its whole size, and then shows a full slice" {
  var book = Book.new()
  _ = book.buy(23, 100)
  expect book.sell_iceberg(50, 100, 10).fills() == [(1, 23, 100)]
  expect book.shown(:sell) == [(10, 100)]
}

test "an iceberg shrinks by its hidden part first, and keeps its peak when it grows or moves" {
  var book = Book.new()
  _ = book.sell_iceberg(50, 100, 10)
  _ = book.buy(3, 100)
  for (price, remaining, visible) in [(100, 8, 7), (100, 5, 5), (100, 40, 10), (101, 30, 10)] {
    _ = book.amend(1, price, remaining)
    expect book.shown(:sell) == [(visible, price)]
  }
}

test "an iceberg has to show something" {
  var book = Book.new()
  expect book.sell_iceberg(5, 100, each(0, -1)) fails :peak_not_positive
}

fn Book.buy_all_or_none(edit self, quantity: Int, price: Price) -> Receipt {
  @submit(Order { side: :buy, price, quantity, terms: :fill_or_kill })
}

test "an order that demands a complete fill counts hidden quantity, as far as its limit" {
  var book = Book.new()
  _ = book.sell(5, 100)
  _ = book.sell_iceberg(20, 101, 2)
  _ = book.sell(50, 102)

  expect book.buy_all_or_none(26, 101).trades == [] and book.account(4) == [26, 0, 26, 0]
  expect book.shown(:buy) == [] and book.shown(:sell) == [(5, 100), (2, 101), (50, 102)]

  expect book.buy_all_or_none(25, 101).fills() == [(1, 5, 100), (2, 20, 101)]
  expect book.account(5) == [25, 25, 0, 0]
}

test "a complete fill can be found among more than 64 bits of offers" {
  var book = Book.new()
  _ = book.sell(Int.max_value() - 1, 100)
  _ = book.sell(Int.max_value(), 101)
  expect book.buy_all_or_none(Int.max_value(), 101).status.filled == Int.max_value()
}

test "a quote walks up the offers, with or without what's hidden" {
  var book = Book.new()
  _ = book.sell_iceberg(20, 100, 5)
  _ = book.sell(10, 103)
  expect book.quote(:buy, 12, :with_hidden) == Quote { quantity: 12, cost: 1200, worst_price: 100 }
  expect book.quote(:buy, 12, :visible_only) == Quote { quantity: 12, cost: 1221, worst_price: 103 }
  expect book.quote(:buy, 99, :with_hidden) == Quote { quantity: 30, cost: 3030, worst_price: 103 }
  expect book.quote(:sell, 1, :with_hidden) == Quote { quantity: 0, cost: 0, worst_price: none }
  expect book.quote(:buy, each(0, -1), :with_hidden) fails :quantity_not_positive
}

test "a quote is refused only if its final cost doesn't fit in 64 bits" {
  var book = Book.new()
  for price in [Int.min_value(), Int.max_value()] { _ = book.sell(2, price) }
  expect book.quote(:buy, 1, :with_hidden).cost == Int.min_value()
  expect book.quote(:buy, each(2, 3), :with_hidden) fails :too_large
  expect book.quote(:buy, 4, :with_hidden).cost == -2
}

test "a trade is made even if its value doesn't fit in 64 bits" {
  (quantity, price) = (1_000_000_000, 10_000_000_000)
  var book = Book.new()
  _ = book.sell(quantity, price)
  expect book.quote(:buy, quantity, each(Counting.all)) fails :too_large
  expect book.buy(quantity, price).fills() == [(1, quantity, price)]
}

test "a queue position counts what's shown ahead at the same price" {
  var book = Book.new()
  _ = book.sell_iceberg(50, 100, 10)
  _ = book.sell(7, 100)
  _ = book.sell(3, 100)
  _ = book.sell(1, 99)
  expect book.queue_position(3) == QueuePosition { orders_ahead: 2, visible_ahead: 17, visible: 3 }

  _ = book.buy(13, 100)
  expect book.queue_position(3) == QueuePosition { orders_ahead: 1, visible_ahead: 5, visible: 3 }
  expect book.queue_position(1) == QueuePosition { orders_ahead: 2, visible_ahead: 8, visible: 10 }
  expect book.queue_position(each(0, 4, 5, 6)) is none
}

test "a reinstated order keeps its id and its fills, but not its place" {
  var book = Book.new()
  for quantity in [10, 5] { _ = book.sell(quantity, 100) }
  _ = book.buy(4, 100)
  expect book.cancel(1) == 6
  receipt = book.reinstate(1, 6)
  expect receipt.id == 1 and receipt.trades == [] and receipt.status == book.status(1)
  expect book.account(1) == [10, 4, 0, 6]
  expect book.queue_position(1) == QueuePosition { orders_ahead: 1, visible_ahead: 5, visible: 6 }
  expect book.buy(1, 99).id == 4
}

test "an iceberg comes back at its latest price with a full slice, and what an amendment took" {
  var book = Book.new()
  _ = book.sell_iceberg(50, 100, 10)
  _ = book.buy(3, 100)
  _ = book.amend(1, 102, 20)
  expect book.cancel(1) == 20
  _ = book.reinstate(1, 30)
  expect book.account(1) == [50, 3, 17, 30] and book.shown(:sell) == [(10, 102)]
}

test "a reinstated order trades as the taker, and may be reinstated again" {
  var book = Book.new()
  _ = book.buy(10, 101)
  _ = book.cancel(1)
  _ = book.sell(4, 100)
  expect book.reinstate(1, 3).trades == [Trade { maker: 2, taker: 1, price: 100, quantity: 3 }]
  expect book.account(1) == [10, 3, 7, 0]
  expect book.reinstate(1, 7).fills() == [(2, 1, 100)]
  expect book.account(1) == [10, 4, 0, 6] and book.shown(:buy) == [(6, 101)]
}

test "a refused reinstatement names the first reason that applies" {
  var book = Book.new()
  _ = book.sell(5, 100)
  expect book.reinstate(2, 0) fails :unknown_order
  expect book.reinstate(1, 0) fails :order_resting
  _ = book.cancel(1)
  expect book.reinstate(1, each(0, Int.min_value())) fails :quantity_not_positive
  expect book.reinstate(1, 6) fails :more_than_canceled
  expect book.amend(1, 100, 5) fails :order_finished
  expect book.reinstate(1, 5).status.remaining == 5
  expect book.buy(5, 100).fills() == [(1, 5, 100)]
  expect book.reinstate(1, 1) fails :more_than_canceled
}

test "the total at a reinstated order's price has to fit in 64 bits" {
  most = Int.max_value()
  var book = Book.new()
  _ = book.sell(most, 100)
  _ = book.cancel(1)
  _ = book.sell(1, 100)
  expect book.reinstate(1, most) fails :too_large
  expect book.account(1) == [most, 0, most, 0]
  _ = book.reinstate(1, most - 1)
  expect book.account(1) == [most, 0, 1, most - 1]
  expect book.depth(:sell, 9) == [DepthLevel { price: 100, visible: most, orders: 2 }]
}

test "a killed order that's reinstated still gets all of its quantity or none, and never waits" {
  var book = Book.new()
  _ = book.buy_all_or_none(10, 100)
  _ = book.sell(9, 100)
  expect book.reinstate(1, each(3, 9)) fails :less_than_whole
  expect book.reinstate(1, 10).trades == [] and book.account(1) == [10, 0, 10, 0]
  expect book.shown(:buy) == [] and book.shown(:sell) == [(9, 100)]

  _ = book.sell(1, 100)
  expect book.reinstate(1, 9) fails :less_than_whole
  expect book.account(1) == [10, 0, 10, 0]
  expect book.reinstate(1, 10).fills() == [(2, 9, 100), (3, 1, 100)]
  expect book.account(1) == [10, 10, 0, 0]
}

test "a killed order isn't refused for the total at its price, which it never joins" {
  var book = Book.new()
  _ = book.buy(Int.max_value(), 100)
  _ = book.buy_all_or_none(5, 100)
  expect book.reinstate(2, 5).trades == [] and book.account(2) == [5, 0, 5, 0]
}

test "reinstating part of an order that demands a complete fill is refused" {
  var book = Book.new()
  _ = book.sell(3, 100)
  _ = book.buy_all_or_none(10, 100)
  expect book.reinstate(2, 3) fails :less_than_whole
  expect book.reinstate(2, 0) fails :quantity_not_positive
  expect book.reinstate(2, 11) fails :more_than_canceled
  expect book.reinstate(2, 10).trades == [] and book.account(2) == [10, 0, 10, 0]

  _ = book.sell(7, 100)
  expect book.reinstate(2, 9) fails :less_than_whole
  expect book.reinstate(2, 10).fills() == [(1, 3, 100), (3, 7, 100)]
  expect book.reinstate(2, 1) fails :more_than_canceled
}
