// Worked examples of orders that have owners.

import ../core/market { Cancellation, Counting, OrderId, Owner, Prevention, QueuePosition, Quote }
import ../orderbook { Book, Order, Receipt, Terms }

fn Book.buy(
  edit self,
  owner: Owner?,
  quantity: Int,
  price: Int,
  terms: Terms = :plain,
  prevention: Prevention = :cancel_incoming,
) -> Receipt {
  @submit(Order { side: :buy, price, quantity, terms, owner, prevention })
}

fn Book.sell(edit self, owner: Owner?, quantity: Int, price: Int, terms: Terms = :plain) {
  _ = @submit(Order { side: :sell, price, quantity, terms, owner })
}

// Returns each order's id, with the quantity that was canceled.
fn listed(cancellations: [Cancellation]) -> List<(Int, Int)> {
  cancellations.map(canceled => (canceled.id, Int(canceled.quantity)))
}

// Returns each trade's maker and quantity.
fn Receipt.fills(self) -> List<(Int, Int)> {
  @trades.map(trade => (trade.maker, Int(trade.quantity)))
}

// Returns an order's quantity, and how much of that has filled, been canceled and remains.
fn Book.account(self, id: OrderId) -> [Int; 4] {
  status = @status(id) else panic("there's no order {id}")
  [status.quantity, status.filled, status.canceled, status.remaining]
}

test "an order keeps its owner when it's amended, and once it's finished" {
  owner: Owner? = each(none, some(0), some(-7), some(Int.min_value()), some(Int.max_value()))
  var book = Book.new()
  expect book.submit(Order { side: :sell, price: 100, quantity: 5, owner }).status.owner == owner
  expect book.amend(1, 101, 6).status.owner == owner
  _ = book.cancel(1)
  expect book.status(1) is some(status) and status.owner == owner
}

test "an owner's resting orders are listed and canceled, lowest id first" {
  most = Int.max_value()
  var book = Book.new()
  book.sell(-7, most, 105)
  _ = book.buy(-7, most, 90)
  book.sell(-7, 5, 100)
  _ = book.buy(2, 8, 100)
  _ = book.amend(1, 106, most)
  expect book.orders_of(-7) == [1, 2]
  expect listed(book.cancel_all(-7)) == [(1, most), (2, most)]
  expect book.cancel_all(-7) == [] and book.orders_of(-7) == [] and book.orders_of(9) == []
  expect book.status(4)?.remaining == 3 and book.orders_of(2) == [4]
}

test "an order that reaches its owner's keeps its trades, and the rest of it is canceled" {
  var book = Book.new()
  for owner in [2, 1, 3] { book.sell(owner, 5, 100) }
  quantity = each(12, 5)
  receipt = book.submit(Order { side: :buy, price: 101, quantity, owner: 1 })
  expect receipt.fills() == [(1, 5)] and book.account(4) == [quantity, 5, quantity - 5, 0]
  if quantity == 12 {
    expect listed(receipt.cancellations) == [(4, 7)]
  } else {
    expect receipt.cancellations == []
  }

  expect book.queue_position(2) == QueuePosition { orders_ahead: 0, visible_ahead: 0, visible: 5 }
  expect book.depth(:buy, 1) == []
}

test "cancel resting cancels all of each order that's reached, and no other" {
  var book = Book.new()
  book.sell(2, 5, 100)
  book.sell(1, 30, 100, :iceberg(5))
  book.sell(3, 4, 101)
  book.sell(1, 6, 101)
  book.sell(1, 6, 102)
  quantity = each(12, 9)
  receipt = book.buy(1, quantity, 101, prevention: :cancel_resting)
  expect receipt.fills() == [(1, 5), (3, 4)] and book.account(5) == [6, 0, 0, 6]
  if quantity == 12 {
    expect listed(receipt.cancellations) == [(2, 30), (4, 6)]
    expect book.depth(:buy, 9) is [bid] and bid.price == 101 and bid.visible == 3
  } else {
    expect listed(receipt.cancellations) == [(2, 30)]
  }
}

// Owner 1's order is behind an iceberg, and ahead of a worse price.
fn behind_an_iceberg() -> Book {
  var book = Book.new()
  book.sell(2, 50, 100, :iceberg(10))
  book.sell(1, 5, 100)
  book.sell(3, 5, 101)
  book
}

test "an iceberg that's ahead of the owner's order gives only what it shows" {
  var book = behind_an_iceberg()
  receipt = book.buy(1, 25, 101)
  expect receipt.fills() == [(1, 10)] and listed(receipt.cancellations) == [(4, 15)]
  expect book.queue_position(1) == QueuePosition { orders_ahead: 1, visible_ahead: 5, visible: 10 }
}

test "an owner's quote stops at its first order, or passes over its orders" {
  book = behind_an_iceberg()
  expect book.quote_for(:buy, 25, each(Counting.all), 1)
    == Quote { quantity: 10, cost: 1000, worst_price: 100 }
  expect book.quote_for(:buy, 25, :with_hidden, 1, :cancel_resting)
    == Quote { quantity: 25, cost: 2500, worst_price: 100 }
  expect book.quote_for(:buy, 25, :visible_only, 1, :cancel_resting)
    == Quote { quantity: 15, cost: 1505, worst_price: 101 }
  expect book.quote(:buy, 25, :visible_only) == Quote { quantity: 20, cost: 2005, worst_price: 101 }
}

test "a price that has only the owner's orders isn't its quote's worst" {
  var book = Book.new()
  book.sell(2, 5, 100)
  book.sell(1, 5, 101)
  expect book.quote_for(:buy, 9, each(Counting.all), 1, each(Prevention.all))
    == Quote { quantity: 5, cost: 500, worst_price: 100 }
  expect book.quote_for(:buy, 9, :with_hidden, 2)
    == Quote { quantity: 0, cost: 0, worst_price: none }
}

test "a complete fill goes ahead only if it would fill under its choice" {
  var book = behind_an_iceberg()
  for (quantity, prevention) in [(25, Prevention.cancel_incoming), (51, :cancel_resting)] {
    killed = book.buy(1, quantity, 100, :fill_or_kill, prevention)
    expect killed.trades == [] and killed.cancellations == [] and killed.status.canceled == quantity
    expect book.queue_position(2)?.orders_ahead == 1
  }

  receipt = book.buy(1, 50, 100, :fill_or_kill, :cancel_resting)
  expect receipt.fills() == [(1, 50)] and listed(receipt.cancellations) == [(2, 5)]
}

test "an amended order keeps its choice, and the resting order's doesn't count" {
  var book = Book.new()
  _ = book.submit(Order {
    side: :sell,
    price: 101,
    quantity: 5,
    owner: 1,
    prevention: :cancel_resting,
  })

  _ = book.buy(1, 5, 99)
  (id, price, remaining) = each((2, 101, 8), (1, 99, 5))
  receipt = book.amend(id, price, remaining)
  expect receipt.trades == [] and listed(receipt.cancellations) == [(2, remaining)]
  expect book.account(2) == [remaining, 0, remaining, 0] and book.account(1) == [5, 0, 0, 5]
  expect book.depth(:sell, 9) is [offer] and offer.price == price and offer.visible == 5
}

test "having no owner isn't the same as having owner 0" {
  var book = Book.new()
  book.sell(none, 5, 100)
  book.sell(0, 5, 100)
  expect book.buy(none, 2, 100).fills() == [(1, 2)]
  receipt = book.buy(0, 4, 100)
  expect receipt.fills() == [(1, 3)] and listed(receipt.cancellations) == [(4, 1)]
  expect book.status(3)?.owner is none and book.status(4)?.owner == 0
}

test "a vast number of slices around the owner's order takes no time" {
  vast = 1_000_000_000_000_000_000
  var book = Book.new()
  book.sell(2, vast, 1, :iceberg(1))
  book.sell(1, 5, 1)
  book.sell(3, vast, 1, :iceberg(1))
  receipt = book.buy(1, vast + 1, 1, prevention: :cancel_resting)
  expect receipt.fills() == [(1, vast / 2 + 1), (3, vast / 2)]
  expect listed(receipt.cancellations) == [(2, 5)]
  expect book.queue_position(3)?.orders_ahead == 0 and book.queue_position(1)?.orders_ahead == 1
}

test "reinstated orders keep their owner, and are on its list again" {
  var book = Book.new()
  _ = book.buy(1, 5, 99)
  book.sell(1, 7, 101)
  expect listed(book.cancel_all(1)) == [(1, 5), (2, 7)]
  expect book.reinstate(2, 7).status.owner == 1 and book.reinstate(1, 5).status.owner == 1
  expect book.orders_of(1) == [1, 2]
  expect listed(book.cancel_all(1)) == [(1, 5), (2, 7)]
}

test "a reinstated order keeps its choice, and doesn't trade with its owner" {
  prevention = each(Prevention.all)
  var book = Book.new()
  _ = book.buy(1, 8, 100, prevention: prevention)
  _ = book.cancel(1)
  for owner in [2, 1] { book.sell(owner, 3, 100) }
  receipt = book.reinstate(1, 7)
  expect receipt.fills() == [(2, 3)]
  if prevention is :cancel_incoming {
    expect listed(receipt.cancellations) == [(1, 4)] and book.account(1) == [8, 3, 5, 0]
    expect book.orders_of(1) == [3]
  } else {
    expect listed(receipt.cancellations) == [(3, 3)] and book.account(1) == [8, 3, 1, 4]
    expect book.orders_of(1) == [1]
  }
}

test "an order keeps its peak and its choice when it's canceled, even twice" {
  var book = Book.new()
  _ = book.buy(1, 30, 100, :iceberg(5), :cancel_resting)
  expect book.cancel(1) == 30 and book.cancel(1) == 0
  book.sell(1, 4, 100)
  receipt = book.reinstate(1, 30)
  expect receipt.trades == [] and listed(receipt.cancellations) == [(2, 4)]
  expect book.account(1) == [30, 0, 0, 30]
  expect book.depth(:buy, 9).map(level => (Int(level.visible), level.price)) == [(5, 100)]
}

test "an order that's killed again lists nothing, and cancels none of its owner's" {
  var book = behind_an_iceberg()
  _ = book.buy(1, 51, 100, :fill_or_kill, each(Prevention.all))
  expect book.reinstate(4, each(10, 50)) fails :less_than_whole
  killed = book.reinstate(4, 51)
  expect killed.trades == [] and killed.cancellations == [] and book.account(4) == [51, 0, 51, 0]
  expect book.orders_of(1) == [2]
}
