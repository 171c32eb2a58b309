// Worked examples of orders that have owners.

import ../core/market { Counting, Owner, Prevention, QueuePosition, Quote }
import ../orderbook { Book }
import ./helpers { account, buy, fills, listed, sell, shown }

test "an order keeps its owner when it's amended, and once it's finished" {
  owner: Owner? = each(none, some(0), some(-7), some(Int.min_value()), some(Int.max_value()))
  var book = Book.new()
  expect sell(edit book, 5, 100, owner: owner).status.owner == owner
  expect book.amend(1, 101, 6).status.owner == owner
  _ = book.cancel(1)
  expect book.status(1) is some(status) and status.owner == owner
}

test "an owner's resting orders are listed and canceled, lowest id first" {
  most = Int.max_value()
  var book = Book.new()
  _ = sell(edit book, most, 105, owner: -7)
  _ = buy(edit book, most, 90, owner: -7)
  _ = sell(edit book, 5, 100, owner: -7)
  _ = buy(edit book, 8, 100, owner: 2)
  _ = book.amend(1, 106, most)
  expect book.orders_of(-7) == [1, 2]
  expect listed(book.cancel_all(-7)) == [(1, most), (2, most)]
  expect book.cancel_all(-7) == [] and book.orders_of(-7) == [] and book.orders_of(9) == []
  expect book.status(4)?.remaining == 3 and book.orders_of(2) == [4]
}

test "an order that reaches its owner's keeps its trades, and the rest of it is canceled" {
  var book = Book.new()
  for owner in [2, 1, 3] { _ = sell(edit book, 5, 100, owner: owner) }
  quantity = each(12, 5)
  receipt = buy(edit book, quantity, 101, owner: 1)
  expect fills(receipt) == [(1, 5, 100)] and account(book, 4) == [quantity, 5, quantity - 5, 0]
  if quantity == 12 {
    expect listed(receipt.cancellations) == [(4, 7)]
  } else {
    expect receipt.cancellations == []
  }

  expect book.queue_position(2) == QueuePosition { orders_ahead: 0, visible_ahead: 0, visible: 5 }
  expect book.depth(:buy, 1) == []
}

test "cancel resting cancels all of each order that's reached, and no other" {
  var book = Book.new()
  _ = sell(edit book, 5, 100, owner: 2)
  _ = sell(edit book, 30, 100, :iceberg(5), owner: 1)
  _ = sell(edit book, 4, 101, owner: 3)
  _ = sell(edit book, 6, 101, owner: 1)
  _ = sell(edit book, 6, 102, owner: 1)
  quantity = each(12, 9)
  receipt = buy(edit book, quantity, 101, owner: 1, prevention: :cancel_resting)
  expect fills(receipt) == [(1, 5, 100), (3, 4, 101)] and account(book, 5) == [6, 0, 0, 6]
  if quantity == 12 {
    expect listed(receipt.cancellations) == [(2, 30), (4, 6)]
    expect shown(book, :buy) == [(3, 101)]
  } else {
    expect listed(receipt.cancellations) == [(2, 30)]
  }
}

// Owner 1's order is behind an iceberg, and ahead of a worse price.
fn behind_an_iceberg() -> Book {
  var book = Book.new()
  _ = sell(edit book, 50, 100, :iceberg(10), owner: 2)
  _ = sell(edit book, 5, 100, owner: 1)
  _ = sell(edit book, 5, 101, owner: 3)
  book
}

test "an iceberg that's ahead of the owner's order gives only what it shows" {
  var book = behind_an_iceberg()
  receipt = buy(edit book, 25, 101, owner: 1)
  expect fills(receipt) == [(1, 10, 100)] and listed(receipt.cancellations) == [(4, 15)]
  expect book.queue_position(1) == QueuePosition { orders_ahead: 1, visible_ahead: 5, visible: 10 }
}

test "an owner's quote stops at its first order, or passes over its orders" {
  book = behind_an_iceberg()
  expect book.quote_for(:buy, 25, each(Counting.all), 1)
    == Quote { quantity: 10, cost: 1000, worst_price: 100 }
  expect book.quote_for(:buy, 25, :with_hidden, 1, :cancel_resting)
    == Quote { quantity: 25, cost: 2500, worst_price: 100 }
  expect book.quote_for(:buy, 25, :visible_only, 1, :cancel_resting)
    == Quote { quantity: 15, cost: 1505, worst_price: 101 }
  expect book.quote(:buy, 25, :visible_only) == Quote { quantity: 20, cost: 2005, worst_price: 101 }
}

test "a price that has only the owner's orders isn't its quote's worst" {
  var book = Book.new()
  _ = sell(edit book, 5, 100, owner: 2)
  _ = sell(edit book, 5, 101, owner: 1)
  expect book.quote_for(:buy, 9, each(Counting.all), 1, each(Prevention.all))
    == Quote { quantity: 5, cost: 500, worst_price: 100 }
  expect book.quote_for(:buy, 9, :with_hidden, 2)
    == Quote { quantity: 0, cost: 0, worst_price: none }
}

test "a complete fill goes ahead only if it would fill under its choice" {
  var book = behind_an_iceberg()
  for (quantity, prevention) in [(25, Prevention.cancel_incoming), (51, :cancel_resting)] {
    killed = buy(edit book, quantity, 100, :fill_or_kill, owner: 1, prevention: prevention)
    expect killed.trades == [] and killed.cancellations == [] and killed.status.canceled == quantity
    expect book.queue_position(2)?.orders_ahead == 1
  }

  receipt = buy(edit book, 50, 100, :fill_or_kill, owner: 1, prevention: :cancel_resting)
  expect fills(receipt) == [(1, 50, 100)] and listed(receipt.cancellations) == [(2, 5)]
}

test "an amended order keeps its choice, and the resting order's doesn't count" {
  var book = Book.new()
  _ = sell(edit book, 5, 101, owner: 1, prevention: :cancel_resting)
  _ = buy(edit book, 5, 99, owner: 1)
  (id, price, remaining) = each((2, 101, 8), (1, 99, 5))
  receipt = book.amend(id, price, remaining)
  expect receipt.trades == [] and listed(receipt.cancellations) == [(2, remaining)]
  expect account(book, 2) == [remaining, 0, remaining, 0] and account(book, 1) == [5, 0, 0, 5]
  expect shown(book, :sell) == [(5, price)]
}

test "having no owner isn't the same as having owner 0" {
  var book = Book.new()
  _ = sell(edit book, 5, 100, owner: none)
  _ = sell(edit book, 5, 100, owner: 0)
  expect fills(buy(edit book, 2, 100, owner: none)) == [(1, 2, 100)]
  receipt = buy(edit book, 4, 100, owner: 0)
  expect fills(receipt) == [(1, 3, 100)] and listed(receipt.cancellations) == [(4, 1)]
  expect book.status(3)?.owner is none and book.status(4)?.owner == 0
}

test "a vast number of slices around the owner's order takes no time" {
  vast = 1_000_000_000_000_000_000
  var book = Book.new()
  _ = sell(edit book, vast, 1, :iceberg(1), owner: 2)
  _ = sell(edit book, 5, 1, owner: 1)
  _ = sell(edit book, vast, 1, :iceberg(1), owner: 3)
  receipt = buy(edit book, vast + 1, 1, owner: 1, prevention: :cancel_resting)
  expect fills(receipt) == [(1, vast / 2 + 1, 1), (3, vast / 2, 1)]
  expect listed(receipt.cancellations) == [(2, 5)]
  expect book.queue_position(3)?.orders_ahead == 0 and book.queue_position(1)?.orders_ahead == 1
}

test "reinstated orders keep their owner, and are on its list again" {
  var book = Book.new()
  _ = buy(edit book, 5, 99, owner: 1)
  _ = sell(edit book, 7, 101, owner: 1)
  expect listed(book.cancel_all(1)) == [(1, 5), (2, 7)]
  expect book.reinstate(2, 7).status.owner == 1 and book.reinstate(1, 5).status.owner == 1
  expect book.orders_of(1) == [1, 2]
  expect listed(book.cancel_all(1)) == [(1, 5), (2, 7)]
}

test "a reinstated order keeps its choice, and doesn't trade with its owner" {
  prevention = each(Prevention.all)
  var book = Book.new()
  _ = buy(edit book, 8, 100, owner: 1, prevention: prevention)
  _ = book.cancel(1)
  for owner in [2, 1] { _ = sell(edit book, 3, 100, owner: owner) }
  receipt = book.reinstate(1, 7)
  expect fills(receipt) == [(2, 3, 100)]
  if prevention is :cancel_incoming {
    expect listed(receipt.cancellations) == [(1, 4)] and account(book, 1) == [8, 3, 5, 0]
    expect book.orders_of(1) == [3]
  } else {
    expect listed(receipt.cancellations) == [(3, 3)] and account(book, 1) == [8, 3, 1, 4]
    expect book.orders_of(1) == [1]
  }
}

test "an order keeps its peak and its choice when it's canceled, even twice" {
  var book = Book.new()
  _ = buy(edit book, 30, 100, :iceberg(5), owner: 1, prevention: :cancel_resting)
  expect book.cancel(1) == 30 and book.cancel(1) == 0
  _ = sell(edit book, 4, 100, owner: 1)
  receipt = book.reinstate(1, 30)
  expect receipt.trades == [] and listed(receipt.cancellations) == [(2, 4)]
  expect account(book, 1) == [30, 0, 0, 30]
  expect shown(book, :buy) == [(5, 100)]
}

test "an order that's killed again lists nothing, and cancels none of its owner's" {
  var book = behind_an_iceberg()
  _ = buy(edit book, 51, 100, :fill_or_kill, owner: 1, prevention: each(Prevention.all))
  expect book.reinstate(4, each(10, 50)) fails :less_than_whole
  killed = book.reinstate(4, 51)
  expect killed.trades == [] and killed.cancellations == [] and account(book, 4) == [51, 0, 51, 0]
  expect book.orders_of(1) == [2]
}

test "an amendment's receipt lists its owner's order, and not what the amendment took away" {
  var book = Book.new()
  _ = sell(edit book, 4, 100, owner: 2)
  _ = sell(edit book, 5, 100, owner: 1)
  _ = sell(edit book, 6, 101, owner: 3)
  _ = buy(edit book, 20, 99, :iceberg(3), owner: 1, prevention: :cancel_resting)
  receipt = book.amend(4, 101, 18)
  expect fills(receipt) == [(1, 4, 100), (3, 6, 101)] and listed(receipt.cancellations) == [(2, 5)]
  expect account(book, 4) == [20, 10, 2, 8]
  expect shown(book, :buy) == [(3, 101)] and shown(book, :sell) == []
}

test "a reinstated order is stopped again for as long as its owner's is in the way" {
  var book = Book.new()
  _ = sell(edit book, 3, 100, owner: 2)
  _ = sell(edit book, 5, 100, owner: 1)
  _ = sell(edit book, 4, 100, owner: 3)
  first = buy(edit book, 10, 100, owner: 1)
  expect fills(first) == [(1, 3, 100)] and listed(first.cancellations) == [(4, 7)]
  again = book.reinstate(4, 7)
  expect again.trades == [] and listed(again.cancellations) == [(4, 7)]

  _ = book.cancel(2)
  unblocked = book.reinstate(4, 7)
  expect fills(unblocked) == [(3, 4, 100)] and unblocked.status.remaining == 3
  offer = book.reinstate(2, 5)
  expect offer.trades == [] and listed(offer.cancellations) == [(2, 5)]
  expect book.orders_of(1) == [4]
}

test "an owner's orders queue as they're reinstated, but are still listed by id" {
  var book = Book.new()
  _ = sell(edit book, 30, 100, :iceberg(10), owner: 1)
  _ = sell(edit book, 5, 100, owner: 1)
  _ = sell(edit book, 2, 100, owner: 2)
  _ = buy(edit book, 4, 100)
  expect listed(book.cancel_all(1)) == [(1, 26), (2, 5)]
  _ = book.reinstate(2, 5)
  _ = book.reinstate(1, 26)
  expect book.orders_of(1) == [1, 2]
  expect book.queue_position(1) == QueuePosition { orders_ahead: 2, visible_ahead: 7, visible: 10 }
  expect fills(buy(edit book, 20, 100)) == [(3, 2, 100), (2, 5, 100), (1, 13, 100)]
  expect shown(book, :sell) == [(7, 100)]
}
