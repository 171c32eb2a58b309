// Worked examples of orders that have owners.

import ../core/market { Cancellation, Owner }
import ../orderbook { Book, Order, Receipt, Terms }

fn Book.buy(edit self, owner: Owner?, quantity: Int, price: Int, terms: Terms = :plain) -> Receipt {
  @submit(Order { side: :buy, price, quantity, terms, owner })
}

fn Book.sell(edit self, owner: Owner?, quantity: Int, price: Int, terms: Terms = :plain) {
  _ = @submit(Order { side: :sell, price, quantity, terms, owner })
}

// Returns each order's id, with the quantity that was canceled.
fn listed(cancellations: [Cancellation]) -> List<(Int, Int)> {
  cancellations.map(canceled => (canceled.id, Int(canceled.quantity)))
}

test "an order keeps its owner when it's amended, and once it's finished" {
  owner: Owner? = each(none, some(0), some(-7), some(Int.min_value()), some(Int.max_value()))
  var book = Book.new()
  expect book.submit(Order { side: :sell, price: 100, quantity: 5, owner }).status.owner == owner
  expect book.amend(1, 101, 6).status.owner == owner
  _ = book.cancel(1)
  expect book.status(1) is some(status) and status.owner == owner
}

test "an owner's resting orders are listed and canceled, lowest id first" {
  most = Int.max_value()
  var book = Book.new()
  book.sell(-7, most, 105)
  _ = book.buy(-7, most, 90)
  book.sell(-7, 5, 100)
  _ = book.buy(2, 8, 100)
  _ = book.amend(1, 106, most)
  expect book.orders_of(-7) == [1, 2]
  expect listed(book.cancel_all(-7)) == [(1, most), (2, most)]
  expect book.cancel_all(-7) == [] and book.orders_of(-7) == [] and book.orders_of(9) == []
  expect book.status(4)?.remaining == 3 and book.orders_of(2) == [4]
}
