// Worked examples of orders that have owners.

import ../core/market { Owner }
import ../orderbook { Book, Order }

test "an order keeps its owner when it's amended, and once it's finished" {
  owner: Owner? = each(none, some(0), some(-7), some(Int.min_value()), some(Int.max_value()))
  var book = Book.new()
  expect book.submit(Order { side: :sell, price: 100, quantity: 5, owner }).status.owner == owner
  expect book.amend(1, 101, 6).status.owner == owner
  _ = book.cancel(1)
  expect book.status(1) is some(status) and status.owner == owner
}
