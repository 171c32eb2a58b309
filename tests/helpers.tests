// Shorthand for the worked examples. A quantity always comes before its price, so
// `sell(edit book, 5, 100, owner: 2)` reads as "sell 5 at 100, for owner 2".

import ../core/market { Cancellation, OrderId, Owner, Prevention, Price, Side }
import ../orderbook { Book, Order, Receipt, Terms }

pub fn buy(
  edit book: Book,
  quantity: Int,
  price: Price,
  terms: Terms = :plain,
  owner: Owner? = none,
  prevention: Prevention = :cancel_incoming,
) -> Receipt {
  book.submit(Order { side: :buy, price, quantity, terms, owner, prevention })
}

pub fn sell(
  edit book: Book,
  quantity: Int,
  price: Price,
  terms: Terms = :plain,
  owner: Owner? = none,
  prevention: Prevention = :cancel_incoming,
) -> Receipt {
  book.submit(Order { side: :sell, price, quantity, terms, owner, prevention })
}

// Returns each trade's maker, quantity and price.
pub fn fills(receipt: Receipt) -> List<(Int, Int, Int)> {
  receipt.trades.map(trade => (trade.maker, Int(trade.quantity), trade.price))
}

// Returns each order's id, with the quantity that was canceled.
pub fn listed(cancellations: [Cancellation]) -> List<(Int, Int)> {
  cancellations.map(canceled => (canceled.id, Int(canceled.quantity)))
}

// Returns each level's visible quantity and price.
pub fn shown(book: Book, side: Side) -> List<(Int, Int)> {
  book.depth(side, Int.max_value()).map(level => (Int(level.visible), level.price))
}

// Returns an order's quantity, and how much of that has filled, been canceled and remains.
pub fn account(book: Book, id: OrderId) -> [Int; 4] {
  status = book.status(id) else panic("there's no order {id}")
  [status.quantity, status.filled, status.canceled, status.remaining]
}
