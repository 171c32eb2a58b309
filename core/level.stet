// The queue of orders that rest at one price.

import ./chain { Chain, Slot }
import ./market { OrderId, Price, Quantity, Trade }

type Resting { id: OrderId, remaining: Quantity }

pub type Level {
  pub readonly price: Price,
  queue: Chain<Resting>,
  // All that remains of the orders in the queue.
  pub readonly total: Quantity,
}

pub fn Level.new(price: Price) -> Level { Level { price, queue: Chain.new(), total: 0 } }

pub fn Level.order_count(self) -> Size { @queue.size }

// Puts an order at the back of the queue. It keeps the slot that's returned for as long as it
// rests.
pub fn Level.add(edit self, id: OrderId, quantity: Quantity) -> Slot {
  @total += quantity
  @queue.push(Resting { id, remaining: quantity })
}

// Takes some or all of an order's quantity away. If any remains, the order keeps its place.
pub fn Level.reduce(edit self, slot: Slot, amount: Quantity) {
  order = @queue.get(slot)
  @total -= amount
  if amount == order.remaining {
    @queue.remove(slot)
  } else {
    @queue.set(slot, Resting { ..order, remaining: order.remaining - amount })
  }
}

// Trades as much of `wanted` as the level has, from the front of the queue, and returns how much
// that was.
pub fn Level.trade(
  edit self,
  taker: OrderId,
  wanted: Quantity,
  edit trades: List<Trade>,
) -> Quantity {
  traded = min(wanted, @total)
  var left = traded
  while left > 0 {
    slot = @queue.first
    order = @queue.get(slot)
    quantity = min(left, order.remaining)
    trades.push(Trade { maker: order.id, taker, price: @price, quantity })
    left -= quantity
    @reduce(slot, quantity)
  }

  traded
}
