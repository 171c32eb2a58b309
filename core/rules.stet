// The terms in which the book's claims are written. None of this is compiled.

import ./chain { Link, Slot }
import ./market { Counting, Quote, Side, Status, Trade }
import ./resting { Resting }

// An order in a queue, with its slot.
pub type Queued = Link<Resting>

// Whether an order on this side at price `a` should trade before one at `b`.
pub spec fn is_better(side: Side, a: Int, b: Int) -> Bool {
  if side is :buy { a > b } else { a < b }
}

// How much of an order a queue holds.
pub spec fn held(queue: [Queued], id: Int) -> Int {
  claim result >= 0

  queue.sum(link => if link.item.id == id { Int(link.item.remaining) } else { 0 })
}

// How much an order gave in some trades, as the maker at one price.
pub spec fn given(trades: [Trade], price: Int, id: Int) -> Int {
  claim result >= 0

  trades.sum(trade => if trade.maker == id and trade.price == price {
    Int(trade.quantity)
  } else {
    0
  })
}

// How much an order traded in some trades, as maker or taker.
pub spec fn traded_by(trades: [Trade], id: Int) -> Int {
  claim result >= 0

  trades.sum(
    trade => (if trade.maker == id { Int(trade.quantity) } else { 0 })
      + (if trade.taker == id { Int(trade.quantity) } else { 0 })
  )
}

// Whether an order was given a price and a remaining size, and then had `traded` filled, and
// `stopped` canceled at an order of its own owner.
pub spec fn has_entered(
  now: Status,
  was: Status,
  price: Int,
  remaining: Int,
  traded: Int,
  stopped: Int,
) -> Bool {
  now.side == was.side
    and now.owner == was.owner
    and now.price == price
    and now.quantity == was.quantity + max(remaining - was.remaining, 0)
    and now.canceled == was.canceled + max(was.remaining - remaining, 0) + stopped
    and now.filled == was.filled + traded
    and now.remaining == remaining - traded - stopped
}

// Whether an order was given a price and a remaining size, and nothing else happened to it.
pub spec fn is_amended(now: Status, was: Status, price: Int, remaining: Int) -> Bool {
  has_entered(now, was, price, remaining, traded: 0, stopped: 0)
}

// Whether an order differs from what it was only in how its quantity is divided among what has
// filled, what was canceled and what remains.
spec fn is_same_order(now: Status, was: Status) -> Bool {
  now.side == was.side
    and now.owner == was.owner
    and now.price == was.price
    and now.quantity == was.quantity
}

// Whether an order had `traded` more filled, and nothing else happened to it.
pub spec fn has_filled(now: Status, was: Status, traded: Int) -> Bool {
  is_same_order(now, was)
    and now.canceled == was.canceled
    and now.filled == was.filled + traded
    and now.remaining == was.remaining - traded
}

// Whether all that remained of an order was canceled, and nothing else happened to it.
pub spec fn has_canceled_the_rest(now: Status, was: Status) -> Bool {
  is_same_order(now, was)
    and now.canceled == was.canceled + was.remaining
    and now.filled == was.filled
    and now.remaining == 0
}

// Whether a finished order had `quantity` taken off what it had canceled, and then had `traded` of
// that filled, and `stopped` canceled at an order of its own owner.
pub spec fn is_reinstated(
  now: Status,
  was: Status,
  quantity: Int,
  traded: Int,
  stopped: Int,
) -> Bool {
  is_same_order(now, was)
    and now.canceled == was.canceled - quantity + stopped
    and now.filled == was.filled + traded
    and now.remaining == quantity - traded - stopped
}

// Whether an order is this owner's, and still rests.
pub spec fn is_resting_order_of(order: Status, owner: Int) -> Bool {
  order.owner == owner and order.remaining > 0
}

// Whether every order in a queue was there earlier, in the same slot and with the same peak and
// owner.
pub spec fn has_no_newcomer(queue: [Queued], earlier: [Queued]) -> Bool {
  every link in queue {
    any was in earlier {
      was.slot == link.slot
        and was.item.id == link.item.id
        and was.item.peak == link.item.peak
        and was.item.owner == link.item.owner
    }
  }
}

// Whether the trades at one price went to the front of its queue, in order. An order trades only if
// those ahead of it gave all that they showed, and gives what it hid only if everyone did.
pub spec fn is_in_queue_order(trades: [Trade], queue: [Queued]) -> Bool {
  trades.size <= queue.size and every i, trade in trades {
    trade.maker == queue[i].item.id and every k, other in queue {
      if k < i or trade.quantity > queue[i].item.visible {
        k < trades.size and trades[k].quantity >= other.item.visible
      }
    }
  }
}

// Whether, after the first `served` orders of a queue have traded, the others are as they were, in
// the same order, and at the front. Only the last order that traded may still be ahead of them.
pub spec fn keeps_waiting(queue: [Queued], earlier: [Queued], served: Int) -> Bool {
  0 <= served <= earlier.size
    and (earlier[served..].is_prefix_of(queue)
      or (served > 0
        and queue.size > 0
        and queue[0].item.id == earlier[served - 1].item.id
        and earlier[served..].is_prefix_of(queue[1..])))
}

// A queue once some quantity has traded, a slice at a time. The front order gives what it shows. If
// that's all gone and it has more, it goes to the back to show its next slice.
pub spec fn after_serving(queue: [Queued], quantity: Int) -> [Queued] {
  opaque

  decreases max(quantity, 0)
  claim if quantity == 0 { result == queue }

  if quantity <= 0 or queue.is_empty() { return queue }
  front = queue[0]
  if quantity < front.item.visible {
    return in_slot(front.slot, front.item.within_slice(quantity)) + queue[1..]
  }

  behind = in_slot(front.slot, front.item.next_slice())
  after_serving(queue[1..] + behind, quantity - front.item.visible)
}

// A queue of one order, or of none.
pub spec fn in_slot(slot: Slot, order: Resting?) -> [Queued] {
  if order is some(item) { [Link { slot, item }] } else { [] }
}

pub spec fn at_price(trades: [Trade], price: Int) -> [Trade] {
  trades.filter(trade => trade.price == price)
}

// Whether `queue` is a fair outcome of some trades for the queue at one price, which was `earlier`.
pub spec fn is_fairly_served(
  queue: [Queued],
  earlier: [Queued],
  trades: [Trade],
  price: Int,
) -> Bool {
  here = at_price(trades, price)
  is_in_queue_order(here, earlier)
    and keeps_waiting(queue, earlier, here.size)
    and queue == after_serving(earlier, here.sum(trade => trade.quantity))
}

// A queue without one of its orders.
pub spec fn others(queue: [Queued], id: Int) -> [Queued] {
  queue.filter(link => link.item.id != id)
}

// How much of a queue a quote counts.
pub spec fn counted(queue: [Queued], counting: Counting) -> Int {
  match counting {
    :with_hidden => queue.sum(link => link.item.remaining)
    :visible_only => queue.sum(link => link.item.visible)
  }
}

// A purchase or a sale. Unlike a Quote's, its numbers have no limit.
pub spec data Deal { quantity: Int, cost: Int, last_price: Int? }

pub spec fn no_deal() -> Deal { Deal { quantity: 0, cost: 0, last_price: none } }

pub spec fn deal_at(price: Int, quantity: Int) -> Deal {
  Deal { quantity, cost: quantity * price, last_price: price }
}

// What some trades come to.
pub spec fn deal_of(trades: [Trade]) -> Deal {
  Deal {
    quantity: trades.sum(trade => trade.quantity),
    cost: trades.sum(trade => trade.quantity * trade.price),
    last_price: trades.last()?.price,
  }
}

// This deal, and then another.
pub spec fn Deal.then(self, next: Deal) -> Deal {
  Deal {
    quantity: @quantity + next.quantity,
    cost: @cost + next.cost,
    last_price: next.last_price else @last_price,
  }
}

pub spec fn Deal.is_quotable(self) -> Bool { Int.min_value() <= @cost <= Int.max_value() }

pub spec fn Deal.is_quoted_by(self, quote: Quote) -> Bool {
  quote.quantity == @quantity and quote.cost == @cost and quote.worst_price == @last_price
}
