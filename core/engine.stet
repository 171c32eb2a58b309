// The steps that requests are made of. Between steps, one order may be "in hand": it has an
// account, but isn't in a queue.

import ./ladder { Ladder }
import ./ledger { Ledger }
import ./market { OrderId, Peak, Price, Quantity, Side, Trade }
import ./resting { Resting }

pub type Engine { bids: Ladder, offers: Ladder, pub readonly ledger: Ledger }

pub fn Engine.new() -> Engine {
  Engine { bids: Ladder.new(:buy), offers: Ladder.new(:sell), ledger: Ledger.new() }
}

pub fn Engine.ladder(self, side: Side) -> edit Ladder {
  if side is :buy { @bids } else { @offers }
}

// Takes a new order in hand.
pub fn Engine.open(edit self, side: Side, price: Price, quantity: Quantity, peak: Peak) -> OrderId {
  @ledger.open(side, price, quantity, peak)
}

// Takes a resting order out of its queue, and in hand.
pub fn Engine.lift(edit self, id: OrderId) {
  account = @ledger.account(id)
  order = account.status
  @ladder(order.side).reduce(order.price, account.slot, order.remaining)
}

// Sets the price of the order in hand, and what remains of it. With nothing left, it's finished.
pub fn Engine.restate(edit self, id: OrderId, price: Price, remaining: Quantity) {
  @ledger.amend(id, price, remaining)
}

// Cancels part of a resting order, which keeps its place.
pub fn Engine.shrink(edit self, id: OrderId, remaining: Quantity) {
  account = @ledger.account(id)
  order = account.status
  @ladder(order.side).reduce(order.price, account.slot, order.remaining - remaining)
  @ledger.amend(id, order.price, remaining)
}

// Trades the order in hand with those that it meets, and then queues what's left of it.
pub fn Engine.enter(edit self, id: OrderId) -> List<Trade> {
  trades = @trade(id)
  @rest(id)
  trades
}

fn Engine.trade(edit self, id: OrderId) -> List<Trade> {
  order = @ledger.account(id).status
  trades = @ladder(order.side.opposite()).trade(id, order.price, order.remaining)
  @ledger.settle(trades)
  trades
}

fn Engine.rest(edit self, id: OrderId) {
  account = @ledger.account(id)
  order = account.status
  if order.remaining == 0 { return }

  slot = @ladder(order.side).add(order.price, Resting.new(id, order.remaining, account.peak))
  @ledger.set_slot(id, slot)
}
