part of engine

// An account's slot leads to its order, which is in the queue just once.
pub proof fn slot_leads_to_order(ladder: Ladder, ledger: Ledger, id: OrderId) {
  require agrees(ladder, ledger, no_order) and ledger.has(id)
  require ledger.account(id).status.side == ladder.side and ledger.account(id).status.remaining > 0

  spec order = ledger.account(id).status
  spec queue = ladder.queue(order.price)
  spec at = index_of(queue, ledger.account(id).slot)
  claim at < queue.size and queue[at].item.remaining == order.remaining
  claim every i, link in queue { (link.item.id == id) == (i == at) }

  prove held(queue, id) == order.remaining
}

// Whether each trade's maker has an account on this side, at the trade's price.
spec fn has_makers_on(side: Side, trades: [Trade], ledger: Ledger) -> Bool {
  every trade in trades {
    ledger.get(trade.maker) is some(maker)
      and maker.status.side == side
      and maker.status.price == trade.price
  }
}

proof fn each_trade_is_given(trades: [Trade]) {
  claim every trade in trades { given(trades, trade.price, trade.maker) >= trade.quantity }
}

// What one order has traded, when all the trades have the same taker.
proof fn share_of(id: OrderId, trades: [Trade], taker: OrderId, side: Side, ledger: Ledger) {
  require has_makers_on(side, trades, ledger) and every trade in trades { trade.taker == taker }
  require ledger.has(id) and ledger.has(taker) and ledger.account(taker).status.side != side

  spec order = ledger.account(id).status
  claim traded_by(trades, id)
    == if id == taker {
      trades.sum(trade => trade.quantity)
    } else if order.side == side {
      given(trades, order.price, id)
    } else {
      0
    }
}

// A queue holds some of each order that's in it.
proof fn each_link_is_held(queue: [Queued]) {
  claim every link in queue { held(queue, link.item.id) >= 1 }
}

// A change to one order leaves the others alone.
proof fn others_are_alike(queue: [Queued], earlier: [Queued], at: Int, id: OrderId) {
  require 0 <= at < earlier.size and queue.size == earlier.size
  require queue == earlier.with_item_at(at, queue[at])
  require queue[at].item.id == id and earlier[at].item.id == id
  claim others(queue, id) == others(earlier, id)
}
