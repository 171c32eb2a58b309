// What a request promises, in terms of the engine before and after it. None of this is compiled.
// In each of these, `id` is the order that the request named, and `trades` is what it returned.

import ./engine { Engine }
import ./ledger { is_filled }
import ./market { OrderId, Price, Side, Trade }
import ./rules { deal_of, given, held, is_better, is_fairly_served, others, traded_by }

// Every other order has filled by just what it traded, and is otherwise unchanged. None has been
// lost or made up.
pub spec fn has_settled(now: Engine, was: Engine, id: OrderId, trades: [Trade]) -> Bool {
  every other: OrderId {
    other == id or match was.ledger.get(other) {
      some(before) =>
        now.ledger.get(other) is some(after) and is_filled(after, before, traded_by(trades, other))
      none => now.ledger.get(other) is none
    }
  }
}

// Each trade is between this order and one on the other side, at that one's price, which is no
// worse than this order asked for.
pub spec fn has_agreed_prices(now: Engine, id: OrderId, trades: [Trade]) -> Bool {
  taker = now.ledger.get(id)?.status else return false
  every trade in trades {
    trade.taker == id
      and trade.quantity >= 1
      and (if taker.side is :buy { trade.price <= taker.price } else { trade.price >= taker.price })
      and now.ledger.get(trade.maker)?.status is some(maker)
      and maker.side != taker.side
      and maker.price == trade.price
  }
}

// The trades went from this side's better prices to its worse ones, and left nothing at a better
// price than any of them.
pub spec fn took_best_prices(now: Engine, side: Side, trades: [Trade]) -> Bool {
  (every j in 0..trades.size {
    every i in 0..j { not is_better(side, trades[j].price, trades[i].price) }
  })
    and every trade in trades {
      every price: Price {
        if is_better(side, price, trade.price) { now.ladder(side).queue(price).is_empty() }
      }
    }
}

// The trades came to just what this side would have quoted for that quantity.
pub spec fn paid_as_quoted(was: Engine, side: Side, trades: [Trade]) -> Bool {
  deal_of(trades) == was.ladder(side).best_deal(deal_of(trades).quantity, :with_hidden)
}

// At each of this side's prices, the trades were in queue order, and left the queue just as trading
// a slice at a time would. Each order gave what it has lost by that.
pub spec fn served_each_queue(now: Engine, was: Engine, side: Side, trades: [Trade]) -> Bool {
  every price: Price {
    is_fairly_served(now.ladder(side).queue(price), was.ladder(side).queue(price), trades, price)
      and every id: OrderId {
        given(trades, price, id)
          == held(was.ladder(side).queue(price), id) - held(now.ladder(side).queue(price), id)
      }
  }
}

// All of the above.
pub spec fn has_traded_fairly(now: Engine, was: Engine, id: OrderId, trades: [Trade]) -> Bool {
  side = now.ledger.get(id)?.status.side else return false
  has_settled(now, was, id, trades)
    and has_agreed_prices(now, id, trades)
    and took_best_prices(now, side.opposite(), trades)
    and paid_as_quoted(was, side.opposite(), trades)
    and served_each_queue(now, was, side.opposite(), trades)
}

// This side's other orders are unchanged, and in the order that they were.
pub spec fn keeps_others(now: Engine, was: Engine, side: Side, id: OrderId) -> Bool {
  every price: Price {
    others(now.ladder(side).queue(price), id) == others(was.ladder(side).queue(price), id)
  }
}

// If anything remains of this order, it's last in the queue at its price, and shows a full slice.
pub spec fn is_at_back(now: Engine, id: OrderId) -> Bool {
  account = now.ledger.get(id) else return false
  order = account.status
  if order.remaining == 0 { return true }
  last = now.ladder(order.side).queue(order.price).last()?.item else return false
  last.id == id and last.visible == min(account.peak, order.remaining)
}
