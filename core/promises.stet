// What a request promises, in terms of the engine before and after it. None of this is compiled.
// In each of these, `id` is the order that the request named, `trades` is what it traded, and
// `canceled` is the resting orders that it canceled.

import ./engine { Engine }
import ./ledger { is_canceled, is_filled }
import ./market { Cancellation, OrderId, Owner, Price, Side, Trade }
import ./reach { apart_from, is_listed }
import ./rules { deal_of, given, held, is_better, is_fairly_served, others, traded_by }

// Every other order was canceled, or else has filled by just what it traded, and is otherwise
// unchanged. None has been lost or made up.
pub spec fn has_settled(
  now: Engine,
  was: Engine,
  id: OrderId,
  trades: [Trade],
  canceled: [Cancellation],
) -> Bool {
  every other: OrderId {
    other == id or match was.ledger.get(other) {
      some(before) => now.ledger.get(other) is some(after)
        and if is_listed(canceled, other) {
          is_canceled(after, before) and traded_by(trades, other) == 0
        } else {
          is_filled(after, before, traded_by(trades, other))
        }
      none => now.ledger.get(other) is none
    }
  }
}

// Each trade is between this order and one on the other side, at that one's price, which is no
// worse than this order asked for.
pub spec fn has_agreed_prices(now: Engine, id: OrderId, trades: [Trade]) -> Bool {
  taker = now.ledger.get(id)?.status else return false
  every trade in trades {
    trade.taker == id
      and trade.quantity >= 1
      and (if taker.side is :buy { trade.price <= taker.price } else { trade.price >= taker.price })
      and now.ledger.get(trade.maker)?.status is some(maker)
      and maker.side != taker.side
      and maker.price == trade.price
  }
}

// The trades went from this side's better prices to its worse ones, and left nothing at a better
// price than any of them.
pub spec fn took_best_prices(now: Engine, side: Side, trades: [Trade]) -> Bool {
  (every j in 0..trades.size {
    every i in 0..j { not is_better(side, trades[j].price, trades[i].price) }
  })
    and every trade in trades {
      every price: Price {
        if is_better(side, price, trade.price) { now.ladder(side).queue(price).is_empty() }
      }
    }
}

// The trades came to just what this order would have been quoted for that quantity.
pub spec fn paid_as_quoted(now: Engine, was: Engine, id: OrderId, trades: [Trade]) -> Bool {
  account = now.ledger.get(id) else return false
  deal_of(trades) == was.ladder(account.status.side.opposite())
    .deal_for(account.status.owner, account.prevention, deal_of(trades).quantity, :with_hidden)
}

// At each of this side's prices, the trades were in queue order, and left the queue just as trading
// a slice at a time would, apart from the canceled orders. Each other order gave what it has lost.
pub spec fn served_each_queue(
  now: Engine,
  was: Engine,
  side: Side,
  trades: [Trade],
  canceled: [Cancellation],
) -> Bool {
  every price: Price {
    earlier = apart_from(was.ladder(side).queue(price), canceled)
    is_fairly_served(now.ladder(side).queue(price), earlier, trades, price) and every id: OrderId {
      given(trades, price, id) == held(earlier, id) - held(now.ladder(side).queue(price), id)
    }
  }
}

// No trade is between two orders with the same owner.
pub spec fn has_no_self_trade(now: Engine, trades: [Trade]) -> Bool {
  every trade in trades {
    now.ledger.get(trade.maker) is some(maker)
      and now.ledger.get(trade.taker) is some(taker)
      and (taker.status.owner is none or maker.status.owner != taker.status.owner)
  }
}

// All of the above.
pub spec fn has_traded_fairly(
  now: Engine,
  was: Engine,
  id: OrderId,
  trades: [Trade],
  canceled: [Cancellation],
) -> Bool {
  side = now.ledger.get(id)?.status.side else return false
  has_settled(now, was, id, trades, canceled)
    and has_agreed_prices(now, id, trades)
    and took_best_prices(now, side.opposite(), trades)
    and paid_as_quoted(now, was, id, trades)
    and served_each_queue(now, was, side.opposite(), trades, canceled)
    and has_no_self_trade(now, trades)
}

// How much of this order itself a receipt lists as canceled.
pub spec fn stopped(id: OrderId, listed: [Cancellation]) -> Int {
  if listed.size == 1 and listed[0].id == id { Int(listed[0].quantity) } else { 0 }
}

// The resting orders that a receipt lists as canceled.
pub spec fn cleared(id: OrderId, listed: [Cancellation]) -> [Cancellation] {
  if stopped(id, listed) > 0 { [] } else { listed }
}

// An order for `wanted` traded all that it could under its choice. If it reached none of its
// owner's orders, its receipt lists nothing. Otherwise that lists just what its choice names.
pub spec fn followed_its_choice(
  now: Engine,
  was: Engine,
  id: OrderId,
  wanted: Int,
  trades: [Trade],
  listed: [Cancellation],
) -> Bool {
  account = now.ledger.get(id) else return false
  order = account.status
  other = was.ladder(order.side.opposite())
  reached = other.reached(order.owner, order.price, wanted)
  traded = trades.sum(trade => trade.quantity)
  traded == min(wanted, other.available_to(order.owner, account.prevention, order.price))
    and if account.prevention is :cancel_incoming and not reached.is_empty() {
      traded < wanted and stopped(id, listed) == wanted - traded
    } else {
      listed == reached and stopped(id, listed) == 0
    }
}

// These orders were canceled and have left their queues, and nothing else has changed.
pub spec fn canceled_only(now: Engine, was: Engine, canceled: [Cancellation]) -> Bool {
  now.ledger.size() == was.ledger.size()
    and (every id: OrderId {
      if is_listed(canceled, id) {
        now.ledger.get(id) is some(after)
          and was.ledger.get(id) is some(before)
          and is_canceled(after, before)
      } else {
        now.ledger.get(id) == was.ledger.get(id)
      }
    })
    and every side: Side, price: Price {
      now.ladder(side).queue(price) == apart_from(was.ladder(side).queue(price), canceled)
    }
}

// This side's other orders are unchanged, and in the order that they were.
pub spec fn keeps_others(now: Engine, was: Engine, side: Side, id: OrderId) -> Bool {
  every price: Price {
    others(now.ladder(side).queue(price), id) == others(was.ladder(side).queue(price), id)
  }
}

// If anything remains of this order, it's last in the queue at its price, and shows a full slice.
pub spec fn is_at_back(now: Engine, id: OrderId) -> Bool {
  account = now.ledger.get(id) else return false
  order = account.status
  if order.remaining == 0 { return true }
  last = now.ladder(order.side).queue(order.price).last()?.item else return false
  last.id == id and last.visible == min(account.peak, order.remaining)
}
