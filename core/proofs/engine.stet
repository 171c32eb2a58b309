part of engine

// An account's slot leads to its order, which is in the queue just once.
pub proof fn slot_leads_to_order(ladder: Ladder, ledger: Ledger, in_hand: OrderId, id: OrderId) {
  require agrees(ladder, ledger, in_hand) and ledger.has(id) and id != in_hand
  require ledger.account(id).status.side == ladder.side and ledger.account(id).status.remaining > 0

  spec order = ledger.account(id).status
  spec queue = ladder.queue(order.price)
  spec at = index_of(queue, ledger.account(id).slot)
  claim at < queue.size and queue[at].item.remaining == order.remaining
  claim every i, link in queue { (link.item.id == id) == (i == at) }

  prove held(queue, id) == order.remaining
}

// Whether each trade's maker has an account on this side, at the trade's price.
spec fn has_makers_on(side: Side, trades: [Trade], ledger: Ledger) -> Bool {
  every trade in trades {
    ledger.get(trade.maker) is some(maker)
      and maker.status.side == side
      and maker.status.price == trade.price
  }
}

// Each trade counts toward what its maker gave at its price.
proof fn each_trade_is_given(trades: [Trade]) {
  claim every trade in trades { given(trades, trade.price, trade.maker) >= trade.quantity }
}

// What one order has traded, when all the trades have the same taker.
proof fn share_of(id: OrderId, trades: [Trade], taker: OrderId, side: Side, ledger: Ledger) {
  require has_makers_on(side, trades, ledger) and every trade in trades { trade.taker == taker }
  require ledger.has(id) and ledger.has(taker) and ledger.account(taker).status.side != side

  spec order = ledger.account(id).status
  claim traded_by(trades, id)
    == if id == taker {
      trades.sum(trade => trade.quantity)
    } else if order.side == side {
      given(trades, order.price, id)
    } else {
      0
    }
}

// A queue holds some of each order that's in it.
proof fn each_link_is_held(queue: [Queued]) {
  claim every link in queue { held(queue, link.item.id) >= 1 }
}

// A change to one order leaves the others alone.
proof fn others_are_alike(queue: [Queued], earlier: [Queued], at: Int, id: OrderId) {
  require 0 <= at < earlier.size and queue.size == earlier.size
  require queue == earlier.with_item_at(at, queue[at])
  require queue[at].item.id == id and earlier[at].item.id == id
  claim others(queue, id) == others(earlier, id)
}

// Removing an order that's in a queue just once leaves the others.
proof fn others_without(queue: [Queued], at: Int, id: OrderId) {
  require 0 <= at < queue.size and every i, link in queue { (link.item.id == id) == (i == at) }
  claim queue.without(at) == others(queue, id)
}

// An order is in no queue but the one that its account names.
proof fn resting_only_there(ladder: Ladder, ledger: Ledger, in_hand: OrderId, id: OrderId) {
  require agrees(ladder, ledger, in_hand)
  claim every price: Price {
    if remaining_at(ledger, ladder.side, price, id) == 0 {
      others(ladder.queue(price), id) == ladder.queue(price)
    }
  }
}

// A side still agrees with the ledger once an order has gone from both.
proof fn agrees_without(
  ladder: Ladder,
  ledger: Ledger,
  old_ladder: Ladder,
  old_ledger: Ledger,
  in_hand: OrderId,
  id: OrderId,
) {
  require agrees(old_ladder, old_ledger, in_hand) and ladder.side == old_ladder.side
  require every price: Price { ladder.queue(price) == others(old_ladder.queue(price), id) }
  require ledger.differs_only_at(old_ledger, id) and ledger.get(id)?.status.remaining == 0
  claim agrees(ladder, ledger, in_hand)

  prove every price: Price, other: OrderId {
    held(ladder.queue(price), other)
      == if other == id { 0 } else { held(old_ladder.queue(price), other) }
  }
}

// Canceling the next order of a list adds it to those that are canceled, and changes nothing else.
proof fn canceling_next(
  now: Engine,
  earlier: Engine,
  was: Engine,
  canceled: [Cancellation],
  at: Int,
) {
  require 0 <= at < canceled.size and canceled_only(earlier, was, canceled[..at])

  spec id = canceled[at].id

  require now.ledger.size() == earlier.ledger.size()
    and now.ledger.differs_only_at(earlier.ledger, id)
  require now.ledger.get(id) is some(after)
    and earlier.ledger.get(id) is some(before)
    and is_canceled(after, before)
  require every side: Side, price: Price {
    now.ladder(side).queue(price) == others(earlier.ladder(side).queue(price), id)
  }

  claim canceled_only(now, was, canceled[..at + 1])

  prove every side: Side, price: Price {
    now.ladder(side).queue(price) == apart_from(was.ladder(side).queue(price), canceled[..at + 1])
  } by {
    one_more_canceled(was.ladder(side).queue(price), canceled, at)
  }
}

// Matching is fair to an order that reaches none of its owner's.
proof fn matching_fairly(now: Engine, was: Engine, id: OrderId, wanted: Int, trades: [Trade]) {
  require was.is_sound(id) and was.ledger.has(id) and has_matched(now, was, id, wanted, trades)

  spec account = was.ledger.account(id)
  spec order = account.status
  spec other = was.ladder(order.side.opposite())

  require wanted >= 0 and other.reached(order.owner, order.price, wanted).is_empty()

  claim has_traded_fairly(now, was, id, trades, [])
  claim trades.sum(trade => trade.quantity)
    == min(wanted, other.available_to(order.owner, account.prevention, order.price))

  reaching_none(other, order.owner, account.prevention, order.price, wanted)
  if order.owner is some(owner) {
    prove every trade in trades { has_foreign(other.queue(trade.price), owner, trade.maker) } by {
      sparing_own(
        now.ladder(order.side.opposite()),
        other,
        trades,
        owner,
        order.price,
        wanted,
        trade,
      )
    }

    prove every trade in trades {
      was.ledger.get(trade.maker) is some(maker) and maker.status.owner != owner
    }
  }
}

// An order that reaches none of its owner's only has to be matched.
proof fn meeting_no_own(now: Engine, was: Engine, id: OrderId, trades: [Trade]) {
  require was.is_sound(id) and was.ledger.has(id) and was.reached_by(id).is_empty()
  require has_matched(now, was, id, was.ledger.account(id).status.remaining, trades)
  claim has_met(now, was, id, trades, [])

  matching_fairly(now, was, id, was.ledger.account(id).status.remaining, trades)
}

// An order obeys cancel incoming if it's matched with what's ahead of its owner's first, and the
// rest of it is then canceled.
proof fn stopping_at_own(
  now: Engine,
  traded: Engine,
  was: Engine,
  id: OrderId,
  ahead: Int,
  trades: [Trade],
  rest: Cancellation,
) {
  require was.is_sound(id) and was.ledger.has(id) and not was.reached_by(id).is_empty()

  spec order = was.ledger.account(id).status
  spec other = was.ladder(order.side.opposite())

  require was.ledger.account(id).prevention is :cancel_incoming
  require ahead == other.available_to(order.owner, :cancel_incoming, order.price)
  require has_matched(traded, was, id, ahead, trades)
  require identical(now.ladder(order.side.opposite()), traded.ladder(order.side.opposite()))
  require now.ledger.size() == was.ledger.size() and now.ledger.differs_only_at(traded.ledger, id)
  require is_canceled(now.ledger.account(id), traded.ledger.account(id))
  require rest.id == id and rest.quantity == traded.ledger.account(id).status.remaining

  claim has_met(now, was, id, trades, [rest])

  being_stopped(other, order.owner, order.price, order.remaining)
  matching_fairly(traded, was, id, ahead, trades)
}

// Queuing what's left of an order doesn't change what it has traded or canceled.
proof fn resting_after(
  now: Engine,
  met: Engine,
  was: Engine,
  id: OrderId,
  trades: [Trade],
  listed: [Cancellation],
) {
  require has_met(met, was, id, trades, listed) and now.ledger.size() == met.ledger.size()

  spec account = met.ledger.account(id)
  spec other = account.status.side.opposite()

  require identical(now.ladder(other), met.ladder(other))
    and now.ledger.differs_only_at(met.ledger, id)
  require now.ledger.account(id) == Account { ..account, slot: now.ledger.account(id).slot }

  claim has_met(now, was, id, trades, listed)
}

// The orders that the one in hand reaches have its owner, and are on the other side.
proof fn reaches_own_accounts(engine: Engine, id: OrderId) {
  require engine.is_sound(id) and engine.ledger.has(id)

  spec order = engine.ledger.account(id).status
  spec reached = engine.reached_by(id)
  claim every other: OrderId {
    if is_listed(reached, other) {
      engine.ledger.get(other)?.status is some(own)
        and own.owner == order.owner
        and own.side != order.side
    }
  } by {
    if order.owner is some(owner) {
      spec ladder = engine.ladder(order.side.opposite())
      reached_is_own(ladder, owner, order.price, order.remaining, other)
      prove every price: Price {
        if has_own(ladder.queue(price), owner, other) { held(ladder.queue(price), other) >= 1 }
      }
    }
  }

  claim every own in reached { is_listed(reached, own.id) }
}

// An order obeys cancel resting if the orders that it reaches are canceled, and it's then matched.
proof fn passing_over_own(now: Engine, emptied: Engine, was: Engine, id: OrderId, trades: [Trade]) {
  require was.is_sound(id)
    and was.ledger.has(id)
    and was.ledger.account(id).prevention is :cancel_resting

  spec order = was.ledger.account(id).status
  spec other = order.side.opposite()
  spec reached = was.reached_by(id)

  require not reached.is_empty() and emptied.is_sound(id) and canceled_only(emptied, was, reached)
  require has_matched(now, emptied, id, order.remaining, trades)

  claim has_met(now, was, id, trades, reached)

  if order.owner is some(owner) {
    reaches_own_accounts(was, id)
    prove not is_listed(reached, id) and emptied.ledger.get(id) == was.ledger.get(id)
    prove stopped(id, reached) == 0
    clearing(emptied.ladder(other), was.ladder(other), owner, order.price, order.remaining)
    matching_fairly(now, emptied, id, order.remaining, trades)
    prove has_settled(now, was, id, trades, reached)
    prove served_each_queue(now, was, other, trades, reached)
  }
}
