// The steps that requests are made of. Between steps, one order may be "in hand": it has an
// account, but isn't in a queue.

part proofs/engine

import ./chain { index_of }
import ./ladder { Ladder }
import ./ledger { Ledger, can_hold, is_filled }
import ./market { Cancellation, OrderId, Owner, Peak, Prevention, Price, Quantity, Side, Trade }
import ./promises { has_traded_fairly, is_at_back, keeps_others }
import ./resting { Resting }
import ./rules { Queued, given, held, is_amended, is_better, others, traded_by }

pub type Engine { bids: Ladder, offers: Ladder, pub readonly ledger: Ledger }

pub const no_order = 0

// What an order did as it entered the book.
pub data Outcome { trades: List<Trade> = [], cancellations: List<Cancellation> = [] }

// What holds between steps. Between requests, `in_hand` is `no_order`.
pub spec fn Engine.is_sound(self, in_hand: OrderId) -> Bool {
  @bids.side is :buy
    and @offers.side is :sell
    and agrees(@bids, @ledger, in_hand)
    and agrees(@offers, @ledger, in_hand)
    and is_uncrossed(@bids, @offers)
}

// Whether a side's queues hold exactly what the ledger says remains, where the ledger says it is.
pub spec fn agrees(ladder: Ladder, ledger: Ledger, in_hand: OrderId) -> Bool {
  (every price: Price, id: OrderId {
    held(ladder.queue(price), id)
      == if id == in_hand { 0 } else { remaining_at(ledger, ladder.side, price, id) }
  })
    and every price: Price {
      every link in ladder.queue(price) {
        ledger.get(link.item.id) is some(account)
          and account.slot == link.slot
          and account.peak == link.item.peak
      }
    }
}

spec fn remaining_at(ledger: Ledger, side: Side, price: Price, id: OrderId) -> Int {
  order = ledger.get(id)?.status else return 0
  if order.side == side and order.price == price { order.remaining } else { 0 }
}

// Whether every bid is below every offer.
spec fn is_uncrossed(bids: Ladder, offers: Ladder) -> Bool {
  every bid: Price, offer: Price {
    bid < offer or bids.queue(bid).is_empty() or offers.queue(offer).is_empty()
  }
}

pub fn Engine.new() -> Engine {
  claim result.is_sound(no_order) and result.ledger.size() == 0

  Engine { bids: Ladder.new(:buy), offers: Ladder.new(:sell), ledger: Ledger.new() }
}

pub fn Engine.ladder(self, side: Side) -> edit Ladder {
  if side is :buy { @bids } else { @offers }
}

// Takes a new order in hand.
pub fn Engine.open(
  edit self,
  side: Side,
  price: Price,
  quantity: Quantity,
  peak: Peak,
  owner: Owner?,
  prevention: Prevention,
) -> OrderId {
  proved require @is_sound(no_order)
  claim @is_sound(result) and @ledger.has(result)

  @ledger.open(side, price, quantity, peak, owner, prevention)
}

// Takes a resting order out of its queue, and in hand.
pub fn Engine.lift(edit self, id: OrderId) {
  proved require @is_sound(no_order)
    and @ledger.has(id)
    and @ledger.account(id).status.remaining > 0
  spec side = (old @ledger).account(id).status.side
  claim @is_sound(id) and identical(@ledger, old @ledger)
  claim every price: Price {
    @ladder(side).total_at(price)
      == (old self).ladder(side).total_at(price) - remaining_at(@ledger, side, price, id)
  }

  claim keeps_others(self, old self, side, id)
  claim identical(@ladder(side.opposite()), (old self).ladder(side.opposite()))

  proof slot_leads_to_order(@ladder(@ledger.account(id).status.side), @ledger, id)
  account = @ledger.account(id)
  order = account.status
  @ladder(order.side).reduce(order.price, account.slot, order.remaining)

  // This step only makes the proof quicker.
  prove others(@ladder(side).queue(order.price), id)
    == others((old self).ladder(side).queue(order.price), id)
}

// Sets the price of the order in hand, and what remains of it. With nothing left, it's finished.
pub fn Engine.restate(edit self, id: OrderId, price: Price, remaining: Quantity) {
  proved require @is_sound(id)
    and @ledger.has(id)
    and can_hold(@ledger.account(id).status, remaining)
    and (@ledger.account(id).status.remaining > 0 or remaining == 0)
  claim @is_sound(id) and @ledger.has(id) and (remaining > 0 or @is_sound(no_order))

  @ledger.amend(id, price, remaining)
}

// Cancels part of a resting order, which keeps its place.
pub fn Engine.shrink(edit self, id: OrderId, remaining: Quantity) {
  proved require @is_sound(no_order)
    and @ledger.has(id)
    and 1 <= remaining <= @ledger.account(id).status.remaining
  spec was = (old @ledger).account(id)
  spec side = was.status.side
  claim @is_sound(no_order) and @ledger.differs_only_at(old @ledger, id)
  claim @ledger.get(id) is some(now)
    and now.peak == was.peak
    and now.slot == was.slot
    and is_amended(now.status, was.status, was.status.price, remaining, 0)
  claim keeps_others(self, old self, side, id)
  claim identical(@ladder(side.opposite()), (old self).ladder(side.opposite()))

  spec earlier = (old self).ladder(side).queue(was.status.price)
  spec at = index_of(earlier, was.slot)
  claim index_of(@ladder(side).queue(was.status.price), was.slot) == at
  claim @ladder(side).queue(was.status.price)[at].item.visible
    == min(earlier[at].item.visible, remaining)

  proof slot_leads_to_order(@ladder(@ledger.account(id).status.side), @ledger, id)
  account = @ledger.account(id)
  order = account.status
  @ladder(order.side).reduce(order.price, account.slot, order.remaining - remaining)
  proof others_are_alike(@ladder(side).queue(order.price), earlier, at, id)
  @ledger.amend(id, order.price, remaining)
}

// Cancels all that remains of each of these orders.
pub fn Engine.cancel_each(edit self, cancellations: [Cancellation]) {
  for cancellation in cancellations {
    account = @ledger.account(cancellation.id)
    order = account.status
    @ladder(order.side).reduce(order.price, account.slot, order.remaining)
    @ledger.amend(cancellation.id, order.price, 0)
  }
}

// Whether the order in hand would fill completely if it entered the book.
pub fn Engine.can_fill(self, id: OrderId) -> Bool {
  account = @ledger.account(id)
  order = account.status
  other = @ladder(order.side.opposite())

  // This only takes a step for each price, so it's worth asking even for an owned order.
  if not other.can_fill(order.price, order.remaining) { return false }
  owner = order.owner else return true
  preview = other.preview(owner, account.prevention, order.price, order.remaining, :with_hidden)
  preview.quantity == order.remaining
}

// Whether an order will fill, or else the total at its price has room for it.
spec fn Engine.can_enter(self, id: OrderId) -> Bool {
  order = @ledger.get(id)?.status else return false
  order.remaining <= @ladder(order.side.opposite()).available(order.price)
    or @ladder(order.side).total_at(order.price) + order.remaining <= Int.max_value()
}

// Trades the order in hand with those that it meets, and then queues what's left of it.
pub fn Engine.enter(edit self, id: OrderId) -> Outcome {
  proved require @is_sound(id) and @ledger.has(id) and @can_enter(id)
  spec was = (old @ledger).account(id)
  spec order = was.status
  spec traded = result.trades.sum(trade => trade.quantity)
  claim @is_sound(no_order) and @ledger.size() == (old @ledger).size()
  claim @ledger.get(id) is some(now)
    and now.peak == was.peak
    and is_amended(now.status, order, order.price, order.remaining, traded)
  claim traded
    == min(order.remaining, (old self).ladder(order.side.opposite()).available(order.price))
  claim has_traded_fairly(self, old self, id, result.trades)
  claim keeps_others(self, old self, order.side, id) and is_at_back(self, id)

  outcome = @meet(id)
  @rest(id)
  outcome
}

// Trades the order in hand with all that it meets but its owner's orders. Those that it reaches are
// canceled before it trades, or else it trades only as far as the first, and is canceled itself.
fn Engine.meet(edit self, id: OrderId) -> Outcome {
  account = @ledger.account(id)
  order = account.status
  owner = order.owner else return Outcome { trades: @trade(id, order.remaining) }
  preview = @ladder(order.side.opposite())
    .preview(owner, account.prevention, order.price, order.remaining, :with_hidden)
  if account.prevention is :cancel_incoming and not preview.reached.is_empty() {
    trades = @trade(id, preview.quantity)
    @restate(id, order.price, 0)
    quantity = order.remaining - preview.quantity
    return Outcome { trades, cancellations: [Cancellation { id, quantity }] }
  }

  @cancel_each(preview.reached)
  Outcome { trades: @trade(id, order.remaining), cancellations: preview.reached }
}

// Whether an order has nothing left, or nothing rests that it could trade with.
spec fn Engine.meets_nothing(self, id: OrderId) -> Bool {
  order = @ledger.get(id)?.status else return false
  other = order.side.opposite()
  order.remaining == 0 or every price: Price {
    is_better(other, order.price, price) or @ladder(other).queue(price).is_empty()
  }
}

fn Engine.trade(edit self, id: OrderId, wanted: Quantity) -> List<Trade> {
  proved require @is_sound(id) and @ledger.has(id)
  claim @is_sound(id) and @meets_nothing(id)
  spec was = (old @ledger).account(id)
  spec traded = result.sum(trade => trade.quantity)
  claim @ledger.size() == (old @ledger).size()
    and @ledger.get(id) is some(now)
    and is_filled(now, was, traded)
  claim traded == min(
    was.status.remaining,
    (old self).ladder(was.status.side.opposite()).available(was.status.price),
  )
  claim has_traded_fairly(self, old self, id, result)
  claim identical(@ladder(was.status.side), (old self).ladder(was.status.side))

  order = @ledger.account(id).status
  other = order.side.opposite()
  spec ledger = @ledger
  trades = @ladder(other).trade(id, order.price, wanted)

  // Each maker was in a queue, so its account has enough left for the trade.
  proof each_trade_is_given(trades)
  prove every trade in trades {
    held((old self).ladder(other).queue(trade.price), trade.maker) >= 1
  }

  prove has_makers_on(other, trades, ledger)
  prove every each: OrderId {
    if ledger.has(each) {
      traded_by(trades, each)
        == if each == id {
          trades.sum(trade => trade.quantity)
        } else if ledger.account(each).status.side == other {
          given(trades, ledger.account(each).status.price, each)
        } else {
          0
        }
    }
  } by {
    share_of(each, trades, id, other, ledger)
  }

  @ledger.settle(trades)
  prove agrees(@ladder(other), @ledger, id)
  prove agrees(@ladder(order.side), @ledger, id)
  trades
}

fn Engine.rest(edit self, id: OrderId) {
  proved require @is_sound(id) and @meets_nothing(id)
  proved require @ledger.get(id)?.status is some(own)
    and @ladder(own.side).total_at(own.price) + own.remaining <= Int.max_value()
  spec was = (old @ledger).account(id)
  spec side = was.status.side
  claim @is_sound(no_order)
    and @ledger.size() == (old @ledger).size()
    and @ledger.differs_only_at(old @ledger, id)
  claim @ledger.get(id) is some(now) and now.status == was.status and now.peak == was.peak
  claim keeps_others(self, old self, side, id) and is_at_back(self, id)
  claim identical(@ladder(side.opposite()), (old self).ladder(side.opposite()))

  account = @ledger.account(id)
  order = account.status
  if order.remaining == 0 { return }

  prove every any_side: Side, price: Price {
    every link in @ladder(any_side).queue(price) { link.item.id != id }
  } by {
    each_link_is_held(@ladder(any_side).queue(price))
  }

  slot = @ladder(order.side)
    .add(order.price, Resting.new(id, order.remaining, account.peak, order.owner))
  @ledger.set_slot(id, slot)
}
