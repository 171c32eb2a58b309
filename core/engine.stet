// The steps that requests are made of. Between steps, one order may be "in hand": it has an
// account, but isn't in a queue.

part proofs/engine

import ./chain { index_of }
import ./ladder {
  Ladder, being_stopped, clearing, owner_gets_no_more, reached_is_own, reaching_none, sparing_own,
}
import ./ledger { Account, Ledger, can_hold, has_same_terms, is_canceled, is_filled }
import ./market { Cancellation, OrderId, Owner, Peak, Prevention, Price, Quantity, Side, Trade }
import ./promises {
  canceled_only, cleared, followed_its_choice, has_agreed_prices, has_no_self_trade, has_settled,
  has_traded_fairly, is_at_back, keeps_others, served_each_queue, stopped, took_best_prices,
}
import ./reach { apart_from, has_foreign, has_own, is_listed, lists_only_own, one_more_canceled }
import ./resting { Resting }
import ./rules {
  Queued, deal_of, given, has_entered, is_fairly_served, held, is_amended, is_better, others,
  traded_by,
}

pub type Engine { bids: Ladder, offers: Ladder, pub readonly ledger: Ledger }

pub const no_order = 0

// What an order did as it entered the book.
pub data Outcome { trades: List<Trade> = [], cancellations: List<Cancellation> = [] }

// What holds between steps. Between requests, `in_hand` is `no_order`.
pub spec fn Engine.is_sound(self, in_hand: OrderId) -> Bool {
  @bids.side is :buy
    and @offers.side is :sell
    and agrees(@bids, @ledger, in_hand)
    and agrees(@offers, @ledger, in_hand)
    and is_uncrossed(@bids, @offers)
}

// Whether a side's queues hold exactly what the ledger says remains, where the ledger says it is.
pub spec fn agrees(ladder: Ladder, ledger: Ledger, in_hand: OrderId) -> Bool {
  (every price: Price, id: OrderId {
    held(ladder.queue(price), id)
      == if id == in_hand { 0 } else { remaining_at(ledger, ladder.side, price, id) }
  })
    and every price: Price {
      every link in ladder.queue(price) {
        ledger.get(link.item.id) is some(account)
          and account.slot == link.slot
          and account.peak == link.item.peak
          and account.status.owner == link.item.owner
      }
    }
}

spec fn remaining_at(ledger: Ledger, side: Side, price: Price, id: OrderId) -> Int {
  order = ledger.get(id)?.status else return 0
  if order.side == side and order.price == price { order.remaining } else { 0 }
}

// Whether every bid is below every offer.
spec fn is_uncrossed(bids: Ladder, offers: Ladder) -> Bool {
  every bid: Price, offer: Price {
    bid < offer or bids.queue(bid).is_empty() or offers.queue(offer).is_empty()
  }
}

pub fn Engine.new() -> Engine {
  claim result.is_sound(no_order) and result.ledger.size() == 0

  Engine { bids: Ladder.new(:buy), offers: Ladder.new(:sell), ledger: Ledger.new() }
}

pub fn Engine.ladder(self, side: Side) -> edit Ladder {
  if side is :buy { @bids } else { @offers }
}

// Takes a new order in hand.
pub fn Engine.open(
  edit self,
  side: Side,
  price: Price,
  quantity: Quantity,
  peak: Peak,
  is_fill_or_kill: Bool,
  owner: Owner?,
  prevention: Prevention,
) -> OrderId {
  proved require @is_sound(no_order)
  claim @is_sound(result) and @ledger.has(result)

  @ledger.open(side, price, quantity, peak, is_fill_or_kill, owner, prevention)
}

// Takes a finished order in hand again, with some of what it had canceled.
pub fn Engine.reopen(edit self, id: OrderId, quantity: Quantity) {
  proved require @is_sound(no_order) and @ledger.has(id)
  proved require @ledger.account(id).status.remaining == 0
    and 1 <= quantity <= @ledger.account(id).status.canceled
  claim @is_sound(id) and @ledger.has(id)

  @ledger.reopen(id, quantity)
}

// Takes a resting order out of its queue, and in hand.
pub fn Engine.lift(edit self, id: OrderId) {
  proved require @is_sound(no_order)
    and @ledger.has(id)
    and @ledger.account(id).status.remaining > 0
  spec side = (old @ledger).account(id).status.side
  claim @is_sound(id) and identical(@ledger, old @ledger)
  claim every price: Price {
    @ladder(side).total_at(price)
      == (old self).ladder(side).total_at(price) - remaining_at(@ledger, side, price, id)
  }

  claim keeps_others(self, old self, side, id)
  claim identical(@ladder(side.opposite()), (old self).ladder(side.opposite()))

  proof slot_leads_to_order(@ladder(@ledger.account(id).status.side), @ledger, no_order, id)
  account = @ledger.account(id)
  order = account.status
  @ladder(order.side).reduce(order.price, account.slot, order.remaining)

  // This step only makes the proof quicker.
  prove others(@ladder(side).queue(order.price), id)
    == others((old self).ladder(side).queue(order.price), id)
}

// Sets the price of the order in hand, and what remains of it.
pub fn Engine.restate(edit self, id: OrderId, price: Price, remaining: Quantity) {
  proved require @is_sound(id) and @ledger.has(id) and @ledger.account(id).status.remaining > 0
  proved require remaining > 0 and can_hold(@ledger.account(id).status, remaining)
  claim @is_sound(id) and @ledger.has(id)
  claim @ledger.size() == (old @ledger).size() and @ledger.differs_only_at(old @ledger, id)

  @ledger.amend(id, price, remaining)
}

// Cancels all that remains of the order in hand, which is then finished.
fn Engine.cancel_in_hand(edit self, id: OrderId) {
  proved require @is_sound(id) and @ledger.has(id)
  claim @is_sound(id) and @is_sound(no_order) and @ledger.has(id)
  claim @ledger.size() == (old @ledger).size() and @ledger.differs_only_at(old @ledger, id)
  claim is_canceled(@ledger.account(id), (old @ledger).account(id))

  @ledger.cancel(id)
}

// Cancels part of a resting order, which keeps its place.
pub fn Engine.shrink(edit self, id: OrderId, remaining: Quantity) {
  proved require @is_sound(no_order)
    and @ledger.has(id)
    and 1 <= remaining <= @ledger.account(id).status.remaining
  spec was = (old @ledger).account(id)
  spec side = was.status.side
  claim @is_sound(no_order) and @ledger.differs_only_at(old @ledger, id)
  claim @ledger.get(id) is some(now)
    and has_same_terms(now, was)
    and now.slot == was.slot
    and is_amended(now.status, was.status, was.status.price, remaining)
  claim keeps_others(self, old self, side, id)
  claim identical(@ladder(side.opposite()), (old self).ladder(side.opposite()))

  spec earlier = (old self).ladder(side).queue(was.status.price)
  spec at = index_of(earlier, was.slot)
  claim index_of(@ladder(side).queue(was.status.price), was.slot) == at
  claim @ladder(side).queue(was.status.price)[at].item.visible
    == min(earlier[at].item.visible, remaining)

  proof slot_leads_to_order(@ladder(@ledger.account(id).status.side), @ledger, no_order, id)
  account = @ledger.account(id)
  order = account.status
  @ladder(order.side).reduce(order.price, account.slot, order.remaining - remaining)
  proof others_are_alike(@ladder(side).queue(order.price), earlier, at, id)
  @ledger.amend(id, order.price, remaining)
}

// Cancels all that remains of an order that isn't in hand. A finished one stays as it is.
pub fn Engine.cancel(edit self, id: OrderId, in_hand: ProofOnly<OrderId>) {
  proved require @is_sound(in_hand) and @ledger.has(id) and id != in_hand
  spec was = (old @ledger).account(id)
  spec side = was.status.side
  claim @is_sound(in_hand)
  claim @ledger.size() == (old @ledger).size() and @ledger.differs_only_at(old @ledger, id)
  claim @ledger.get(id) is some(now) and is_canceled(now, was)
  claim every any_side: Side, price: Price {
    @ladder(any_side).queue(price) == others((old self).ladder(any_side).queue(price), id)
  }

  claim identical(@ladder(side.opposite()), (old self).ladder(side.opposite()))

  account = @ledger.account(id)
  order = account.status
  proof resting_only_there(@bids, @ledger, in_hand, id)
  proof resting_only_there(@offers, @ledger, in_hand, id)
  if order.remaining == 0 { return }

  proof slot_leads_to_order(@ladder(side), @ledger, in_hand, id)
  spec queue = @ladder(side).queue(order.price)
  proof others_without(queue, index_of(queue, account.slot), id)
  @ladder(order.side).reduce(order.price, account.slot, order.remaining)
  @ledger.cancel(id)
  proof agrees_without(@bids, @ledger, old @bids, old @ledger, in_hand, id)
  proof agrees_without(@offers, @ledger, old @offers, old @ledger, in_hand, id)
}

// Cancels all that remains of each of these orders.
pub fn Engine.cancel_each(edit self, canceled: [Cancellation], in_hand: ProofOnly<OrderId>) {
  proved require @is_sound(in_hand)
  proved require every order in canceled { @ledger.has(order.id) and order.id != in_hand }
  claim @is_sound(in_hand) and canceled_only(self, old self, canceled)
  claim every side: Side {
    has_one_on(side, canceled, old @ledger) or identical(@ladder(side), (old self).ladder(side))
  }

  for at, order in canceled {
    // The orders so far are canceled, and nothing else has changed.
    invariant @is_sound(in_hand) and canceled_only(self, old self, canceled[..at])

    spec earlier = self
    @cancel(order.id, in_hand)
    proof canceling_next(self, earlier, old self, canceled, at)
  }
}

spec fn has_one_on(side: Side, canceled: [Cancellation], ledger: Ledger) -> Bool {
  any order in canceled { ledger.get(order.id)?.status.side == side }
}

// The most that an order could get from the other side, at its price and under its choice.
pub spec fn Engine.available_to(self, id: OrderId) -> Int {
  account = @ledger.get(id) else return 0
  order = account.status
  @ladder(order.side.opposite()).available_to(order.owner, account.prevention, order.price)
}

spec fn Engine.would_fill(self, id: OrderId) -> Bool {
  @ledger.get(id)?.status is some(order) and order.remaining <= @available_to(id)
}

// Whether the order in hand would fill completely if it entered the book.
fn Engine.can_fill(self, id: OrderId) -> Bool {
  proved require @ledger.has(id)
  claim result == @would_fill(id)

  account = @ledger.account(id)
  order = account.status
  other = @ladder(order.side.opposite())

  // This only takes a step for each price, so it's worth asking even for an owned order.
  proof owner_gets_no_more(other, order.owner, account.prevention, order.price)
  if not other.can_fill(order.price, order.remaining) { return false }
  owner = order.owner else return true
  preview = other.preview(owner, account.prevention, order.price, order.remaining, :with_hidden)
  preview.tally.quantity() == order.remaining
}

// Whether an order will fill, or else the total at its price has room for it.
spec fn Engine.can_enter(self, id: OrderId) -> Bool {
  order = @ledger.get(id)?.status else return false
  @would_fill(id) or @ladder(order.side).total_at(order.price) + order.remaining <= Int.max_value()
}

// Whether the order in hand has traded and been canceled as its outcome says, and as it should
// have.
pub spec fn has_met(
  now: Engine,
  was: Engine,
  id: OrderId,
  trades: [Trade],
  listed: [Cancellation],
) -> Bool {
  before = was.ledger.get(id) else return false
  after = now.ledger.get(id) else return false
  order = before.status
  traded = trades.sum(trade => trade.quantity)
  now.ledger.size() == was.ledger.size()
    and has_same_terms(after, before)
    and has_entered(after.status, order, order.price, order.remaining, traded, stopped(id, listed))
    and followed_its_choice(now, was, id, order.remaining, trades, listed)
    and has_traded_fairly(now, was, id, trades, cleared(id, listed))
}

// Enters the order in hand, unless it's fill or kill and wouldn't fill. Then it's killed: all of it
// is canceled, and no other order changes. It's inline to save each request a call.
pub inline fn Engine.enter_or_kill(edit self, id: OrderId, is_fill_or_kill: Bool) -> Outcome {
  proved require @is_sound(id) and @ledger.get(id)?.is_fill_or_kill == is_fill_or_kill
  proved require is_fill_or_kill or @can_enter(id)
  spec was = (old @ledger).account(id)
  claim @is_sound(no_order) and @ledger.has(id)
  claim keeps_others(self, old self, was.status.side, id) and is_at_back(self, id)
  claim if is_fill_or_kill and not (old self).would_fill(id) {
    result.trades.is_empty()
      and result.cancellations.is_empty()
      and is_canceled(@ledger.account(id), was)
      and @ledger.differs_only_at(old @ledger, id)
  } else {
    has_met(self, old self, id, result.trades, result.cancellations)
  }

  if is_fill_or_kill and not @can_fill(id) {
    @cancel_in_hand(id)
    return Outcome {}
  }

  @enter(id)
}

// Trades the order in hand with those that it meets, and then queues what's left of it. It's inline
// to save each request a call.
pub inline fn Engine.enter(edit self, id: OrderId) -> Outcome {
  proved require @is_sound(id) and @ledger.has(id) and @can_enter(id)
  claim @is_sound(no_order) and has_met(self, old self, id, result.trades, result.cancellations)
  claim keeps_others(self, old self, (old @ledger).account(id).status.side, id)
    and is_at_back(self, id)

  outcome = @meet(id)
  spec met = self
  @rest(id)
  proof resting_after(self, met, old self, id, outcome.trades, outcome.cancellations)
  outcome
}

// Trades the order in hand with all that it meets but its owner's orders. Those that it reaches are
// canceled before it trades, or else it trades only as far as the first, and is canceled itself.
fn Engine.meet(edit self, id: OrderId) -> Outcome {
  proved require @is_sound(id) and @ledger.has(id)
  spec side = (old @ledger).account(id).status.side
  claim @is_sound(id) and @meets_nothing(id)
  claim has_met(self, old self, id, result.trades, result.cancellations)
  claim identical(@ladder(side), (old self).ladder(side))

  account = @ledger.account(id)
  order = account.status
  if order.owner is some(owner) {
    preview = @ladder(order.side.opposite())
      .preview(owner, account.prevention, order.price, order.remaining, :with_hidden)
    if not preview.reached.is_empty() {
      return match account.prevention {
        :cancel_incoming => @trade_and_stop(id, preview.tally.quantity())
        :cancel_resting => @clear_and_trade(id, preview.reached)
      }
    }
  }

  trades = @trade(id, order.remaining)
  proof meeting_no_own(self, old self, id, trades)
  Outcome { trades }
}

// Its owner's orders that the order in hand would come to with quantity left.
spec fn Engine.reached_by(self, id: OrderId) -> [Cancellation] {
  order = @ledger.get(id)?.status else return []
  @ladder(order.side.opposite()).reached(order.owner, order.price, order.remaining)
}

// Trades what's `ahead` of its owner's first order, and cancels the rest of the order in hand.
fn Engine.trade_and_stop(edit self, id: OrderId, ahead: Quantity) -> Outcome {
  spec order = (old @ledger).account(id).status
  proved require @is_sound(id) and @ledger.has(id) and not @reached_by(id).is_empty()
  proved require @ledger.account(id).prevention is :cancel_incoming
    and ahead
      == @ladder(order.side.opposite()).available_to(order.owner, :cancel_incoming, order.price)
  claim @is_sound(id) and @meets_nothing(id)
  claim has_met(self, old self, id, result.trades, result.cancellations)
  claim identical(@ladder(order.side), (old self).ladder(order.side))

  proof being_stopped(@ladder(order.side.opposite()), order.owner, order.price, order.remaining)
  trades = @trade(id, ahead)
  spec traded = self
  rest = Cancellation { id, quantity: @ledger.account(id).status.remaining }
  @cancel_in_hand(id)
  proof stopping_at_own(self, traded, old self, id, ahead, trades, rest)
  Outcome { trades, cancellations: [rest] }
}

// Cancels its owner's orders that the order in hand would reach, and then trades it.
fn Engine.clear_and_trade(edit self, id: OrderId, take reached: List<Cancellation>) -> Outcome {
  proved require @is_sound(id) and @ledger.has(id) and not reached.is_empty()
  proved require @ledger.account(id).prevention is :cancel_resting and reached == @reached_by(id)
  spec side = (old @ledger).account(id).status.side
  claim @is_sound(id) and @meets_nothing(id)
  claim has_met(self, old self, id, result.trades, result.cancellations)
  claim identical(@ladder(side), (old self).ladder(side))

  proof reaches_own_accounts(self, id)
  @cancel_each(reached, proof_only(id))
  spec emptied = self
  trades = @trade(id, @ledger.account(id).status.remaining)
  proof passing_over_own(self, emptied, old self, id, trades)
  Outcome { trades, cancellations: reached }
}

// Whether an order has nothing left, or nothing rests that it could trade with.
spec fn Engine.meets_nothing(self, id: OrderId) -> Bool {
  order = @ledger.get(id)?.status else return false
  other = order.side.opposite()
  order.remaining == 0 or every price: Price {
    is_better(other, order.price, price) or @ladder(other).queue(price).is_empty()
  }
}

// Whether the order in hand has traded up to `wanted` with whoever was next, whatever their owner.
spec fn has_matched(now: Engine, was: Engine, id: OrderId, wanted: Int, trades: [Trade]) -> Bool {
  before = was.ledger.get(id) else return false
  other = before.status.side.opposite()
  traded = trades.sum(trade => trade.quantity)
  now.ledger.size() == was.ledger.size()
    and now.ledger.get(id) is some(after)
    and is_filled(after, before, traded)
    and traded == min(wanted, was.ladder(other).available(before.status.price))
    and deal_of(trades) == was.ladder(other).best_deal(traded, :with_hidden)
    and has_settled(now, was, id, trades, [])
    and has_agreed_prices(now, id, trades)
    and took_best_prices(now, other, trades)
    and served_each_queue(now, was, other, trades, [])
}

fn Engine.trade(edit self, id: OrderId, wanted: Quantity) -> List<Trade> {
  proved require @is_sound(id)
    and @ledger.has(id)
    and wanted <= @ledger.account(id).status.remaining
  spec was = (old @ledger).account(id).status
  claim @is_sound(id) and (wanted < was.remaining or @meets_nothing(id))
  claim has_matched(self, old self, id, wanted, result)
  claim identical(@ladder(was.side), (old self).ladder(was.side))

  order = @ledger.account(id).status
  other = order.side.opposite()
  spec ledger = @ledger
  trades = @ladder(other).trade(id, order.price, wanted)

  // Each maker was in a queue, so its account has enough left for the trade.
  proof each_trade_is_given(trades)
  prove every trade in trades {
    held((old self).ladder(other).queue(trade.price), trade.maker) >= 1
  }

  prove has_makers_on(other, trades, ledger)
  prove every each: OrderId {
    if ledger.has(each) {
      traded_by(trades, each)
        == if each == id {
          trades.sum(trade => trade.quantity)
        } else if ledger.account(each).status.side == other {
          given(trades, ledger.account(each).status.price, each)
        } else {
          0
        }
    }
  } by {
    share_of(each, trades, id, other, ledger)
  }

  @ledger.settle(trades)
  prove agrees(@ladder(other), @ledger, id)
  prove agrees(@ladder(order.side), @ledger, id)
  trades
}

fn Engine.rest(edit self, id: OrderId) {
  proved require @is_sound(id) and @meets_nothing(id)
  proved require @ledger.get(id)?.status is some(own)
    and @ladder(own.side).total_at(own.price) + own.remaining <= Int.max_value()
  spec was = (old @ledger).account(id)
  spec side = was.status.side
  claim @is_sound(no_order)
    and @ledger.size() == (old @ledger).size()
    and @ledger.differs_only_at(old @ledger, id)
  claim @ledger.get(id) is some(now) and now.status == was.status and has_same_terms(now, was)
  claim keeps_others(self, old self, side, id) and is_at_back(self, id)
  claim identical(@ladder(side.opposite()), (old self).ladder(side.opposite()))

  account = @ledger.account(id)
  order = account.status
  if order.remaining == 0 { return }

  prove every any_side: Side, price: Price {
    every link in @ladder(any_side).queue(price) { link.item.id != id }
  } by {
    each_link_is_held(@ladder(any_side).queue(price))
  }

  slot = @ladder(order.side)
    .add(order.price, Resting.new(id, order.remaining, account.peak, order.owner))
  @ledger.set_slot(id, slot)
}
