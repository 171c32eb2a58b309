// A limit order book, for a trading simulator in C++.

// A panic would end the simulator that called. This isn't `must not panic` only because a SortedMap
// panics at 2^48 entries.
must only panic explicitly

import ./core/engine { Engine, Outcome, no_order, slot_leads_to_order }
import ./core/market {
  Cancellation, Counting, DepthLevel, OrderId, Owner, Prevention, Price, Quantity, QueuePosition,
  Quote, Side, Status, Trade, plain_peak,
}
import ./core/promises {
  canceled_only, cleared, followed_its_choice, has_traded_fairly, is_at_back, keeps_others, stopped,
}
import ./core/rules { Queued, deal_of, has_canceled_the_rest, has_entered, is_reinstated }

pub type Terms =
  // It shows all that remains of it.
  | plain
  // It shows at most this much (its peak) at a time. When that has traded, it shows the next slice
  // from the back of the queue.
  | iceberg(Int)
  // It fills completely as it arrives, or else it's canceled with no trade. It never rests.
  | fill_or_kill

// An offer to buy or sell `quantity` at `price` or better.
pub data Order {
  side: Side,
  price: Price,
  quantity: Int,
  terms: Terms = :plain,
  // An order with no owner trades with anybody, and its `prevention` doesn't matter.
  owner: Owner? = none,
  prevention: Prevention = :cancel_incoming,
}

// What became of an order, with the trades that it has just made. There's one for each order that
// it met, in the order that it met them. `cancellations` has each order that was canceled so
// that an owner wouldn't trade with itself, in the order that it happened.
pub data Receipt {
  id: OrderId,
  status: Status,
  trades: List<Trade>,
  cancellations: List<Cancellation>,
}

// Why a request was refused. A request that's refused changes nothing.
pub type Refusal =
  | quantity_not_positive
  | peak_not_positive
  | too_large
  | unknown_order
  | order_finished
  | order_resting
  | more_than_canceled
  | less_than_whole

// The orders for one thing that's traded.
pub type Book { engine: Engine }
  // The queues hold exactly what the accounts say remains, and every bid is below every offer.
  claim @engine.is_sound(no_order)
  claim every method { @keeps_terms_of(old self) }

// Whether each order of an earlier book, even a finished one, still has its side, terms, owner and
// choice.
spec fn Book.keeps_terms_of(self, earlier: Book) -> Bool {
  every id: OrderId {
    if earlier.status(id) is some(was) {
      @status(id) is some(now)
        and now.side == was.side
        and now.owner == was.owner
        and @peak(id) == earlier.peak(id)
        and @is_fill_or_kill(id) == earlier.is_fill_or_kill(id)
        and @prevention(id) == earlier.prevention(id)
    }
  }
}

// The orders at one price, from front to back.
spec fn Book.queue(self, side: Side, price: Price) -> [Queued] { @engine.ladder(side).queue(price) }

spec fn Book.total_at(self, side: Side, price: Price) -> Int {
  @queue(side, price).sum(link => link.item.remaining)
}

// The most that an order may show, which is set when it's submitted.
spec fn Book.peak(self, id: OrderId) -> Int { @engine.ledger.get(id)?.peak else 0 }

spec fn Book.is_fill_or_kill(self, id: OrderId) -> Bool {
  @engine.ledger.get(id) is some(account) and account.is_fill_or_kill
}

spec fn Book.prevention(self, id: OrderId) -> Prevention? { @engine.ledger.get(id)?.prevention }

export fn Book.new() -> Book {
  claim terminates
  claim every id: OrderId { result.status(id) is none }

  Book { engine: Engine.new() }
}

// Trades a new order with those that it meets, and queues what's left of it.
export fn Book.submit(edit self, order: Order) -> Receipt fails Refusal {
  claim terminates
  spec available = (old @engine).ladder(order.side.opposite())
    .available_to(order.owner, order.prevention, order.price)
  spec has_bad_peak = order.terms is :iceberg(shown) and shown < 1
  spec would_overflow = order.terms is not :fill_or_kill
    and (old self).total_at(order.side, order.price) + order.quantity > Int.max_value()
  claim fails == (order.quantity < 1 or has_bad_peak or would_overflow)
  claim if order.quantity < 1 {
    fails :quantity_not_positive
  } else if has_bad_peak {
    fails :peak_not_positive
  } else {
    succeeds or fails :too_large
  }

  claim if fails { identical(self, old self) }
  claim if succeeds {
    (old self).status(result.id) is none and @status(result.id) == result.status
  }

  // Orders are numbered from 1, with no gaps.
  claim if succeeds {
    result.id == 1 or (old self).status(result.id - 1) is not none
  }

  claim if succeeds {
    result.status.side == order.side
      and result.status.owner == order.owner
      and @prevention(result.id) == order.prevention
      and @is_fill_or_kill(result.id) == (order.terms is :fill_or_kill)
      and result.status.price == order.price
      and result.status.quantity == order.quantity
      and result.status.filled == result.trades.sum(trade => trade.quantity)
  }

  claim if succeeds and order.terms is :plain { @peak(result.id) == plain_peak }
  claim if succeeds and order.terms is :iceberg(shown) { @peak(result.id) == shown }

  // It fills as far as it can, unless it demands a complete fill and can't have one.
  claim if succeeds {
    if order.terms is :fill_or_kill and available < order.quantity {
      result.trades.is_empty()
        and result.cancellations.is_empty()
        and result.status.canceled == order.quantity
    } else {
      result.status.filled == min(order.quantity, available)
        and result.status.canceled == stopped(result.id, result.cancellations)
        and followed_its_choice(
          @engine,
          old @engine,
          result.id,
          order.quantity,
          result.trades,
          result.cancellations,
        )
    }
  }

  claim if succeeds {
    has_traded_fairly(
      @engine,
      old @engine,
      result.id,
      result.trades,
      cleared(result.id, result.cancellations),
    )
  }

  // Nobody pays or receives anything but what they were just quoted.
  claim if succeeds
      and order.owner is none
      and (old self).quote(order.side, result.status.filled, :with_hidden) returns quote {
    deal_of(result.trades).is_quoted_by(quote)
  }

  claim if succeeds
      and order.owner is some(owner)
      and (old self).quote_for(
        order.side, result.status.filled, :with_hidden, owner, order.prevention,
      ) returns quote {
    deal_of(result.trades).is_quoted_by(quote)
  }

  // An order for what was just quoted, at the quote's worst price, always fills completely.
  claim every asked: Int, counting: Counting {
    if not has_bad_peak
        and order.owner is none
        and (old self).quote(order.side, asked, counting) returns quote
        and quote.quantity == order.quantity
        and quote.worst_price == order.price {
      succeeds and result.status.filled == order.quantity
    }
  }

  claim every asked: Int, counting: Counting {
    if not has_bad_peak
        and order.owner is some(owner)
        and (old self).quote_for(order.side, asked, counting, owner, order.prevention) returns quote
        and quote.quantity == order.quantity
        and quote.worst_price == order.price {
      succeeds and result.status.filled == order.quantity
    }
  }

  claim if succeeds {
    keeps_others(@engine, old @engine, order.side, result.id) and is_at_back(@engine, result.id)
  }

  if order.quantity < 1 { fail :quantity_not_positive }
  peak = if order.terms is :iceberg(most) { most } else { plain_peak }
  if peak < 1 { fail :peak_not_positive }
  is_fill_or_kill = order.terms is :fill_or_kill
  if not @can_admit(order.side, order.price, order.quantity, is_fill_or_kill) { fail :too_large }

  id = @engine.open(
    order.side, order.price, order.quantity, peak, is_fill_or_kill, order.owner, order.prevention,
  )
  outcome = @engine.enter_or_kill(id, is_fill_or_kill)
  @receipt(id, outcome)
}

// Changes a resting order's price, or how much of it remains. It keeps its place only if its price
// stays and its size doesn't grow. Otherwise it trades and queues as a new order would.
export fn Book.amend(edit self, id: OrderId, price: Price, remaining: Int) -> Receipt
    fails Refusal {
  claim terminates
  claim succeeds
    == ((old self).status(id) is some(was)
      and was.remaining > 0
      and remaining > 0
      and was.quantity + remaining - was.remaining <= Int.max_value()
      and (old self).total_at(was.side, price)
          + remaining
          - (if price == was.price { Int(was.remaining) } else { 0 })
        <= Int.max_value())
  claim succeeds or match (old self).status(id)?.remaining {
    none => fails :unknown_order
    some(0) => fails :order_finished
    some(_) => if remaining < 1 { fails :quantity_not_positive } else { fails :too_large }
  }

  claim if fails { identical(self, old self) }
  claim if succeeds { result.id == id and @status(id) == result.status }
  claim if succeeds and (old self).status(id) is some(was) {
    has_entered(
      result.status,
      was,
      price,
      remaining,
      result.trades.sum(trade => trade.quantity),
      stopped(id, result.cancellations),
    ) and keeps_others(@engine, old @engine, was.side, id)
  }

  claim if succeeds {
    has_traded_fairly(@engine, old @engine, id, result.trades, cleared(id, result.cancellations))
  }

  // An order that grows or moves goes to the back. Any other keeps its place, and gives up what it
  // hides before what it shows.
  claim if succeeds and (old self).status(id) is some(was) {
    if remaining > was.remaining or price != was.price {
      is_at_back(@engine, id)
        and followed_its_choice(
          @engine,
          old @engine,
          id,
          remaining,
          result.trades,
          result.cancellations,
        )
    } else {
      result.trades.is_empty()
        and result.cancellations.is_empty()
        and @queue_position(id) is some(now)
        and (old self).queue_position(id) is some(before)
        and now.orders_ahead == before.orders_ahead
        and now.visible == min(before.visible, remaining)
    }
  }

  order = @status(id) else fail :unknown_order
  if order.remaining == 0 { fail :order_finished }
  if remaining < 1 { fail :quantity_not_positive }

  growth = max(remaining - order.remaining, 0)
  joining = if price == order.price { growth } else { remaining }
  if growth > Int.max_value() - order.quantity { fail :too_large }
  if not @has_room(order.side, price, joining) { fail :too_large }

  var outcome = Outcome {}
  if price == order.price and growth == 0 {
    @engine.shrink(id, remaining)
  } else {
    @engine.lift(id)
    @engine.restate(id, price, remaining)
    outcome = @engine.enter(id)
  }

  @receipt(id, outcome)
}

// Cancels all that remains of an order, and returns how much that was. A trader can't know that an
// order has just filled, so canceling a finished one isn't refused, and returns 0.
export fn Book.cancel(edit self, id: OrderId) -> Quantity fails Refusal {
  claim terminates
  claim if (old self).status(id) is some(was) {
    succeeds
      and result == was.remaining
      and @status(id) is some(now)
      and has_canceled_the_rest(now, was)
  } else {
    fails :unknown_order and identical(self, old self)
  }

  claim @engine.ledger.differs_only_at(old @engine.ledger, id)
  claim every side: Side { keeps_others(@engine, old @engine, side, id) }

  order = @status(id) else fail :unknown_order
  @engine.cancel(id, proof_only(no_order))
  order.remaining
}

// Cancels all of an owner's resting orders, and returns them, lowest id first.
export fn Book.cancel_all(edit self, owner: Owner) -> List<Cancellation> {
  claim terminates
  claim result.map(order => order.id) == (old self).orders_of(owner)
  claim every order in result { (old self).status(order.id)?.remaining == order.quantity }
  claim canceled_only(@engine, old @engine, result)

  cancellations = @orders_of(owner)
    .map(id => Cancellation { id, quantity: @engine.ledger.account(id).status.remaining })
  @engine.cancel_each(cancellations, proof_only(no_order))
  cancellations
}

// Brings back some or all of what a finished order has canceled. It's the same order, at its latest
// price, but it trades and queues as a new one would. One that demands a complete fill has to be
// brought back whole, and is killed again unless it can fill.
export fn Book.reinstate(edit self, id: OrderId, quantity: Int) -> Receipt fails Refusal {
  claim terminates
  spec is_fill_or_kill = (old self).is_fill_or_kill(id)
  spec available = (old @engine).available_to(id)
  claim match (old self).status(id) {
    none => fails :unknown_order
    some(was) => if was.remaining > 0 {
      fails :order_resting
    } else if quantity < 1 {
      fails :quantity_not_positive
    } else if quantity > was.canceled {
      fails :more_than_canceled
    } else if is_fill_or_kill and quantity < was.quantity {
      fails :less_than_whole
    } else if not is_fill_or_kill
        and (old self).total_at(was.side, was.price) + quantity > Int.max_value() {
      fails :too_large
    } else {
      succeeds
    }
  }

  claim if fails { identical(self, old self) }
  claim if succeeds { result.id == id and @status(id) == result.status }

  // It fills as far as it can, unless it demands a complete fill and wouldn't have one.
  claim if succeeds and (old self).status(id) is some(was) {
    traded = result.trades.sum(trade => trade.quantity)
    if is_fill_or_kill and available < quantity {
      result.status == was and result.trades.is_empty() and result.cancellations.is_empty()
    } else {
      is_reinstated(result.status, was, quantity, traded, stopped(id, result.cancellations))
        and followed_its_choice(
          @engine,
          old @engine,
          id,
          quantity,
          result.trades,
          result.cancellations,
        )
    }
  }

  claim if succeeds {
    has_traded_fairly(@engine, old @engine, id, result.trades, cleared(id, result.cancellations))
  }

  claim if succeeds {
    keeps_others(@engine, old @engine, result.status.side, id) and is_at_back(@engine, id)
  }

  // A reinstatement that's accepted is never in vain: if enough is on offer, all of it fills.
  claim if succeeds and (old self).status(id) is some(was) {
    available < quantity or result.status.filled == was.filled + quantity
  }

  // No id is used up, no order's total changes, and no trade is undone.
  claim every any_id: OrderId {
    match (old self).status(any_id) {
      some(was) =>
        @status(any_id) is some(now) and now.quantity == was.quantity and now.filled >= was.filled
      none => @status(any_id) is none
    }
  }

  // An order that demands a complete fill is never left waiting, or with only a part.
  claim if succeeds and is_fill_or_kill {
    result.status.remaining == 0
      and (result.trades.is_empty() or result.status.filled == result.status.quantity)
  }

  account = @engine.ledger.get(id) else fail :unknown_order
  order = account.status
  if order.remaining > 0 { fail :order_resting }
  if quantity < 1 { fail :quantity_not_positive }
  if quantity > order.canceled { fail :more_than_canceled }
  if account.is_fill_or_kill and quantity < order.quantity { fail :less_than_whole }
  if not @can_admit(order.side, order.price, quantity, account.is_fill_or_kill) { fail :too_large }

  @engine.reopen(id, quantity)
  outcome = @engine.enter_or_kill(id, account.is_fill_or_kill)
  @receipt(id, outcome)
}

// Returns the ids of an owner's resting orders, on both sides, lowest first.
export fn Book.orders_of(self, owner: Owner) -> List<OrderId> {
  claim terminates
  claim every id: OrderId {
    result.has(id) == (@status(id) is some(order) and order.owner == owner and order.remaining > 0)
  }

  claim every j in 0..result.size {
    every i in 0..j { result[i] < result[j] }
  }

  @engine.ledger.orders_of(owner)
}

// Returns where an order stands, even a finished one, or none if there has been no such order.
export fn Book.status(self, id: OrderId) -> Status? {
  claim terminates
  claim if result is some(order) {
    order.quantity == order.filled + order.canceled + order.remaining
  }

  @engine.ledger.get(id)?.status
}

// Returns where an order is in the queue at its price, or none if it isn't resting.
export fn Book.queue_position(self, id: OrderId) -> QueuePosition? {
  claim terminates
  claim (result is not none) == (@status(id) is some(status) and status.remaining > 0)
  claim if result is some(position) and @status(id) is some(status) {
    queue = @queue(status.side, status.price)
    queue.get(position.orders_ahead)?.item is some(own)
      and own.id == id
      and own.visible == position.visible
      and position.visible_ahead == queue[..position.orders_ahead].sum(link => link.item.visible)
  }

  // An order always shows something, and never more than its peak.
  claim if result is some(position) { 1 <= position.visible <= @peak(id) }

  // A plain order shows all that remains of it.
  claim if result is some(position) and @peak(id) == plain_peak {
    position.visible == @status(id)?.remaining
  }

  order = try @status(id)
  if order.remaining == 0 { return none }
  proof slot_leads_to_order(@engine.ladder(order.side), @engine.ledger, no_order, id)
  @engine.ladder(order.side).position(order.price, @engine.ledger.account(id).slot)
}

// Returns the best `count` prices on one side, best first, or all of them if there are fewer.
export fn Book.depth(self, side: Side, count: Int) -> List<DepthLevel> {
  claim terminates
  claim @engine.ladder(side).has_depth(result, count)

  @engine.ladder(side).depth(count)
}

// Returns what it would cost to buy `quantity` now, or what selling it would bring.
export fn Book.quote(self, side: Side, quantity: Int, counting: Counting) -> Quote fails Refusal {
  claim terminates
  spec deal = @engine.ladder(side.opposite()).best_deal(quantity, counting)
  claim succeeds == (quantity >= 1 and deal.is_quotable())
  claim if succeeds { deal.is_quoted_by(result) }
  claim succeeds or if quantity < 1 { fails :quantity_not_positive } else { fails :too_large }

  if quantity < 1 { fail :quantity_not_positive }
  @engine.ladder(side.opposite()).quote(quantity, counting) else fail :too_large
}

// Returns the quote for an order that has this owner and choice. It stops at the owner's first
// order under `:cancel_incoming`, and passes over the owner's orders under `:cancel_resting`.
export fn Book.quote_for(
  self,
  side: Side,
  quantity: Int,
  counting: Counting,
  owner: Owner,
  prevention: Prevention = :cancel_incoming,
) -> Quote fails Refusal {
  claim terminates
  spec ladder = @engine.ladder(side.opposite())
  spec deal = ladder.deal_for(owner, prevention, quantity, counting)
  claim succeeds == (quantity >= 1 and deal.is_quotable())
  claim if succeeds { deal.is_quoted_by(result) }
  claim succeeds or if quantity < 1 { fails :quantity_not_positive } else { fails :too_large }
  claim if succeeds and result.worst_price is some(limit) {
    1 <= result.quantity <= ladder.available_to(owner, prevention, limit)
      and not ladder.queue(limit).is_empty()
  }

  if quantity < 1 { fail :quantity_not_positive }
  @engine.ladder(side.opposite()).quote_for(owner, prevention, quantity, counting)
    else fail :too_large
}

// Whether there's room for a new or reinstated order. A fill-or-kill one never rests, so it needs
// none.
fn Book.can_admit(
  self,
  side: Side,
  price: Price,
  quantity: Quantity,
  is_fill_or_kill: Bool,
) -> Bool {
  is_fill_or_kill or @has_room(side, price, quantity)
}

// Whether the total at a price would still fit in 64 bits with this much more.
fn Book.has_room(self, side: Side, price: Price, more: Quantity) -> Bool {
  more <= Int.max_value() - @engine.ladder(side).total_at(price)
}

fn Book.receipt(self, id: OrderId, take outcome: Outcome) -> Receipt {
  proved require @engine.ledger.has(id)

  Outcome { trades, cancellations } = take outcome
  Receipt { id, status: @engine.ledger.account(id).status, trades, cancellations }
}
