// A slow, plain book, written from SPEC.md and NOTES.md. It shares only types with the real one,
// and has to stay that way, or one slip would change both.

import ../core/market {
  Cancellation, Counting, DepthLevel, OrderId, Owner, Prevention, QueuePosition, Quote, Side,
  Status, Trade,
}
import ../orderbook { Order, Receipt, Refusal, Terms }

// Of two orders at one price, the one with the lower ticket is ahead.
type Entry {
  id: OrderId,
  status: Status,
  terms: Terms,
  prevention: Prevention,
  visible: Int,
  ticket: Int,
}

pub type Model { entries: List<Entry> = [], tickets_given: Int = 0 }

pub fn Model.new() -> Model { Model {} }

pub fn Model.order_count(self) -> Int { @entries.size }

pub fn Model.status(self, id: OrderId) -> Status? {
  if id < 1 { none } else { @entries.get(id - 1)?.status }
}

// Returns the orders that rest on one side, in the order that they would trade.
fn Model.resting(self, side: Side) -> List<Entry> {
  sign = if side is :buy { i128(-1) } else { i128(1) }
  @entries
    .filter(entry => entry.status.side == side and entry.status.remaining > 0)
    .sorted_by(entry => (i128(entry.status.price) * sign, entry.ticket))
}

// Whether the orders at a price, with this much more, would total more than 64 bits can hold.
fn Model.would_overflow(self, side: Side, price: Int, more: Int) -> Bool {
  var total = i128(more)
  for entry in @entries {
    if entry.status.side == side and entry.status.price == price { total += entry.status.remaining }
  }

  total > Int.max_value()
}

// Returns the resting orders that an order at this price meets.
fn Model.met_by(self, side: Side, price: Int) -> List<Entry> {
  match side {
    :buy => @resting(:sell).filter(offer => offer.status.price <= price)
    :sell => @resting(:buy).filter(bid => bid.status.price >= price)
  }
}

fn Model.send_to_back(edit self, id: OrderId) {
  @tickets_given += 1
  edit entry = @entries[id - 1]
  entry.ticket = @tickets_given
  entry.visible = entry.status.remaining
  if entry.terms is :iceberg(peak) and peak < entry.visible { entry.visible = peak }
}

// Fills both orders of a trade, and adds it to any that they have already made.
fn Model.fill(edit self, taker: OrderId, maker: Entry, quantity: Int, edit trades: List<Trade>) {
  for id in [taker, maker.id] {
    @entries[id - 1].status.remaining -= quantity
    @entries[id - 1].status.filled += quantity
  }

  if edit trades.first_where(trade => trade.maker == maker.id) is some(trade) {
    trade.quantity += quantity
  } else {
    trades.push(Trade { maker: maker.id, taker, price: maker.status.price, quantity })
  }
}

// Returns how many times a taker could go round a queue and leave it looking just the same.
fn idle_rounds(queue: [Entry], wanted: Int) -> Int {
  var rounds = wanted / queue.sum(entry => entry.visible)
  for entry in queue {
    if entry.terms != :iceberg(entry.visible) { return 0 }
    rounds = min(rounds, entry.status.remaining / entry.visible - 1)
  }

  rounds
}

fn has_same_owner(a: Status, b: Status) -> Bool { a.owner is not none and a.owner == b.owner }

// Trades an order one slice at a time, and queues what's left.
fn Model.enter(edit self, id: OrderId) -> Receipt {
  var trades = List<Trade>(), cancellations = List<Cancellation>()
  loop {
    status = @entries[id - 1].status
    met = @met_by(status.side, status.price)
    if status.remaining == 0 or met.is_empty() { break }

    // This shortcut is only for icebergs with more slices than a test has time for.
    queue = met.filter(entry => entry.status.price == met[0].status.price)
    rounds = idle_rounds(queue, status.remaining)
    if rounds > 30 and not queue.any(entry => has_same_owner(entry.status, status)) {
      for maker in queue { @fill(id, maker, rounds * maker.visible, edit trades) }
      continue
    }

    maker = met[0]
    if has_same_owner(maker.status, status) {
      named = if @entries[id - 1].prevention is :cancel_incoming { id } else { maker.id }
      cancellations.push(Cancellation { id: named, quantity: @cancel(named) })
      continue
    }

    quantity = min(status.remaining, maker.visible)
    @fill(id, maker, quantity, edit trades)
    @entries[maker.id - 1].visible -= quantity
    if quantity == maker.visible { @send_to_back(maker.id) }
  }

  @send_to_back(id)
  Receipt { id, status: @entries[id - 1].status, trades, cancellations }
}

fn Model.open(edit self, order: Order) -> OrderId {
  id = @entries.size + 1
  status = Status {
    side: order.side,
    price: order.price,
    quantity: order.quantity,
    filled: 0,
    canceled: 0,
    remaining: order.quantity,
    owner: order.owner,
  }

  @entries.push(Entry {
    id,
    status,
    terms: order.terms,
    prevention: order.prevention,
    visible: 0,
    ticket: 0,
  })

  id
}

pub fn Model.submit(edit self, order: Order) -> Receipt {
  if order.quantity <= 0 { fail Refusal.quantity_not_positive }
  if order.terms is :iceberg(peak) and peak <= 0 { fail Refusal.peak_not_positive }
  if order.terms is not :fill_or_kill and @would_overflow(order.side, order.price, order.quantity) {
    fail Refusal.too_large
  }

  @arrive(@open(order))
}

fn Model.arrive(edit self, id: OrderId) -> Receipt {
  if @entries[id - 1].terms is not :fill_or_kill { return @enter(id) }

  // Try it, and go back unless the whole order fills.
  var trial = copy self
  tried = trial.enter(id).status
  if tried.filled == tried.quantity { return @enter(id) }
  _ = @cancel(id)
  Receipt { id, status: @entries[id - 1].status, trades: [], cancellations: [] }
}

pub fn Model.reinstate(edit self, id: OrderId, quantity: Int) -> Receipt {
  was = @status(id) else fail Refusal.unknown_order
  if was.remaining != 0 { fail Refusal.order_resting }
  if quantity <= 0 { fail Refusal.quantity_not_positive }
  if was.canceled < quantity { fail Refusal.more_than_canceled }
  if @entries[id - 1].terms is :fill_or_kill and quantity != was.quantity {
    fail Refusal.less_than_whole
  }

  if @entries[id - 1].terms is not :fill_or_kill
      and @would_overflow(was.side, was.price, quantity) {
    fail Refusal.too_large
  }

  @entries[id - 1].status = Status { ..was, canceled: was.canceled - quantity, remaining: quantity }
  @arrive(id)
}

pub fn Model.amend(edit self, id: OrderId, price: Int, remaining: Int) -> Receipt {
  was = @status(id) else fail Refusal.unknown_order
  if was.remaining == 0 { fail Refusal.order_finished }
  if remaining <= 0 { fail Refusal.quantity_not_positive }
  if i128(was.filled) + was.canceled + remaining > Int.max_value() { fail Refusal.too_large }
  joining = if price == was.price { remaining - was.remaining } else { remaining }
  if @would_overflow(was.side, price, joining) { fail Refusal.too_large }

  status = Status {
    ..was,
    price,
    remaining,
    quantity: was.quantity + max(remaining - was.remaining, 0),
    canceled: was.canceled + max(was.remaining - remaining, 0),
  }

  @entries[id - 1].status = status
  if price != was.price or remaining > was.remaining { return @enter(id) }
  @entries[id - 1].visible = min(@entries[id - 1].visible, remaining)
  Receipt { id, status, trades: [], cancellations: [] }
}

pub fn Model.cancel(edit self, id: OrderId) -> Int {
  if @status(id) is none { fail Refusal.unknown_order }
  edit entry = @entries[id - 1]
  canceled = replace(edit entry.status.remaining, 0)
  entry.status.canceled += canceled
  canceled
}

pub fn Model.orders_of(self, owner: Owner) -> List<OrderId> {
  @entries
    .filter(entry => entry.status.owner == owner and entry.status.remaining > 0)
    .map(entry => entry.id)
}

pub fn Model.cancel_all(edit self, owner: Owner) -> List<Cancellation> {
  @orders_of(owner).map(id => Cancellation { id, quantity: @cancel(id) })
}

pub fn Model.depth(self, side: Side) -> List<DepthLevel> {
  var depth = List<DepthLevel>()
  for entry in @resting(side) {
    price = entry.status.price
    if depth.last()?.price != price { depth.push(DepthLevel { price, visible: 0, orders: 0 }) }
    depth[depth.size - 1].visible += entry.visible
    depth[depth.size - 1].orders += 1
  }

  depth
}

pub fn Model.quote(self, side: Side, quantity: Int, counting: Counting) -> Quote {
  if quantity <= 0 { fail Refusal.quantity_not_positive }

  var found = 0, cost = i128(0), worst_price: Int? = none
  for entry in @resting(if side is :buy { :sell } else { :buy }) {
    if found == quantity { break }
    counted = if counting is :visible_only { entry.visible } else { entry.status.remaining }
    units = min(counted, quantity - found)
    found += units
    cost += i128(units) * i128(entry.status.price)
    worst_price = entry.status.price
  }

  Quote { quantity: found, cost: Int.of(cost) else fail Refusal.too_large, worst_price }
}

// Sends such an order to a copy of the model, and adds up its trades.
pub fn Model.quote_for(
  self,
  side: Side,
  quantity: Int,
  counting: Counting,
  owner: Owner,
  prevention: Prevention,
) -> Quote {
  if quantity <= 0 { fail Refusal.quantity_not_positive }

  var trial = copy self
  if counting is :visible_only {
    for edit entry in trial.entries {
      entry.status.remaining = min(entry.status.remaining, entry.visible)
    }
  }

  price = if side is :buy { Int.max_value() } else { Int.min_value() }
  id = trial.open(Order { side, price, quantity, owner, prevention })
  receipt = trial.enter(id)
  var cost = i128(0)
  for trade in receipt.trades { cost += i128(trade.quantity) * i128(trade.price) }
  Quote {
    quantity: receipt.status.filled,
    cost: Int.of(cost) else fail Refusal.too_large,
    worst_price: receipt.trades.last()?.price,
  }
}

pub fn Model.queue_position(self, id: OrderId) -> QueuePosition? {
  if (try @status(id)).remaining == 0 { return none }

  own = @entries[id - 1]
  ahead = @entries.filter(
    other => other.status.remaining > 0
      and other.status.side == own.status.side
      and other.status.price == own.status.price
      and other.ticket < own.ticket
  )
  visible_ahead = ahead.sum(other => other.visible)
  QueuePosition { orders_ahead: ahead.size, visible_ahead, visible: own.visible }
}
