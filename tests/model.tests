// A slow, plain book, written from SPEC.md and NOTES.md. It shares only types with the real one,
// and has to stay that way, or one slip would change both.

import ../core/market { Counting, DepthLevel, OrderId, QueuePosition, Quote, Side, Status, Trade }
import ../orderbook { Order, Receipt, Refusal, Terms }

// Of two orders at one price, the one with the lower ticket is ahead.
type Entry { id: OrderId, status: Status, terms: Terms, visible: Int, ticket: Int }

pub type Model { entries: List<Entry> = [], tickets_given: Int = 0 }

pub fn Model.new() -> Model { Model {} }

pub fn Model.order_count(self) -> Int { @entries.size }

pub fn Model.status(self, id: OrderId) -> Status? { @entries.get(id - 1)?.status }

// Returns the orders that rest on one side, in the order that they would trade.
fn Model.resting(self, side: Side) -> List<Entry> {
  @entries
    .filter(entry => entry.status.side == side and entry.status.remaining > 0)
    .sorted_by(entry => (entry.status.price * (if side is :buy { -1 } else { 1 }), entry.ticket))
}

// Returns the resting orders that an order at this price meets.
fn Model.met_by(self, side: Side, price: Int) -> List<Entry> {
  match side {
    :buy => @resting(:sell).filter(offer => offer.status.price <= price)
    :sell => @resting(:buy).filter(bid => bid.status.price >= price)
  }
}

fn Model.send_to_back(edit self, id: OrderId) {
  @tickets_given += 1
  edit entry = @entries[id - 1]
  entry.ticket = @tickets_given
  entry.visible = entry.status.remaining
  if entry.terms is :iceberg(peak) and peak < entry.visible { entry.visible = peak }
}

// Trades an order one unit at a time, and queues what's left.
fn Model.enter(edit self, id: OrderId) -> Receipt {
  var trades = List<Trade>()
  loop {
    status = @entries[id - 1].status
    if status.remaining == 0 { break }
    maker = @met_by(status.side, status.price).first() else break

    for each_id in [id, maker.id] {
      @entries[each_id - 1].status.remaining -= 1
      @entries[each_id - 1].status.filled += 1
    }

    @entries[maker.id - 1].visible -= 1
    if @entries[maker.id - 1].visible == 0 { @send_to_back(maker.id) }

    if edit trades.first_where(trade => trade.maker == maker.id) is some(trade) {
      trade.quantity += 1
    } else {
      trades.push(Trade { maker: maker.id, taker: id, price: maker.status.price, quantity: 1 })
    }
  }

  @send_to_back(id)
  Receipt { id, status: @entries[id - 1].status, trades }
}

pub fn Model.submit(edit self, order: Order) -> Receipt {
  if order.quantity <= 0 { fail Refusal.quantity_not_positive }
  if order.terms is :iceberg(peak) and peak <= 0 { fail Refusal.peak_not_positive }

  id = @entries.size + 1
  status = Status {
    side: order.side,
    price: order.price,
    quantity: order.quantity,
    filled: 0,
    canceled: 0,
    remaining: order.quantity,
  }

  @entries.push(Entry { id, status, terms: order.terms, visible: 0, ticket: 0 })
  if order.terms is not :fill_or_kill { return @enter(id) }

  // Try it, and go back if it doesn't fill.
  var trial = copy self
  if trial.enter(id).status.remaining == 0 { return @enter(id) }
  _ = @cancel(id)
  Receipt { id, status: @entries[id - 1].status, trades: [] }
}

pub fn Model.amend(edit self, id: OrderId, price: Int, remaining: Int) -> Receipt {
  was = @status(id) else fail Refusal.unknown_order
  if was.remaining == 0 { fail Refusal.order_finished }
  if remaining <= 0 { fail Refusal.quantity_not_positive }

  status = Status {
    ..was,
    price,
    remaining,
    quantity: was.quantity + max(remaining - was.remaining, 0),
    canceled: was.canceled + max(was.remaining - remaining, 0),
  }

  @entries[id - 1].status = status
  if price != was.price or remaining > was.remaining { return @enter(id) }
  @entries[id - 1].visible = min(@entries[id - 1].visible, remaining)
  Receipt { id, status, trades: [] }
}

pub fn Model.cancel(edit self, id: OrderId) -> Int {
  edit entry = @entries.get(id - 1) else fail Refusal.unknown_order
  canceled = replace(edit entry.status.remaining, 0)
  entry.status.canceled += canceled
  canceled
}

pub fn Model.depth(self, side: Side) -> List<DepthLevel> {
  var depth = List<DepthLevel>()
  for entry in @resting(side) {
    price = entry.status.price
    if depth.last()?.price != price { depth.push(DepthLevel { price, visible: 0, orders: 0 }) }
    depth[depth.size - 1].visible += entry.visible
    depth[depth.size - 1].orders += 1
  }

  depth
}

pub fn Model.quote(self, side: Side, quantity: Int, counting: Counting) -> Quote {
  var unit_prices = List<Int>()
  for entry in @resting(if side is :buy { :sell } else { :buy }) {
    units = if counting is :visible_only { entry.visible } else { entry.status.remaining }
    unit_prices.grow_by(units, entry.status.price)
  }

  best = unit_prices.first_items(quantity)
  Quote { quantity: best.size, cost: best.sum(), worst_price: best.last() }
}

pub fn Model.queue_position(self, id: OrderId) -> QueuePosition? {
  own = try @entries.get(id - 1)
  if own.status.remaining == 0 { return none }

  ahead = @entries.filter(
    other => other.status.remaining > 0
      and other.status.side == own.status.side
      and other.status.price == own.status.price
      and other.ticket < own.ticket
  )
  visible_ahead = ahead.sum(other => other.visible)
  QueuePosition { orders_ahead: ahead.size, visible_ahead, visible: own.visible }
}
