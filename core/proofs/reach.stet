part of reach

// An order reaches its owner's first just if it wants more than what's shown ahead of that.
pub proof fn reaching_first(queue: [Queued], owner: Owner, wanted: Int) {
  decreases queue.size
  claim match shown_before(queue, owner) {
    some(shown) => reached_in(queue, owner, wanted).is_empty() == (wanted <= shown)
      and shown <= foreign(queue, owner, :visible_only)
    none => reached_in(queue, owner, wanted).is_empty()
      and foreign(queue, owner, :with_hidden) == counted(queue, :with_hidden)
  }

  claim foreign(queue, owner, :visible_only)
    <= foreign(queue, owner, :with_hidden)
    <= counted(queue, :with_hidden)

  if queue.first() is some(front) {
    reaching_first(queue[1..], owner, wanted - front.item.visible)
  }
}

// Whether a queue has an order with this id and this owner.
pub spec fn has_own(queue: [Queued], owner: Owner, id: Int) -> Bool {
  any link in queue { link.item.id == id and link.item.owner == owner }
}

// Each order that's reached is the owner's, and is in the queue.
pub proof fn reaches_only_own(queue: [Queued], owner: Owner, wanted: Int, id: Int) {
  require is_listed(reached_in(queue, owner, wanted), id)
  decreases queue.size
  claim has_own(queue, owner, id)

  if queue.first()?.item is some(front) {
    if front.owner != owner {
      reaches_only_own(queue[1..], owner, wanted - front.visible, id)
    } else if front.id != id {
      reaches_only_own(queue[1..], owner, wanted, id)
    }
  }
}

pub spec fn lists_all(canceled: [Cancellation], reached: [Cancellation]) -> Bool {
  every cancellation in reached { is_listed(canceled, cancellation.id) }
}

pub spec fn lists_only_own(canceled: [Cancellation], queue: [Queued], owner: Owner) -> Bool {
  every link in queue {
    if is_listed(canceled, link.item.id) { link.item.owner == owner }
  }
}

// Once the orders that it reaches are canceled, an order reaches no more, and has as much to trade
// with.
pub proof fn clearing_queue(queue: [Queued], owner: Owner, wanted: Int, canceled: [Cancellation]) {
  require lists_all(canceled, reached_in(queue, owner, wanted))
    and lists_only_own(canceled, queue, owner)
  decreases queue.size
  claim reached_in(apart_from(queue, canceled), owner, wanted).is_empty()
  claim foreign(apart_from(queue, canceled), owner, :with_hidden)
    == foreign(queue, owner, :with_hidden)

  if queue.first()?.item is some(front) {
    if front.owner != owner {
      clearing_queue(queue[1..], owner, wanted - front.visible, canceled)
    } else {
      clearing_queue(queue[1..], owner, wanted, canceled)
    }
  }
}

// Taking a list of orders out of a queue is the same as taking them out one at a time.
pub proof fn one_more_canceled(queue: [Queued], canceled: [Cancellation], at: Int) {
  require 0 <= at < canceled.size
  decreases queue.size
  claim apart_from(queue, canceled[..at + 1])
    == others(apart_from(queue, canceled[..at]), canceled[at].id)

  if queue.first() is some(front) { one_more_canceled(queue[1..], canceled, at) }
}

// It takes all that a queue holds to empty it.
pub proof fn emptying(queue: [Queued], quantity: Int) {
  require quantity >= 0 and after_serving(queue, quantity).is_empty()
  decreases quantity
  claim quantity >= counted(queue, :with_hidden)

  if queue.first() is some(front) and quantity >= front.item.visible {
    emptying(
      queue[1..] + in_slot(front.slot, front.item.next_slice()),
      quantity - front.item.visible,
    )
  }
}

// Trades in queue order that come to an owner's order total more than is shown before its first.
pub proof fn stopping_short(queue: [Queued], owner: Owner, trades: [Trade], at: Int) {
  require 0 <= at < trades.size <= queue.size and queue[at].item.owner == owner
  require trades[at].quantity >= 1
    and every k in 0..at { trades[k].quantity >= queue[k].item.visible }
  decreases at
  claim shown_before(queue, owner) is some(shown) and shown < trades.sum(trade => trade.quantity)

  if at > 0 { stopping_short(queue[1..], owner, trades[1..], at - 1) }
}

pub spec fn has_foreign(queue: [Queued], owner: Owner, id: Int) -> Bool {
  any link in queue { link.item.id == id and link.item.owner != owner }
}

// Trades in queue order that reach none of the owner's orders are all with others.
pub proof fn serving_others(queue: [Queued], owner: Owner, trades: [Trade]) {
  require is_in_queue_order(trades, queue) and every trade in trades { trade.quantity >= 1 }
  require reached_in(queue, owner, trades.sum(trade => trade.quantity)).is_empty()
  claim every trade in trades { has_foreign(queue, owner, trade.maker) }

  reaching_first(queue, owner, trades.sum(trade => trade.quantity))
  prove every at in 0..trades.size { queue[at].item.owner != owner } by {
    if queue[at].item.owner == owner { stopping_short(queue, owner, trades, at) }
  }
}
