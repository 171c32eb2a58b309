// The lemmas that connect an owned order with ordinary matching.
//
// `Ladder.trade` knows nothing of owners. So the engine first previews an owned order, to find the
// orders of its owner's that it would reach, and then arranges to trade without reaching any. The
// main lemmas, in the order that they come here, show that this is right.
// - `owner_gets_no_more`: a complete fill can be ruled out from the prices' totals alone.
// - `reaching_none`: an order that reaches none of its owner's can be matched like any other.
// - `being_stopped`: cancel incoming comes down to that case, by trading only what's ahead.
// - `quoted_is_available`: an owner can get all that it was quoted.
// - `reached_is_own` and `clearing`: cancel resting comes down to that case too, by first canceling
//   the orders that are reached, which are all the owner's.
// - `sparing_own`: an order that reaches none of its owner's trades only with others.
//
// Each is about a Ladder, and is followed by the helpers that prove it, one level at a time.
// Those take a list of levels that runs from the worst price to the best, so each step deals with
// the last. Their `lowest` is the rank of the order's limit. proofs/reach.stet has the lemmas about
// a single queue.

part of ladder

// An owner can get no more than anybody else.
pub proof fn owner_gets_no_more(
  ladder: Ladder,
  owner: Owner?,
  prevention: Prevention,
  limit: Price,
) {
  claim ladder.available_to(owner, prevention, limit) <= ladder.available(limit)

  if owner is some(whose) {
    offers_no_more(ladder.levels.entries(), rank(ladder.side, limit), whose, prevention)
  }
}

// The same, for a list of levels.
proof fn offers_no_more(
  entries: [Entry<Int, Level>],
  lowest: Int,
  owner: Owner,
  prevention: Prevention,
) {
  decreases entries.size
  claim offered_from(entries, lowest, owner, prevention, :with_hidden)
    <= total_from(entries, lowest)

  if entries.last() is some(best) {
    reaching_first(best.value.orders(), owner, 0)
    offers_no_more(entries[..entries.size - 1], lowest, owner, prevention)
  }
}

// Whether these could be one side's levels, from the worst price to the best.
spec fn are_levels(entries: [Entry<Int, Level>], side: Side) -> Bool {
  (every entry in entries {
    entry.key == rank(side, entry.value.price) and entry.value.total > 0
  })
    and every j in 0..entries.size {
      every i in 0..j { entries[i].key < entries[j].key }
    }
}

// A side's levels are in order, and each holds the queue at its price.
proof fn levels_are_queues(ladder: Ladder) {
  claim are_levels(ladder.levels.entries(), ladder.side)
  claim every entry in ladder.levels.entries() {
    ladder.queue(entry.value.price) == entry.value.orders()
  }

  prove sorted.is_ascending(ladder.levels.entries())
}

// An order that reaches none of its owner's gets what anybody would.
pub proof fn reaching_none(
  ladder: Ladder,
  owner: Owner?,
  prevention: Prevention,
  limit: Price,
  wanted: Int,
) {
  require wanted >= 0 and ladder.reached(owner, limit, wanted).is_empty()

  spec traded = min(wanted, ladder.available(limit))
  claim traded == min(wanted, ladder.available_to(owner, prevention, limit))
  claim ladder.deal_for(owner, prevention, traded, :with_hidden)
    == ladder.best_deal(traded, :with_hidden)

  if owner is some(whose) {
    levels_are_queues(ladder)
    none_reached_from(
      ladder.levels.entries(),
      ladder.side,
      rank(ladder.side, limit),
      whose,
      prevention,
      wanted,
    )
  }
}

// The same, for a list of levels.
proof fn none_reached_from(
  entries: [Entry<Int, Level>],
  side: Side,
  lowest: Int,
  owner: Owner,
  prevention: Prevention,
  wanted: Int,
) {
  require are_levels(entries, side)
    and wanted >= 0
    and reached_from(entries, lowest, owner, wanted).is_empty()
  decreases entries.size

  spec traded = min(wanted, total_from(entries, lowest))
  claim traded == min(wanted, offered_from(entries, lowest, owner, prevention, :with_hidden))
  claim owned_deal_in(entries, owner, prevention, traded, :with_hidden)
    == best_deal_in(entries, traded, :with_hidden)

  if entries.last() is some(best) and wanted > 0 {
    if best.key >= lowest {
      spec rest = entries[..entries.size - 1]
      spec here = min(wanted, best.value.total)
      reaching_first(best.value.orders(), owner, wanted)
      none_reached_from(rest, side, lowest, owner, prevention, wanted - here)
    }
  }
}

// An order that's stopped by its owner's has something left, and reaches none with what it trades.
pub proof fn being_stopped(ladder: Ladder, owner: Owner?, limit: Price, wanted: Int) {
  require not ladder.reached(owner, limit, wanted).is_empty()

  spec most = ladder.available_to(owner, :cancel_incoming, limit)
  claim most < wanted and ladder.reached(owner, limit, most).is_empty()

  if owner is some(whose) {
    stopped_from(ladder.levels.entries(), rank(ladder.side, limit), whose, wanted)
  }
}

// The same, for a list of levels.
proof fn stopped_from(entries: [Entry<Int, Level>], lowest: Int, owner: Owner, wanted: Int) {
  require not reached_from(entries, lowest, owner, wanted).is_empty()
  decreases entries.size

  spec most = offered_from(entries, lowest, owner, :cancel_incoming, :with_hidden)
  claim most < wanted and reached_from(entries, lowest, owner, most).is_empty()

  spec best = entries[entries.size - 1].value.orders()
  reaching_first(best, owner, wanted)
  reaching_first(best, owner, most)
  if not stops_at(best, owner, :cancel_incoming) {
    stopped_from(
      entries[..entries.size - 1],
      lowest,
      owner,
      wanted - foreign(best, owner, :with_hidden),
    )
  }
}

// All that an owner is quoted is there for it, at the quote's worst price or better.
proof fn quoted_is_available(
  ladder: Ladder,
  owner: Owner,
  prevention: Prevention,
  wanted: Int,
  counting: Counting,
  limit: Price,
) {
  spec deal = ladder.deal_for(owner, prevention, wanted, counting)

  require deal.last_price == limit

  claim 1 <= deal.quantity <= ladder.available_to(owner, prevention, limit)
    and not ladder.queue(limit).is_empty()

  levels_are_queues(ladder)
  quoted_from(ladder.levels.entries(), ladder.side, owner, prevention, wanted, counting, limit)
}

// The same, for a list of levels.
proof fn quoted_from(
  entries: [Entry<Int, Level>],
  side: Side,
  owner: Owner,
  prevention: Prevention,
  wanted: Int,
  counting: Counting,
  limit: Price,
) {
  require are_levels(entries, side)
  decreases entries.size

  spec deal = owned_deal_in(entries, owner, prevention, wanted, counting)
  claim if deal.last_price is none { deal.quantity == 0 }
  claim if deal.last_price == limit {
    any entry in entries { entry.value.price == limit }
  }

  claim if deal.last_price == limit {
    1 <= deal.quantity <= offered_from(entries, rank(side, limit), owner, prevention, :with_hidden)
  }

  if entries.last() is some(best) and wanted > 0 {
    spec left = wanted - min(wanted, offered(best.value.orders(), owner, prevention, counting))
    reaching_first(best.value.orders(), owner, wanted)
    quoted_from(entries[..entries.size - 1], side, owner, prevention, left, counting, limit)
  }
}

// Each order that's reached is the owner's, and is in one of this side's queues.
pub proof fn reached_is_own(ladder: Ladder, owner: Owner, limit: Price, wanted: Int, id: Int) {
  require is_listed(ladder.reached(owner, limit, wanted), id)
  claim any price: Price { has_own(ladder.queue(price), owner, id) }

  levels_are_queues(ladder)
  own_reached_from(ladder.levels.entries(), rank(ladder.side, limit), owner, wanted, id)
}

// The same, for a list of levels.
proof fn own_reached_from(
  entries: [Entry<Int, Level>],
  lowest: Int,
  owner: Owner,
  wanted: Int,
  id: Int,
) {
  require is_listed(reached_from(entries, lowest, owner, wanted), id)
  decreases entries.size
  claim any entry in entries { has_own(entry.value.orders(), owner, id) }

  spec best = entries[entries.size - 1].value.orders()
  if is_listed(reached_in(best, owner, wanted), id) {
    reaches_only_own(best, owner, wanted, id)
  } else {
    own_reached_from(
      entries[..entries.size - 1],
      lowest,
      owner,
      wanted - foreign(best, owner, :with_hidden),
      id,
    )
  }
}

// Once the orders that it reaches are canceled, an order reaches no more, and can get the same.
pub proof fn clearing(now: Ladder, was: Ladder, owner: Owner, limit: Price, wanted: Int) {
  spec canceled = was.reached(owner, limit, wanted)

  require now.side == was.side
  require every price: Price { now.queue(price) == apart_from(was.queue(price), canceled) }
  require every price: Price { lists_only_own(canceled, was.queue(price), owner) }

  spec traded = min(wanted, was.available_to(owner, :cancel_resting, limit))
  claim now.reached(owner, limit, wanted).is_empty()
  claim now.available_to(owner, :cancel_resting, limit)
    == was.available_to(owner, :cancel_resting, limit)
  claim now.deal_for(owner, :cancel_resting, traded, :with_hidden)
    == was.deal_for(owner, :cancel_resting, traded, :with_hidden)

  spec after = now.levels.entries()
  spec earlier = was.levels.entries()
  levels_are_queues(now)
  levels_are_queues(was)

  thinning(after, earlier, was.side, canceled)
  clearing_from(after, earlier, was.side, canceled, rank(was.side, limit), owner, wanted)
  clearing_keeps_deal(after, earlier, canceled, owner, traded)
}

// The queue at a price, in a list of levels.
spec fn queue_among(entries: [Entry<Int, Level>], price: Price) -> [Queued] {
  claim result.is_empty() or any entry in entries { entry.value.price == price }
  claim (every entry in entries { entry.value.price != price }) or any entry in entries {
    entry.value.price == price and result == entry.value.orders()
  }

  if entries.is_empty() { return [] }
  best = entries[entries.size - 1].value
  if best.price == price { best.orders() } else { queue_among(entries[..entries.size - 1], price) }
}

// Whether these are the earlier levels, without the canceled orders or the levels that this
// emptied.
spec fn is_thinned(
  now: [Entry<Int, Level>],
  was: [Entry<Int, Level>],
  canceled: [Cancellation],
) -> Bool {
  decreases was.size

  if was.is_empty() { return now.is_empty() }
  best = was[was.size - 1].value
  kept = apart_from(best.orders(), canceled)
  if kept.is_empty() { return is_thinned(now, was[..was.size - 1], canceled) }
  not now.is_empty()
    and now[now.size - 1].value.price == best.price
    and now[now.size - 1].value.orders() == kept
    and is_thinned(now[..now.size - 1], was[..was.size - 1], canceled)
}

// The best level's queue is the only one that the other levels lack, and none is at a better price.
proof fn without_best(entries: [Entry<Int, Level>], side: Side) {
  require are_levels(entries, side) and not entries.is_empty()

  spec best = entries[entries.size - 1].value
  spec rest = entries[..entries.size - 1]
  claim are_levels(rest, side)
    and queue_among(entries, best.price) == best.orders()
    and not best.orders().is_empty()
  claim queue_among(rest, best.price).is_empty()
  claim every price: Price {
    price == best.price or queue_among(rest, price) == queue_among(entries, price)
  }

  claim every price: Price {
    if is_better(side, price, best.price) { queue_among(entries, price).is_empty() }
  }
}

// If each price's queue has lost just the canceled orders, then so has the list of levels, which
// also lacks those that emptied. That lets the next two lemmas walk both lists together.
proof fn thinning(
  now: [Entry<Int, Level>],
  was: [Entry<Int, Level>],
  side: Side,
  canceled: [Cancellation],
) {
  require are_levels(now, side) and are_levels(was, side)
  require every price: Price {
    queue_among(now, price) == apart_from(queue_among(was, price), canceled)
  }

  decreases was.size
  claim is_thinned(now, was, canceled)

  if not now.is_empty() { without_best(now, side) }

  if was.last()?.value is some(best) {
    without_best(was, side)
    if apart_from(best.orders(), canceled).is_empty() {
      thinning(now, was[..was.size - 1], side, canceled)
    } else {
      prove now.last()?.value.price == best.price
      thinning(now[..now.size - 1], was[..was.size - 1], side, canceled)
    }
  }
}

// Once the owner's orders that it reaches have been thinned out, an order reaches no more, and as
// much is on offer to it as before.
proof fn clearing_from(
  now: [Entry<Int, Level>],
  was: [Entry<Int, Level>],
  side: Side,
  canceled: [Cancellation],
  lowest: Int,
  owner: Owner,
  wanted: Int,
) {
  require are_levels(now, side) and are_levels(was, side) and is_thinned(now, was, canceled)
  require every entry in was { lists_only_own(canceled, entry.value.orders(), owner) }
  require lists_all(canceled, reached_from(was, lowest, owner, wanted))
  decreases was.size
  claim now.is_empty() or (not was.is_empty() and now[now.size - 1].key <= was[was.size - 1].key)
  claim reached_from(now, lowest, owner, wanted).is_empty()
  claim offered_from(now, lowest, owner, :cancel_resting, :with_hidden)
    == offered_from(was, lowest, owner, :cancel_resting, :with_hidden)

  if was.last() is some(best) {
    spec queue = best.value.orders()
    spec rest = was[..was.size - 1]
    spec here = if best.key < lowest { 0 } else { wanted }
    spec left = here - foreign(queue, owner, :with_hidden)
    clearing_queue(queue, owner, here, canceled)
    if apart_from(queue, canceled).is_empty() {
      clearing_from(now, rest, side, canceled, lowest, owner, left)
    } else {
      clearing_from(now[..now.size - 1], rest, side, canceled, lowest, owner, left)
    }
  }
}

// Thinning out an owner's orders doesn't change the deal for an order that passes over them.
proof fn clearing_keeps_deal(
  now: [Entry<Int, Level>],
  was: [Entry<Int, Level>],
  canceled: [Cancellation],
  owner: Owner,
  wanted: Int,
) {
  require is_thinned(now, was, canceled)
  require every entry in was { lists_only_own(canceled, entry.value.orders(), owner) }
  decreases was.size
  claim owned_deal_in(now, owner, :cancel_resting, wanted, :with_hidden)
    == owned_deal_in(was, owner, :cancel_resting, wanted, :with_hidden)

  if was.last() is some(best) and wanted > 0 {
    spec queue = best.value.orders()
    spec left = wanted - min(wanted, foreign(queue, owner, :with_hidden))
    clearing_queue(queue, owner, 0, canceled)
    if apart_from(queue, canceled).is_empty() {
      clearing_keeps_deal(now, was[..was.size - 1], canceled, owner, left)
    } else {
      clearing_keeps_deal(now[..now.size - 1], was[..was.size - 1], canceled, owner, left)
    }
  }
}

// How much traded at one price.
spec fn traded_at(trades: [Trade], price: Price) -> Int {
  claim result >= 0

  at_price(trades, price).sum(trade => trade.quantity)
}

// How much traded at prices whose rank is at most `key`.
spec fn traded_up_to(trades: [Trade], side: Side, key: Int) -> Int {
  claim 0 <= result <= trades.sum(trade => trade.quantity)

  trades.sum(trade => if rank(side, trade.price) <= key { Int(trade.quantity) } else { 0 })
}

// An order that reaches none of its owner's, and trades fairly, trades only with others.
pub proof fn sparing_own(
  now: Ladder,
  was: Ladder,
  trades: [Trade],
  owner: Owner,
  limit: Price,
  wanted: Int,
  trade: Trade,
) {
  require was.reached(owner, limit, wanted).is_empty()
    and trades.sum(each => each.quantity) <= wanted
  require trades.has(trade) and not is_better(was.side, limit, trade.price)
  require every each in trades { each.quantity >= 1 }
  require every price: Price {
    if is_better(was.side, price, trade.price) { now.queue(price).is_empty() }
  }

  require every price: Price {
    is_fairly_served(now.queue(price), was.queue(price), trades, price)
  }

  claim has_foreign(was.queue(trade.price), owner, trade.maker)

  spec all = was.levels.entries()
  levels_are_queues(was)
  prove every entry in all {
    if entry.key > rank(was.side, trade.price) {
      traded_at(trades, entry.value.price) >= entry.value.total
    }
  } by {
    emptying(was.queue(entry.value.price), traded_at(trades, entry.value.price))
  }

  sparing_from(
    all,
    was.side,
    trades,
    rank(was.side, limit),
    Int.max_value(),
    owner,
    wanted,
    trade.price,
  )
  serving_others(was.queue(trade.price), owner, at_price(trades, trade.price))
}

// If an order reaches none of its owner's, and has emptied each better price, then what it traded
// at `price` is too little to reach one there. `highest` bounds the ranks of the levels still to
// go, so that `wanted` only has to cover the trades at those.
proof fn sparing_from(
  entries: [Entry<Int, Level>],
  side: Side,
  trades: [Trade],
  lowest: Int,
  highest: Int,
  owner: Owner,
  wanted: Int,
  price: Price,
) {
  require are_levels(entries, side) and every entry in entries { entry.key <= highest }
  require reached_from(entries, lowest, owner, wanted).is_empty()
  require traded_up_to(trades, side, highest) <= wanted and lowest <= rank(side, price)
  require every entry in entries {
    if entry.key > rank(side, price) { traded_at(trades, entry.value.price) >= entry.value.total }
  }

  decreases entries.size
  claim reached_in(queue_among(entries, price), owner, traded_at(trades, price)).is_empty()

  if entries.last() is some(best) {
    spec queue = best.value.orders()
    reaching_first(queue, owner, wanted)
    if best.key > rank(side, price) {
      spec left = wanted - foreign(queue, owner, :with_hidden)
      sparing_from(
        entries[..entries.size - 1],
        side,
        trades,
        lowest,
        best.key - 1,
        owner,
        left,
        price,
      )
    } else if best.value.price == price {
      reaching_first(queue, owner, traded_at(trades, price))
    }
  }
}
