// One side of the book: its levels, in order of price.

part preview, proofs/ladder, proofs/preview

import sorted { Entry, SortedMap }
import ./chain { Link, Pool, Slot, has_distinct_slots, index_of }
import ./level { Level }
import ./market {
  Cancellation, Counting, DepthLevel, OrderId, Owner, Prevention, Price, Quantity, QueuePosition,
  Quote, Side, Trade,
}
import ./reach {
  apart_from, clearing_queue, emptying, foreign, has_foreign, has_own, is_listed, lists_all,
  lists_only_own, offered, reached_in, reaches_only_own, reaching_first, serving_others, stops_at,
}
import ./resting { Resting }
import ./rules {
  Deal, Queued, after_serving, at_price, counted, deal_at, deal_of, given, has_no_newcomer, held,
  is_better, is_fairly_served, is_in_queue_order, keeps_waiting, no_deal,
}
import ./tally { Tally }

pub type Ladder { pub readonly side: Side, levels: SortedMap<Int, Level>, pool: Pool<Resting> }
  claim @levels.is_valid()
  claim every entry in @levels.entries() {
    entry.key == rank(@side, entry.value.price) and entry.value.total > 0
  }
  claim every entry in @levels.entries() { entry.value.is_in(@pool) }

// The orders at a price, from front to back.
pub spec fn Ladder.queue(self, price: Price) -> [Queued] {
  claim has_distinct_slots(result)

  orders_under(@levels, rank(@side, price))
}

// All that rests at `limit` or better.
pub spec fn Ladder.available(self, limit: Price) -> Int {
  total_from(@levels.entries(), rank(@side, limit))
}

spec fn total_from(entries: [Entry<Int, Level>], lowest_key: Int) -> Int {
  claim result >= 0

  entries.sum(entry => if entry.key >= lowest_key { Int(entry.value.total) } else { 0 })
}

// Returns a number that's higher for a better price. That puts the busiest levels at the end of
// the map, where it's cheapest to add and remove them. Unlike `-price`, it can't overflow.
fn rank(side: Side, price: Price) -> Int {
  match side {
    :buy => price
    :sell => -1 - price
  }
}

pub fn Ladder.new(side: Side) -> Ladder {
  claim result.side == side and every price: Price { result.queue(price).is_empty() }

  Ladder { side, levels: SortedMap.new(), pool: Pool.new() }
}

// Returns all that rests at a price, including what's hidden.
pub fn Ladder.total_at(self, price: Price) -> Quantity {
  claim result == @queue(price).sum(link => link.item.remaining)

  @levels.get(rank(@side, price))?.total else 0
}

pub fn Ladder.position(self, price: Price, slot: Slot) -> QueuePosition {
  spec at = index_of(@queue(price), slot)
  proved require at < @queue(price).size
  claim result.orders_ahead == at and result.visible == @queue(price)[at].item.visible
  claim result.visible_ahead == @queue(price)[..at].sum(link => link.item.visible)

  level = @levels.get(rank(@side, price)) else never
  level.position(@pool, slot)
}

// Puts an order at the back of the queue at its price, and returns its slot there.
pub fn Ladder.add(edit self, price: Price, order: Resting) -> Slot {
  proved require @total_at(price) + order.remaining <= Int.max_value()
  claim @side == old @side
  claim @queue(price) == (old self).queue(price) + [Link { slot: result, item: order }]
  claim every other: Price { other == price or @queue(other) == (old self).queue(other) }

  key = rank(@side, price)
  if edit @levels.get(key) is some(level) { return level.add(edit @pool, order) }

  var level = Level.new(price)
  slot = level.add(edit @pool, order)
  _ = @levels.put(key, level)
  slot
}

// Takes some or all of a resting order's quantity away.
pub fn Ladder.reduce(edit self, price: Price, slot: Slot, amount: Quantity) {
  spec was = (old self).queue(price)
  spec at = index_of(was, slot)
  proved require at < was.size and amount <= was[at].item.remaining
  claim @side == old @side
  claim @queue(price)
    == if amount == was[at].item.remaining {
      was.without(at)
    } else {
      was.with_item_at(at, Link { slot, item: was[at].item.after_canceling(amount) })
    }

  claim every other: Price { other == price or @queue(other) == (old self).queue(other) }

  key = rank(@side, price)
  edit level = @levels.get(key) else never
  level.reduce(edit @pool, slot, amount)

  // This step only makes the proof quicker.
  prove every entry in @levels.entries() { entry.value.is_in(@pool) }
  if level.total == 0 { remove_empty(edit @levels, key) }
}

// Trades as much of `wanted` as rests at `limit` or better, best price first.
pub fn Ladder.trade(edit self, taker: OrderId, limit: Price, wanted: Quantity) -> List<Trade> {
  spec traded = result.sum(trade => trade.quantity)
  claim @side == old @side
  claim traded == min(wanted, (old self).available(limit))
  claim deal_of(result) == (old self).best_deal(traded, :with_hidden)
  claim traded == wanted
    or every price: Price { is_better(@side, limit, price) or @queue(price).is_empty() }
  claim every trade in result {
    trade.taker == taker and trade.quantity >= 1 and not is_better(@side, limit, trade.price)
  }

  claim every trade in result {
    every price: Price {
      if is_better(@side, price, trade.price) { @queue(price).is_empty() }
    }
  }

  claim every j in 0..result.size {
    every i in 0..j { not is_better(@side, result[j].price, result[i].price) }
  }

  claim every price: Price, id: Int {
    held(@queue(price), id) + given(result, price, id) == held((old self).queue(price), id)
  }

  claim every price: Price { has_no_newcomer(@queue(price), (old self).queue(price)) }
  claim every price: Price {
    is_fairly_served(@queue(price), (old self).queue(price), result, price)
  }

  var trades = List<Trade>(), left = wanted
  while left > 0 {
    invariant @side == old @side and trades.sum(trade => trade.quantity) == wanted - left
    invariant @available(limit) == (old self).available(limit) - (wanted - left)
    invariant every more in 0..=left {
      (old self).best_deal(wanted - left + more, :with_hidden)
        == deal_of(trades).then(@best_deal(more, :with_hidden))
    }

    invariant every trade in trades {
      trade.taker == taker and trade.quantity >= 1 and not is_better(@side, limit, trade.price)
    }

    invariant every trade in trades {
      every price: Price {
        if is_better(@side, price, trade.price) or (price == trade.price and left > 0) {
          @queue(price).is_empty()
        }
      }
    }

    invariant every j in 0..trades.size {
      every i in 0..j { not is_better(@side, trades[j].price, trades[i].price) }
    }

    invariant every price: Price, id: Int {
      held(@queue(price), id) + given(trades, price, id) == held((old self).queue(price), id)
    }

    // This only makes the proof quicker.
    invariant every price: Price {
      if at_price(trades, price).is_empty() { @queue(price) == (old self).queue(price) }
    }

    invariant every price: Price { has_no_newcomer(@queue(price), (old self).queue(price)) }
    invariant every price: Price {
      is_fairly_served(@queue(price), (old self).queue(price), trades, price)
    }

    price = @best_price() else break
    if rank(@side, price) < rank(@side, limit) { break }
    spec earlier = trades
    left -= @trade_at(price, taker, left, edit trades)
    proof at_new_price(trades, earlier, price)
    proof deal_after_one_price(trades, earlier, price)
  }

  trades
}

fn Ladder.best_price(self) -> Price? {
  claim result == @levels.entries().last()?.value.price
  claim if result is some(best) { not @queue(best).is_empty() }
  claim every price: Price {
    @queue(price).is_empty() or (result is some(best) and not is_better(@side, price, best))
  }

  claim every limit: Price {
    @available(limit) == 0 or (result is some(best) and not is_better(@side, limit, best))
  }

  @levels.last()?.value.price
}

// Trades as much of `wanted` as rests at the best price, and returns how much that was.
fn Ladder.trade_at(
  edit self,
  price: Price,
  taker: OrderId,
  wanted: Quantity,
  edit trades: List<Trade>,
) -> Quantity {
  spec was = (old self).queue(price)
  spec start = old trades.size
  proved require not was.is_empty()
    and @levels.entries().last()?.value.price == price
    and wanted > 0
  claim @side == old @side and result <= wanted and (result == wanted or @queue(price).is_empty())
  claim every other: Price { other == price or @queue(other) == (old self).queue(other) }
  claim every limit: Price {
    is_better(@side, limit, price) or @available(limit) == (old self).available(limit) - result
  }

  claim result > 0 and every more in 0..=wanted - result {
    (old self).best_deal(result + more, :with_hidden)
      == deal_at(price, result).then(@best_deal(more, :with_hidden))
  }

  claim trades.size >= start and trades[..start] == old trades
  claim trades[start..].sum(trade => trade.quantity) == result
  claim every trade in trades[start..] {
    trade.taker == taker and trade.price == price and trade.quantity >= 1
  }

  claim every id: Int {
    held(@queue(price), id) + given(trades[start..], price, id) == held(was, id)
  }

  claim @queue(price) == after_serving(was, result)
  claim has_no_newcomer(@queue(price), was)
  claim is_in_queue_order(trades[start..], was)
  claim keeps_waiting(@queue(price), was, trades.size - start)

  key = rank(@side, price)
  edit level = @levels.get(key) else never
  traded = level.trade(edit @pool, taker, wanted, edit trades)

  // This step only makes the proof quicker.
  prove every lowest: Int {
    lowest > key
      or total_from(@levels.entries(), lowest)
        == total_from((old @levels).entries(), lowest) - traded
  }

  spec all = (old @levels).entries()
  proof replacing_last(all, Entry { key, value: level })
  prove @levels.entries().size == all.size and @levels.entries()[all.size - 1].key == key
  prove identical(@levels.entries()[..all.size - 1], all[..all.size - 1])
  if level.total == 0 { remove_empty(edit @levels, key) }
  traded
}

// This doesn't take the Ladder, whose claims don't hold while it has an empty level.
fn remove_empty(edit levels: SortedMap<Int, Level>, key: Int) {
  proved require levels.is_valid() and levels.get(key)?.total == 0
  claim levels.is_valid() and not levels.has(key)
  spec all = (old levels).entries()
  claim if all.last()?.key == key { identical(levels.entries(), all[..all.size - 1]) }
  claim every other: Int {
    orders_under(levels, other) == orders_under(old levels, other)
  }

  claim every lowest: Int {
    total_from(levels.entries(), lowest) == total_from((old levels).entries(), lowest)
  }

  _ = levels.remove(key)
}

spec fn orders_under(levels: SortedMap<Int, Level>, key: Int) -> [Queued] {
  if levels.get(key) is some(level) { level.orders() } else { [] }
}

// Whether at least `wanted` rests at `limit` or better, including what's hidden.
pub fn Ladder.can_fill(self, limit: Price, wanted: Quantity) -> Bool {
  claim result == (wanted <= @available(limit))

  var left = wanted
  for entry in @levels.iter().descending() {
    invariant _rest.is_valid() and _rest.is_reversed()
    invariant 0 <= left
      and (wanted <= @available(limit)) == (left <= total_from(_rest.entries(), rank(@side, limit)))

    if left == 0 or entry.key < rank(@side, limit) { break }
    left -= min(left, entry.value.total)
  }

  left == 0
}

// The best `wanted` of this side, or all of it if there's less.
pub spec fn Ladder.best_deal(self, wanted: Int, counting: Counting) -> Deal {
  best_deal_in(@levels.entries(), wanted, counting)
}

// Takes what it can at the best price, which is the last, and the rest at the others.
spec fn best_deal_in(entries: [Entry<Int, Level>], wanted: Int, counting: Counting) -> Deal {
  if wanted <= 0 or entries.is_empty() { return no_deal() }
  best = entries[entries.size - 1].value
  quantity = min(wanted, counted(best.orders(), counting))
  deal_at(best.price, quantity)
    .then(best_deal_in(entries[..entries.size - 1], wanted - quantity, counting))
}

// Prices the best `wanted` of this side, or returns none if the cost doesn't fit in 64 bits.
// An order with no owner only needs each level's totals, and takes a step per price.
pub fn Ladder.quote(self, wanted: Quantity, counting: Counting) -> Quote? {
  spec deal = @best_deal(wanted, counting)
  claim (result is not none) == deal.is_quotable()
  claim if result is some(quote) { deal.is_quoted_by(quote) }
  claim if result is some(quote) and quote.worst_price is some(limit) {
    1 <= quote.quantity <= @available(limit) and not @queue(limit).is_empty()
  }

  var tally = Tally.new(wanted)
  for entry in @levels.iter().descending() {
    invariant tally.wanted == wanted and (tally.deal().last_price is none or tally.quantity() >= 1)
    invariant _rest.is_valid() and _rest.is_reversed()
    invariant deal == tally.deal().then(best_deal_in(_rest.entries(), tally.left, counting))
    invariant identical(_rest.entries(), @levels.entries().first_items(_rest.entries().size))
    invariant tally.deal().last_price == @levels.entries().get(_rest.entries().size)?.value.price
    invariant every lowest: Int {
      (tally.deal().last_price is some(limit) and rank(@side, limit) < lowest)
        or wanted - tally.left + total_from(_rest.entries(), lowest)
          <= total_from(@levels.entries(), lowest)
    }

    if tally.left == 0 { break }
    level = entry.value
    quantity = min(tally.left, if counting is :with_hidden { level.total } else { level.visible })
    tally.add(level.price, quantity)
  }

  tally.quote()
}

// The same, for an order with this owner and choice. A level's totals don't say whose its orders
// are, so this previews the order, and takes a step for each order that it would meet.
pub fn Ladder.quote_for(
  self,
  owner: Owner,
  prevention: Prevention,
  wanted: Quantity,
  counting: Counting,
) -> Quote? {
  spec deal = @deal_for(owner, prevention, wanted, counting)
  claim (result is not none) == deal.is_quotable()
  claim if result is some(quote) { deal.is_quoted_by(quote) }
  claim if result is some(quote) and quote.worst_price is some(limit) {
    1 <= quote.quantity <= @available_to(owner, prevention, limit) and not @queue(limit).is_empty()
  } by {
    if deal.last_price is some(worst) {
      quoted_is_available(self, owner, prevention, wanted, counting, worst)
    }
  }

  @preview(owner, prevention, @no_limit(), wanted, counting).tally.quote()
}

// Whether these are the best `count` prices that have orders, best first, each with what it shows.
pub spec fn Ladder.has_depth(self, depth: [DepthLevel], count: Int) -> Bool {
  depth.size <= max(count, 0)
    and (every shown in depth {
      shown.orders == @queue(shown.price).size
        and shown.orders > 0
        and shown.visible == @queue(shown.price).sum(link => link.item.visible)
    })
    and (every j in 0..depth.size {
      every i in 0..j { is_better(@side, depth[i].price, depth[j].price) }
    })
    and every price: Price {
      @queue(price).is_empty()
        or (any shown in depth { shown.price == price })
        or (depth.size >= count and every shown in depth { is_better(@side, shown.price, price) })
    }
}

// Returns the best `count` levels, best first, or all of them if there are fewer.
pub fn Ladder.depth(self, count: Int) -> List<DepthLevel> {
  claim @has_depth(result, count)

  var depth = List<DepthLevel>()
  for entry in @levels.iter().descending() {
    invariant _rest.is_valid() and _rest.is_reversed()
    invariant depth.size <= max(count, 0) and depth.size <= @levels.size
    invariant identical(_rest.entries(), @levels.entries()[..@levels.size - depth.size])
    invariant every i, shown in depth {
      shown == @levels.entries()[@levels.size - 1 - i].value.summary()
    }

    if depth.size >= count { break }
    depth.push(entry.value.summary())
  }

  proof levels_in_order(self)
  spec all = @levels.entries()
  prove every i in all.size - depth.size..all.size {
    depth[all.size - 1 - i].price == all[i].value.price
  }

  depth
}
