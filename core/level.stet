// The queue of orders that rest at one price. It keeps them in a pool that its whole side shares.

part proofs/level

import ./chain { Chain, Link, Pool, Slot, index_of }
import ./market {
  Cancellation, Counting, DepthLevel, OrderId, Owner, Prevention, Price, Quantity, QueuePosition,
  Trade,
}
import ./reach { foreign, offered, reached_in, reaching_first, shown_before }
import ./resting { Resting, one_more_slice, slices, trading_into_slice }
import ./rules {
  Queued, after_serving, given, has_no_newcomer, held, in_slot, is_in_queue_order, keeps_waiting,
}

pub type Level {
  pub readonly price: Price,
  queue: Chain<Resting>,
  // What the orders in the queue show, and all that remains of them.
  pub readonly visible: Quantity,
  pub readonly total: Quantity,
}
  claim @queue.name == @price
  claim @visible == @queue.links.sum(link => link.item.visible)
  claim @total == @queue.links.sum(link => link.item.remaining)
  claim (@total == 0) == (@queue.size == 0)
  claim @visible <= @total

// The orders, from front to back.
pub spec fn Level.orders(self) -> [Queued] { @queue.links }

pub spec fn Level.is_in(self, pool: Pool<Resting>) -> Bool { @queue.is_in(pool) }

pub fn Level.new(price: Price) -> Level {
  claim result.price == price and result.orders().is_empty()

  Level { price, queue: Chain.new(price), visible: 0, total: 0 }
}

pub fn Level.summary(self) -> DepthLevel {
  DepthLevel { price: @price, visible: @visible, orders: @queue.size }
}

// This takes a step for each order that's ahead.
pub fn Level.position(self, pool: Pool<Resting>, slot: Slot) -> QueuePosition {
  spec at = index_of(@orders(), slot)
  proved require @is_in(pool) and at < @orders().size
  claim result.orders_ahead == at and result.visible == @orders()[at].item.visible
  claim result.visible_ahead == @orders()[..at].sum(link => link.item.visible)

  var visible_ahead = 0, ahead = @queue.first
  for orders_ahead in 0..@queue.size {
    invariant orders_ahead <= at and ahead == @orders()[orders_ahead].slot
    invariant visible_ahead == @orders()[..orders_ahead].sum(link => link.item.visible)

    visible = @queue.get(pool, ahead).visible
    if ahead == slot {
      return QueuePosition { orders_ahead, visible_ahead, visible }
    }

    visible_ahead += visible
    ahead = @queue.after(pool, ahead)
  }

  never
}

// Returns how much of `wanted` an owner's order would get here, and adds the owner's orders that it
// would reach to `reached`. It comes to those in its first round of the queue or not at all, so
// this takes a step for each order that it would meet.
pub fn Level.preview(
  self,
  pool: Pool<Resting>,
  owner: Owner,
  prevention: Prevention,
  wanted: Quantity,
  counting: Counting,
  edit reached: List<Cancellation>,
) -> Quantity {
  proved require @is_in(pool)
  claim result == min(wanted, offered(@orders(), owner, prevention, counting))
  claim match prevention {
    :cancel_resting => reached == old reached + reached_in(@orders(), owner, wanted)
    :cancel_incoming => reached.size
      == old reached.size + Int(shown_before(@orders(), owner) is some(shown) and shown < wanted)
  }

  // The other owners' orders come to no more than the level's total, so these sums fit.
  proof reaching_first(@orders(), owner, wanted)
  var visible = 0, total = 0, slot = @queue.first
  for at in 0..@queue.size {
    invariant at == @queue.size or slot == @orders()[at].slot
    invariant 0 <= visible <= total
    invariant foreign(@orders(), owner, :visible_only)
      == visible + foreign(@orders()[at..], owner, :visible_only)
    invariant foreign(@orders(), owner, :with_hidden)
      == total + foreign(@orders()[at..], owner, :with_hidden)
    invariant if prevention is :cancel_resting {
      old reached + reached_in(@orders(), owner, wanted)
        == reached + reached_in(@orders()[at..], owner, wanted - visible)
    }

    invariant if prevention is :cancel_incoming {
      reached == old reached and match shown_before(@orders()[at..], owner) {
        some(later) => shown_before(@orders(), owner) is some(shown) and shown == visible + later
        none => shown_before(@orders(), owner) is none
      }
    }

    prove index_of(@orders(), slot) == at and @orders()[at..][1..] == @orders()[at + 1..]
    if visible >= wanted { return wanted }
    order = @queue.get(pool, slot)
    if order.owner == owner {
      reached.push(Cancellation { id: order.id, quantity: order.remaining })
      if prevention is :cancel_incoming { return visible }
    } else {
      prove total + order.remaining + foreign(@orders()[at + 1..], owner, :with_hidden) <= @total
      visible += order.visible
      total += order.remaining
    }

    slot = @queue.after(pool, slot)
  }

  min(wanted, if counting is :with_hidden { total } else { visible })
}

// Puts an order at the back of the queue. It keeps the slot that's returned for as long as it
// rests.
pub fn Level.add(edit self, edit pool: Pool<Resting>, order: Resting) -> Slot {
  proved require @is_in(pool) and @total + order.remaining <= Int.max_value()
  claim @orders() == (old self).orders() + [Link { slot: result, item: order }]
  claim @is_in(pool) and pool.differs_only_in(old pool, @price)

  @total += order.remaining
  @visible += order.visible
  @queue.push(edit pool, order)
}

// Takes some or all of an order's quantity away. If any remains, the order keeps its place.
pub fn Level.reduce(edit self, edit pool: Pool<Resting>, slot: Slot, amount: Quantity) {
  spec was = (old self).orders()
  spec at = index_of(was, slot)
  proved require @is_in(pool) and at < was.size and amount <= was[at].item.remaining
  claim @is_in(pool) and pool.differs_only_in(old pool, @price)
  claim @orders()
    == if amount == was[at].item.remaining {
      was.without(at)
    } else {
      was.with_item_at(at, Link { slot, item: was[at].item.after_canceling(amount) })
    }

  order = @queue.get(pool, slot)
  if amount == order.remaining {
    @remove(edit pool, slot)
  } else {
    @update(edit pool, slot, order.after_canceling(amount))
  }
}

// Trades as much of `wanted` as the level has, and returns how much that was.
//
// The result is as if the front order traded its slice, and went to the back to show its next,
// over and over. But that could take a step for each unit, so this works out how many whole rounds
// of the queue there would be, and then visits each order once, to make a single trade with it.
pub fn Level.trade(
  edit self,
  edit pool: Pool<Resting>,
  taker: OrderId,
  wanted: Quantity,
  edit trades: List<Trade>,
) -> Quantity {
  spec was = (old self).orders()
  spec start = old trades.size
  proved require @is_in(pool)
  claim @is_in(pool) and pool.differs_only_in(old pool, @price)
  claim result == min(wanted, old @total) and @total == old @total - result and @price == old @price
  claim trades.size >= start and trades[..start] == old trades
  claim trades[start..].sum(trade => trade.quantity) == result
  claim every trade in trades[start..] {
    trade.taker == taker and trade.price == @price and trade.quantity >= 1
  }

  claim every id: Int {
    held(@orders(), id) + given(trades[start..], @price, id) == held(was, id)
  }

  claim @orders() == after_serving(was, result)
  claim has_no_newcomer(@orders(), was)
  claim is_in_queue_order(trades[start..], was)
  claim keeps_waiting(@orders(), was, trades.size - start)

  traded = min(wanted, @total)
  (rounds, in_whole_rounds) = @whole_rounds(pool, traded)
  var left = traded, left_in_last_round = traded - in_whole_rounds, slot = @queue.first

  // This many orders have traded, and the next to trade is at this position.
  spec var done = 0
  spec var at = 0

  // Those that have traded and aren't finished have stayed ahead, or else gone behind.
  spec var ahead: [Queued] = []
  spec var behind: [Queued] = []
  proof skipping_rounds(was, rounds, left_in_last_round)
  while left > 0 {
    invariant @is_in(pool) and pool.differs_only_in(old pool, @price)
    invariant 0 <= at <= done <= was.size and at + was.size - done <= @orders().size
    invariant every i in done..was.size { @orders()[at + i - done] == was[i] }
    invariant @orders() == ahead + was[done..] + behind and ahead.size == at
    invariant at == 0 or left_in_last_round == 0
    invariant after_serving(was, traded)
      == after_serving(ahead + after_rounds(was[done..], rounds) + behind, left_in_last_round)
    invariant done == was.size or slot == was[done].slot
    invariant rounds > 0
      or at == 0
      or (left == 0 and at == 1 and @orders()[0].item.id == was[done - 1].item.id)
    invariant left == all_slices(was[done..], rounds) + left_in_last_round
    invariant 0 <= left_in_last_round and left <= all_slices(was[done..], rounds + 1)
    invariant @total == old @total - traded + left and @price == old @price
    invariant trades.size == start + done and trades[..start] == old trades
    invariant trades[start..].sum(trade => trade.quantity) == traded - left
    invariant every trade in trades[start..] {
      trade.taker == taker and trade.price == @price and trade.quantity >= 1
    }

    invariant every id: Int {
      held(@orders(), id) + given(trades[start..], @price, id) == held(was, id)
    }

    invariant has_no_newcomer(@orders(), was)
    invariant every i, trade in trades[start..] {
      trade.maker == was[i].item.id
        and (rounds > 0 or trade.quantity <= was[i].item.visible)
        and (trade.quantity >= was[i].item.visible or (rounds == 0 and left == 0 and i == done - 1))
    }

    prove done < was.size and @orders()[at] == was[done] and index_of(@orders(), slot) == at
    order = @queue.get(pool, slot)
    next = @queue.after(pool, slot)
    from_whole_rounds = order.in_slices(rounds)
    last_slice = order.in_slices(rounds + 1) - from_whole_rounds
    from_last_round = min(last_slice, left_in_last_round)
    quantity = from_whole_rounds + from_last_round
    trades.push(Trade { maker: order.id, taker, price: @price, quantity })

    // Whole rounds leave the queue in the order that it had, so only the last one moves anybody.
    keeps_place = from_last_round < last_slice
    @fill(edit pool, slot, quantity, keeps_place)

    proof one_visit(ahead, was[done..], behind, rounds, left_in_last_round)
    spec rest = after_giving(was[done], quantity)
    spec ahead = if keeps_place { ahead + rest } else { ahead }
    spec behind = if keeps_place { behind } else { behind + rest }

    left -= quantity
    left_in_last_round -= from_last_round
    slot = next
    spec done += 1
    spec at += Int(keeps_place)
  }

  proof no_rounds(was[done..])
  traded
}

// Trades some or all of an order. If any remains, it keeps its place or else goes to the back.
fn Level.fill(
  edit self,
  edit pool: Pool<Resting>,
  slot: Slot,
  quantity: Quantity,
  keeps_place: Bool,
) {
  spec was = (old self).orders()
  spec at = index_of(was, slot)
  proved require @is_in(pool)
  proved require at < was.size and quantity + Int(keeps_place) <= was[at].item.remaining
  claim @is_in(pool) and pool.differs_only_in(old pool, @price)
  claim @total == old @total - quantity and @price == old @price
  claim every id: Int {
    held(@orders(), id) == held(was, id) - (if id == was[at].item.id { Int(quantity) } else { 0 })
  }

  spec rest = after_giving(was[at], quantity)
  claim @orders()
    == if keeps_place { was[..at] + rest + was[at + 1..] } else { was[..at] + was[at + 1..] + rest }

  claim has_no_newcomer(@orders(), was)
  claim @orders().size >= was.size - 1 + Int(keeps_place)
  claim if keeps_place { @orders()[at].item.id == was[at].item.id }
  claim every i in at + 1..was.size { @orders()[i - 1 + Int(keeps_place)] == was[i] }

  order = @queue.get(pool, slot)
  if quantity == order.remaining {
    @remove(edit pool, slot)
  } else {
    @update(edit pool, slot, order.after_trading(quantity))
    prove index_of(@orders(), slot) == at
    proof held_after_move_to_back(@orders(), at)
    if not keeps_place { @queue.move_to_back(edit pool, slot) }
  }
}

// The quantity that would trade if every order in a queue gave this many slices.
spec fn all_slices(queue: [Queued], count: Int) -> Int {
  claim if count < 1 { result == 0 } else { result >= queue.size }

  queue.sum(link => slices(link.item, count))
}

// What some orders would give after their first slice, if each gave this many.
spec fn later_slices(orders: [Resting], count: Int) -> Int {
  orders.sum(order => slices(order, count) - order.visible)
}

// Returns how many whole rounds of the queue come before the round in which `quantity` is reached,
// and how much they trade.
fn Level.whole_rounds(self, pool: Pool<Resting>, quantity: Quantity) -> (Quantity, Quantity) {
  proved require @is_in(pool) and quantity <= @total
  spec rounds = result.0
  claim result.1 == all_slices(@orders(), rounds)
  claim all_slices(@orders(), rounds) <= quantity <= all_slices(@orders(), rounds + 1)
  claim rounds < Int.max_value()

  if quantity <= @visible { return (0, 0) }

  // The search may take 63 steps, so it leaves out the orders that the first round finishes.
  hiding = @hiding_orders(pool)
  var too_few = 1, in_too_few = @visible, enough = quantity  // Each round gives at least 1.
  while enough - too_few > 1 {
    invariant 1 <= too_few < enough and in_too_few == all_slices(@orders(), too_few)
    invariant in_too_few < quantity <= all_slices(@orders(), enough)

    middle = too_few + (enough - too_few) / 2
    in_middle = @visible + in_later_slices(hiding, middle)
    if in_middle < quantity {
      too_few = middle
      in_too_few = in_middle
    } else {
      enough = middle
    }
  }

  (too_few, in_too_few)
}

// Returns the orders that hide something, which are all that's left after a round of the queue.
fn Level.hiding_orders(self, pool: Pool<Resting>) -> List<Resting> {
  proved require @is_in(pool)
  claim every rounds: Int {
    rounds < 1 or all_slices(@orders(), rounds) == @visible + later_slices(result, rounds)
  }

  var hiding = List<Resting>(), slot = @queue.first
  for at in 0..@queue.size {
    invariant at == @queue.size or slot == @orders()[at].slot
    invariant every rounds: Int {
      rounds < 1
        or all_slices(@orders()[..at], rounds)
          == @orders()[..at].sum(link => link.item.visible) + later_slices(hiding, rounds)
    }

    order = @queue.get(pool, slot)
    if order.visible < order.remaining { hiding.push(order) }
    slot = @queue.after(pool, slot)
  }

  hiding
}

fn in_later_slices(orders: [Resting], count: Quantity) -> Quantity {
  proved require count >= 1 and later_slices(orders, count) <= Int.max_value()
  claim result == later_slices(orders, count)

  orders.sum(order => order.in_slices(count) - order.visible)
}

fn Level.update(edit self, edit pool: Pool<Resting>, slot: Slot, order: Resting) {
  proved require @is_in(pool) and @queue.has(slot)
  proved require order.remaining <= @orders()[index_of(@orders(), slot)].item.remaining
  claim @is_in(pool) and pool.differs_only_in(old pool, @price)
  claim @orders() == (old self).orders()
    .with_item_at(index_of((old self).orders(), slot), Link { slot, item: order })

  spec rest = @orders().without(index_of(@orders(), slot))
  proof shows_at_most_total(rest)
  was = @queue.get(pool, slot)
  @visible += order.visible - was.visible
  @total += order.remaining - was.remaining
  @queue.set(edit pool, slot, order)
}

fn Level.remove(edit self, edit pool: Pool<Resting>, slot: Slot) {
  proved require @is_in(pool) and @queue.has(slot)
  claim @is_in(pool) and pool.differs_only_in(old pool, @price)
  claim @orders() == (old self).orders().without(index_of((old self).orders(), slot))

  was = @queue.get(pool, slot)
  @visible -= was.visible
  @total -= was.remaining
  @queue.remove(edit pool, slot)

  // This step only makes the proof quicker.
  proof shows_at_most_total(@queue.links)
}
