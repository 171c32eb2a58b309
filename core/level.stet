// The queue of orders that rest at one price.

import ./chain { Chain, Slot }
import ./market { OrderId, Price, Quantity, QueuePosition, Trade }
import ./resting { Resting }

pub type Level {
  pub readonly price: Price,
  queue: Chain<Resting>,
  // What the orders in the queue show, and all that remains of them.
  pub readonly visible: Quantity,
  pub readonly total: Quantity,
}

pub fn Level.new(price: Price) -> Level {
  Level { price, queue: Chain.new(), visible: 0, total: 0 }
}

pub fn Level.order_count(self) -> Size { @queue.size }

// This takes a step for each order that's ahead.
pub fn Level.position(self, slot: Slot) -> QueuePosition {
  var visible_ahead = 0, ahead = @queue.first
  for orders_ahead in 0..@queue.size {
    visible = @queue.get(ahead).visible
    if ahead == slot {
      return QueuePosition { orders_ahead, visible_ahead, visible }
    }

    visible_ahead += visible
    ahead = @queue.after(ahead)
  }

  panic("a resting order is in its queue")
}

// Puts an order at the back of the queue. It keeps the slot that's returned for as long as it
// rests.
pub fn Level.add(edit self, order: Resting) -> Slot {
  @total += order.remaining
  @visible += order.visible
  @queue.push(order)
}

// Takes some or all of an order's quantity away. If any remains, the order keeps its place.
pub fn Level.reduce(edit self, slot: Slot, amount: Quantity) {
  order = @queue.get(slot)
  if amount == order.remaining {
    @remove(slot)
  } else {
    @update(slot, order.after_canceling(amount))
  }
}

// Trades as much of `wanted` as the level has, and returns how much that was.
//
// The result is as if the front order traded its slice, and went to the back to show its next,
// over and over. But that could take a step for each unit, so this works out how many whole rounds
// of the queue there would be, and then visits each order once, to make a single trade with it.
pub fn Level.trade(
  edit self,
  taker: OrderId,
  wanted: Quantity,
  edit trades: List<Trade>,
) -> Quantity {
  traded = min(wanted, @total)
  rounds = @whole_rounds(traded)
  var left = traded, left_in_last_round = traded - @in_rounds(rounds), slot = @queue.first
  while left > 0 {
    order = @queue.get(slot)
    next = @queue.after(slot)
    from_whole_rounds = order.in_slices(rounds)
    last_slice = order.in_slices(rounds + 1) - from_whole_rounds
    from_last_round = min(last_slice, left_in_last_round)
    quantity = from_whole_rounds + from_last_round
    trades.push(Trade { maker: order.id, taker, price: @price, quantity })

    // Whole rounds leave the queue in the order that it had, so only the last one moves anybody.
    if quantity == order.remaining {
      @remove(slot)
    } else {
      @update(slot, order.after_trading(quantity))
      if from_last_round == last_slice { @queue.move_to_back(slot) }
    }

    left -= quantity
    left_in_last_round -= from_last_round
    slot = next
  }

  traded
}

// Returns how many whole rounds of the queue come before the round in which `quantity` is reached.
fn Level.whole_rounds(self, quantity: Quantity) -> Quantity {
  if quantity <= @visible { return 0 }

  var too_few = 1, enough = quantity  // Each round gives at least 1.
  while enough - too_few > 1 {
    middle = too_few + (enough - too_few) / 2
    if @in_rounds(middle) < quantity { too_few = middle } else { enough = middle }
  }

  too_few
}

// Returns the quantity that would trade if every order gave this many slices.
fn Level.in_rounds(self, rounds: Quantity) -> Quantity {
  if rounds == 0 { return 0 }

  var sum = 0, slot = @queue.first
  for _ in 0..@queue.size {
    sum += @queue.get(slot).in_slices(rounds)
    slot = @queue.after(slot)
  }

  sum
}

fn Level.update(edit self, slot: Slot, order: Resting) {
  was = @queue.get(slot)
  @visible += order.visible - was.visible
  @total += order.remaining - was.remaining
  @queue.set(slot, order)
}

fn Level.remove(edit self, slot: Slot) {
  was = @queue.get(slot)
  @visible -= was.visible
  @total -= was.remaining
  @queue.remove(slot)
}
