// One side of the book: its levels, in order of price.

import sorted { SortedMap }
import ./chain { Slot }
import ./level { Level }
import ./market {
  Counting, DepthLevel, OrderId, Price, Quantity, QueuePosition, Quote, Side, Trade,
}
import ./resting { Resting }

// The levels are keyed by `rank`, and none of them is empty.
pub type Ladder { pub readonly side: Side, levels: SortedMap<Int, Level> }

// Returns a number that's higher for a better price. That puts the busiest levels at the end of
// the map, where it's cheapest to add and remove them. Unlike `-price`, it can't overflow.
fn rank(side: Side, price: Price) -> Int {
  match side {
    :buy => price
    :sell => -1 - price
  }
}

pub fn Ladder.new(side: Side) -> Ladder { Ladder { side, levels: SortedMap.new() } }

// Returns all that rests at a price, including what's hidden.
pub fn Ladder.total_at(self, price: Price) -> Quantity {
  @levels.get(rank(@side, price))?.total else 0
}

pub fn Ladder.position(self, price: Price, slot: Slot) -> QueuePosition {
  level = @levels.get(rank(@side, price)) else panic("a resting order's price has a level")
  level.position(slot)
}

// Puts an order at the back of the queue at its price, and returns its slot there.
pub fn Ladder.add(edit self, price: Price, order: Resting) -> Slot {
  key = rank(@side, price)
  if edit @levels.get(key) is some(level) { return level.add(order) }

  var level = Level.new(price)
  slot = level.add(order)
  _ = @levels.put(key, level)
  slot
}

// Takes some or all of a resting order's quantity away.
pub fn Ladder.reduce(edit self, price: Price, slot: Slot, amount: Quantity) {
  key = rank(@side, price)
  edit level = @levels.get(key) else panic("a resting order's price has a level")
  level.reduce(slot, amount)
  if level.total == 0 { _ = @levels.remove(key) }
}

// Trades as much of `wanted` as rests at `limit` or better, best price first, and returns how much
// that was.
pub fn Ladder.trade(
  edit self,
  taker: OrderId,
  limit: Price,
  wanted: Quantity,
  edit trades: List<Trade>,
) -> Quantity {
  var left = wanted
  while left > 0 {
    key = @levels.last()?.key else break
    if key < rank(@side, limit) { break }

    edit level = @levels.get(key) else panic("the last key is in the map")
    left -= level.trade(taker, left, edit trades)
    if level.total == 0 { _ = @levels.remove(key) }
  }

  wanted - left
}

// Whether at least `wanted` rests at `limit` or better, including what's hidden.
pub fn Ladder.can_fill(self, limit: Price, wanted: Quantity) -> Bool {
  var left = wanted
  for entry in @levels.iter().descending() {
    if left == 0 or entry.key < rank(@side, limit) { break }
    left -= min(left, entry.value.total)
  }

  left == 0
}

// Prices the best `wanted` of this side, or returns none if the cost doesn't fit in 64 bits.
pub fn Ladder.quote(self, wanted: Quantity, counting: Counting) -> Quote? {
  // Negative and positive prices can cancel out, so only the final cost has to fit.
  var left = wanted, cost = i128(0), worst_price: Price? = none
  for entry in @levels.iter().descending() {
    if left == 0 { break }
    level = entry.value
    quantity = min(left, if counting is :with_hidden { level.total } else { level.visible })
    left -= quantity
    cost += i128(quantity) * i128(level.price)
    worst_price = level.price
  }

  Quote { quantity: wanted - left, cost: try Int.of(cost), worst_price }
}

// Returns the best `count` levels, best first, or all of them if there are fewer.
pub fn Ladder.depth(self, count: Int) -> List<DepthLevel> {
  var depth = List<DepthLevel>()
  for entry in @levels.iter().descending() {
    if depth.size >= count { break }
    level = entry.value
    depth.push(DepthLevel {
      price: level.price,
      visible: level.visible,
      orders: level.order_count(),
    })
  }

  depth
}
