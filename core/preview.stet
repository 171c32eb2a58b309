// Works out what an owned order would do to a side of the book, without doing it.

part of ladder

pub data Preview {
  // What it would trade.
  quantity: Quantity,
  cost: i128,
  worst_price: Price?,
  // Its owner's orders that it would reach, in order, each with all that remains of it.
  reached: List<Cancellation>,
}

pub fn Ladder.preview(
  self,
  owner: Owner,
  prevention: Prevention,
  limit: Price,
  wanted: Quantity,
  counting: Counting,
) -> Preview {
  var left = wanted, cost = i128(0), worst_price: Price? = none, reached = List<Cancellation>()
  for entry in @levels.iter().descending() {
    if left == 0 or entry.key < rank(@side, limit) { break }
    level = entry.value
    quantity = level.preview(@pool, owner, prevention, left, counting, edit reached)
    left -= quantity
    cost += i128(quantity) * i128(level.price)
    if quantity > 0 { worst_price = level.price }
    if prevention is :cancel_incoming and not reached.is_empty() { break }
  }

  Preview { quantity: wanted - left, cost, worst_price, reached }
}

// A limit that lets an order reach every price on this side.
pub fn Ladder.no_limit(self) -> Price {
  claim every price: Price { not is_better(@side, result, price) }

  if @side is :buy { Int.min_value() } else { Int.max_value() }
}
