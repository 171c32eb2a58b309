// An order in a queue. It shows a slice of at most `peak`, and when that has traded, the next one.

part proofs/resting

import ./market { OrderId, Owner, Peak, Quantity, plain_peak }

pub type Resting {
  pub readonly id: OrderId,
  pub readonly owner: Owner?,
  pub readonly peak: Peak,
  // What's left of the current slice.
  pub readonly visible: Quantity,
  // All that's left, whether it's visible or hidden.
  pub readonly remaining: Quantity,
}
  // An order always shows something, and never more than its peak.
  claim 1 <= @visible <= min(@peak, @remaining)
  // A plain order shows all that remains of it.
  claim if @peak == plain_peak { @visible == @remaining }

pub fn Resting.new(id: OrderId, quantity: Quantity, peak: Peak, owner: Owner? = none) -> Resting {
  proved require quantity >= 1

  Resting { id, owner, peak, visible: min(quantity, peak), remaining: quantity }
}

// The order once less than all that it shows has traded.
pub spec fn Resting.within_slice(self, traded: Int) -> Resting {
  require 0 <= traded < @visible

  Resting { ..self, visible: @visible - traded, remaining: @remaining - traded }
}

// The order once all that it shows has traded, or none if that finished it.
pub spec fn Resting.next_slice(self) -> Resting? {
  hidden = @remaining - @visible
  if hidden == 0 { return none }
  Resting { ..self, visible: min(@peak, hidden), remaining: hidden }
}

// The quantity in an order's next `count` slices, starting with the current one.
pub spec fn slices(order: Resting, count: Int) -> Int {
  claim 0 <= result <= order.remaining
  claim count < 1 or result >= max(order.visible, min(count, order.remaining))

  if count < 1 {
    0
  } else {
    min(order.visible + (count - 1) * order.peak, order.remaining)
  }
}

pub fn Resting.in_slices(self, count: Quantity) -> Quantity {
  claim result == slices(self, count)

  if count == 0 { return 0 }
  Int(min(i128(@visible) + i128(count - 1) * i128(@peak), i128(@remaining)))
}

// Returns the order once it has traded some of its quantity, which may be many slices.
pub fn Resting.after_trading(self, quantity: Quantity) -> Resting {
  proved require quantity < @remaining

  remaining = @remaining - quantity
  if quantity < @visible {
    return Resting { ..self, visible: @visible - quantity, remaining }
  }

  gone_from_slice = (quantity - @visible) % @peak
  Resting { ..self, visible: min(@peak - gone_from_slice, remaining), remaining }
}

// Returns the order with some of its quantity canceled. What's hidden goes first.
pub fn Resting.after_canceling(self, quantity: Quantity) -> Resting {
  proved require quantity < @remaining

  remaining = @remaining - quantity
  Resting { ..self, visible: min(@visible, remaining), remaining }
}
