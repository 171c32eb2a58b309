part of resting

// The order once `count` slices have traded, or none if that finished it.
pub spec fn Resting.after_slices(self, count: Int) -> Resting? {
  if count < 1 { return self }
  remaining = @remaining - slices(self, count)
  if remaining == 0 { return none }
  Resting { ..self, visible: min(@peak, remaining), remaining }
}

// Skipping slices by arithmetic gives the same order as going through them.
pub proof fn one_more_slice(order: Resting, count: Int) {
  require count >= 0
  claim match order.after_slices(count) {
    some(now) => slices(order, count + 1) == slices(order, count) + now.visible
      and order.after_slices(count + 1) == now.next_slice()
    none =>
      slices(order, count + 1) == slices(order, count) and order.after_slices(count + 1) is none
  }
}

// `after_trading` lands in the right place within a slice.
pub proof fn trading_into_slice(order: Resting, count: Int, part: Int) {
  require count >= 0 and order.after_slices(count) is some(now) and 0 <= part < now.visible
  claim order.after_trading(slices(order, count) + part)
    == order.after_slices(count)?.within_slice(part)
}
