// The terms for what an owned order does at one price. None of this is compiled.

part proofs/reach

import ./market { Cancellation, Counting, Owner, Prevention, Trade }
import ./rules { Queued, after_serving, counted, in_slot, is_in_queue_order, others }

// The owner's orders that an order for `wanted` comes to with quantity left, if it passes over
// each. Any other order gives what it shows, and is then finished or behind them all.
pub spec fn reached_in(queue: [Queued], owner: Owner, wanted: Int) -> [Cancellation] {
  if wanted <= 0 or queue.is_empty() { return [] }
  front = queue[0].item
  if front.owner != owner { return reached_in(queue[1..], owner, wanted - front.visible) }
  [Cancellation { id: front.id, quantity: front.remaining }] + reached_in(queue[1..], owner, wanted)
}

// How much of a queue isn't this owner's.
pub spec fn foreign(queue: [Queued], owner: Owner, counting: Counting) -> Int {
  claim result >= 0

  match counting {
    :with_hidden =>
      queue.sum(link => if link.item.owner == owner { 0 } else { Int(link.item.remaining) })
    :visible_only =>
      queue.sum(link => if link.item.owner == owner { 0 } else { Int(link.item.visible) })
  }
}

// What's shown ahead of the owner's first order, or none if it has no order here.
pub spec fn shown_before(queue: [Queued], owner: Owner) -> Int? {
  claim if result is some(shown) { shown >= 0 }

  if queue.is_empty() { return none }
  if queue[0].item.owner == owner { return 0 }
  later = shown_before(queue[1..], owner) else return none
  queue[0].item.visible + later
}

// Whether an owned order can get no further than this queue.
pub spec fn stops_at(queue: [Queued], owner: Owner, prevention: Prevention) -> Bool {
  prevention is :cancel_incoming and shown_before(queue, owner) is not none
}

// The most that an owned order can get from a queue.
pub spec fn offered(
  queue: [Queued],
  owner: Owner,
  prevention: Prevention,
  counting: Counting,
) -> Int {
  claim result >= 0

  if prevention is :cancel_incoming and shown_before(queue, owner) is some(shown) { return shown }
  foreign(queue, owner, counting)
}

pub spec fn is_listed(canceled: [Cancellation], id: Int) -> Bool {
  any cancellation in canceled { cancellation.id == id }
}

// A queue without the orders that were canceled.
pub spec fn apart_from(queue: [Queued], canceled: [Cancellation]) -> [Queued] {
  opaque

  claim if canceled.is_empty() or queue.is_empty() { result == queue }

  if queue.is_empty() { return [] }
  rest = apart_from(queue[1..], canceled)
  if is_listed(canceled, queue[0].item.id) { rest } else { [queue[0]] + rest }
}
