part of level

// Moving an order to the back doesn't change how much the queue holds of any order.
proof fn held_after_move_to_back(queue: [Queued], at: Int) {
  require 0 <= at < queue.size
  claim every id: Int { held(queue.without(at) + [queue[at]], id) == held(queue, id) }
}

// A queue shows no more than it holds, and holds something unless it's empty.
proof fn shows_at_most_total(queue: [Queued]) {
  claim 0 <= queue.sum(link => link.item.visible) <= queue.sum(link => link.item.remaining)
  claim (queue.sum(link => link.item.remaining) == 0) == queue.is_empty()
}

// The rest of this file shows that `Level.trade`, which visits each order once, leaves the queue
// that trading a slice at a time would.

// What's left of an order once it has given some quantity in a single trade.
spec fn after_giving(link: Queued, quantity: Int) -> [Queued] {
  if 0 <= quantity < link.item.remaining {
    in_slot(link.slot, link.item.after_trading(quantity))
  } else {
    []
  }
}

// A queue once each of its orders has given this many slices.
spec fn after_rounds(queue: [Queued], rounds: Int) -> [Queued] {
  opaque

  front = queue.first() else return []
  in_slot(front.slot, front.item.after_slices(rounds)) + after_rounds(queue[1..], rounds)
}

proof fn no_rounds(queue: [Queued]) { claim after_rounds(queue, 0) == queue }

// An order at the front gives its slice of a round, and goes to the back.
proof fn one_turn(link: Queued, rounds: Int, rest: [Queued], more: Int) {
  require rounds >= 0 and more >= 0

  spec order = link.item
  spec slice = slices(order, rounds + 1) - slices(order, rounds)
  claim slice >= 0
  claim after_serving(in_slot(link.slot, order.after_slices(rounds)) + rest, slice + more)
    == after_serving(rest + in_slot(link.slot, order.after_slices(rounds + 1)), more)
}

// Each order in turn does that.
proof fn one_round(queue: [Queued], rounds: Int, behind: [Queued], more: Int) {
  require rounds >= 0 and more >= 0
  decreases queue.size

  spec round = all_slices(queue, rounds + 1) - all_slices(queue, rounds)
  claim round >= 0
  claim after_serving(after_rounds(queue, rounds) + behind, round + more)
    == after_serving(behind + after_rounds(queue, rounds + 1), more)

  if queue.first() is some(front) {
    spec rest = queue[1..]
    spec moved = in_slot(front.slot, front.item.after_slices(rounds + 1))
    one_round(rest, rounds, behind + moved, more)
    spec later = all_slices(rest, rounds + 1) - all_slices(rest, rounds) + more
    one_turn(front, rounds, after_rounds(rest, rounds) + behind, later)
  }
}

// So whole rounds can be skipped.
proof fn skipping_rounds(queue: [Queued], rounds: Int, more: Int) {
  require rounds >= 0 and more >= 0
  decreases rounds
  claim after_serving(queue, all_slices(queue, rounds) + more)
    == after_serving(after_rounds(queue, rounds), more)

  if rounds == 0 {
    no_rounds(queue)
  } else {
    one_round(queue, rounds - 1, [], more)
    skipping_rounds(
      queue,
      rounds - 1,
      all_slices(queue, rounds) - all_slices(queue, rounds - 1) + more,
    )
  }
}

// The first of those that are waiting makes its one trade, with `left` to go in the last round.
proof fn one_visit(ahead: [Queued], waiting: [Queued], behind: [Queued], rounds: Int, left: Int) {
  require rounds >= 0 and left >= 0 and not waiting.is_empty() and (ahead.is_empty() or left == 0)

  spec order = waiting[0].item
  spec slice = slices(order, rounds + 1) - slices(order, rounds)
  spec rest = after_giving(waiting[0], slices(order, rounds) + min(slice, left))
  spec later = after_rounds(waiting[1..], rounds)
  claim after_serving(ahead + after_rounds(waiting, rounds) + behind, left)
    == if left < slice {
      after_serving(ahead + rest + later + behind, 0)
    } else {
      after_serving(ahead + later + (behind + rest), left - slice)
    }

  // After the whole rounds, the order is at the start of a slice, and may get no further.
  one_more_slice(order, rounds)
  if left < slice {
    trading_into_slice(order, rounds, left)
    if left == 0 {
      // The last round doesn't reach it.
      prove rest == in_slot(waiting[0].slot, order.after_slices(rounds))
    }
  } else {
    prove rest == in_slot(waiting[0].slot, order.after_slices(rounds + 1))

    // It gives its whole slice of the last round, which is an ordinary turn.
    one_turn(waiting[0], rounds, later + behind, left - slice)
  }
}
