part of level

// Moving an order to the back doesn't change how much the queue holds of any order.
proof fn held_after_move_to_back(queue: [Queued], at: Int) {
  require 0 <= at < queue.size
  claim every id: Int { held(queue.without(at) + [queue[at]], id) == held(queue, id) }
}

// A queue shows no more than it holds, and holds something unless it's empty.
proof fn shows_at_most_total(queue: [Queued]) {
  claim 0 <= queue.sum(link => link.item.visible) <= queue.sum(link => link.item.remaining)
  claim (queue.sum(link => link.item.remaining) == 0) == queue.is_empty()
}
