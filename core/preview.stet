// Works out what an owned order would do to a side of the book, without doing it.

part of ladder

pub data Preview {
  // What it would trade.
  tally: Tally,
  // Its owner's orders that it would reach, in order, each with all that remains of it.
  reached: List<Cancellation>,
}

// The owner's orders that an order comes to with quantity left, if it passes over each.
pub spec fn Ladder.reached(self, owner: Owner?, limit: Price, wanted: Int) -> [Cancellation] {
  whose = owner else return []
  reached_from(@levels.entries(), rank(@side, limit), whose, wanted)
}

spec fn reached_from(
  entries: [Entry<Int, Level>],
  lowest_key: Int,
  owner: Owner,
  wanted: Int,
) -> [Cancellation] {
  if wanted <= 0 or entries.is_empty() or entries[entries.size - 1].key < lowest_key { return [] }
  best = entries[entries.size - 1].value.orders()
  left = wanted - foreign(best, owner, :with_hidden)
  reached_in(best, owner, wanted)
    + reached_from(entries[..entries.size - 1], lowest_key, owner, left)
}

// The most that an order with this owner and choice can get at `limit` or better.
pub spec fn Ladder.available_to(self, owner: Owner?, prevention: Prevention, limit: Price) -> Int {
  whose = owner else return @available(limit)
  offered_from(@levels.entries(), rank(@side, limit), whose, prevention, :with_hidden)
}

spec fn offered_from(
  entries: [Entry<Int, Level>],
  lowest_key: Int,
  owner: Owner,
  prevention: Prevention,
  counting: Counting,
) -> Int {
  claim result >= 0

  if entries.is_empty() or entries[entries.size - 1].key < lowest_key { return 0 }
  best = entries[entries.size - 1].value.orders()
  here = offered(best, owner, prevention, counting)
  if stops_at(best, owner, prevention) { return here }
  here + offered_from(entries[..entries.size - 1], lowest_key, owner, prevention, counting)
}

// The best `wanted` that an order with this owner and choice can get, or all of it if there's less.
pub spec fn Ladder.deal_for(
  self,
  owner: Owner?,
  prevention: Prevention,
  wanted: Int,
  counting: Counting,
) -> Deal {
  whose = owner else return @best_deal(wanted, counting)
  owned_deal_in(@levels.entries(), whose, prevention, wanted, counting)
}

spec fn owned_deal_in(
  entries: [Entry<Int, Level>],
  owner: Owner,
  prevention: Prevention,
  wanted: Int,
  counting: Counting,
) -> Deal {
  if wanted <= 0 or entries.is_empty() { return no_deal() }
  best = entries[entries.size - 1].value
  quantity = min(wanted, offered(best.orders(), owner, prevention, counting))
  here = if quantity > 0 { deal_at(best.price, quantity) } else { no_deal() }
  if stops_at(best.orders(), owner, prevention) { return here }
  here.then(
    owned_deal_in(entries[..entries.size - 1], owner, prevention, wanted - quantity, counting)
  )
}

// This takes a step for each order that the owner's order would meet.
pub fn Ladder.preview(
  self,
  owner: Owner,
  prevention: Prevention,
  limit: Price,
  wanted: Quantity,
  counting: Counting,
) -> Preview {
  spec lowest = rank(@side, limit)
  spec most = offered_from(@levels.entries(), lowest, owner, prevention, counting)
  spec deal = @deal_for(owner, prevention, wanted, counting)
  spec all_reached = @reached(owner, limit, wanted)
  claim if counting is :with_hidden {
    result.tally.quantity() == min(wanted, @available_to(owner, prevention, limit))
  }

  claim if counting is :with_hidden {
    match prevention {
      :cancel_resting => result.reached == all_reached
      :cancel_incoming => result.reached.is_empty() == all_reached.is_empty()
    }
  }

  claim if limit == @no_limit() { deal == result.tally.deal() }

  var tally = Tally.new(wanted), reached = List<Cancellation>()
  for entry in @levels.iter().descending() {
    invariant tally.wanted == wanted
    invariant _rest.is_valid() and _rest.is_reversed()
    invariant every later in _rest.entries() { later.value.is_in(@pool) }
    invariant min(wanted, most)
      == wanted
        - tally.left
        + min(tally.left, offered_from(_rest.entries(), lowest, owner, prevention, counting))
    invariant deal
      == tally.deal().then(owned_deal_in(_rest.entries(), owner, prevention, tally.left, counting))
    invariant prevention is :cancel_resting or reached.is_empty()
    invariant if counting is :with_hidden {
      all_reached == reached + reached_from(_rest.entries(), lowest, owner, tally.left)
    }

    if tally.left == 0 or entry.key < rank(@side, limit) { break }
    level = entry.value
    proof reaching_first(level.orders(), owner, tally.left)
    quantity = level.preview(@pool, owner, prevention, tally.left, counting, edit reached)

    // A price at which the owner gets nothing mustn't become its worst.
    if quantity > 0 { tally.add(level.price, quantity) }
    if prevention is :cancel_incoming and not reached.is_empty() { break }
  }

  Preview { tally, reached }
}

// A limit that lets an order reach every price on this side.
fn Ladder.no_limit(self) -> Price {
  claim every price: Price { not is_better(@side, result, price) }

  if @side is :buy { Int.min_value() } else { Int.max_value() }
}
