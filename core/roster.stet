// A set of orders, filed by owner, so that one owner's can be listed without reading the others.

import sorted { SortedMap }
import ./market { OrderId, Owner }

pub type Roster { orders: SortedMap<(Owner, OrderId), ()> }
  claim @orders.is_valid()

pub spec fn Roster.has(self, owner: Owner, id: OrderId) -> Bool {
  any entry in @orders.entries() { entry.key.0 == owner and entry.key.1 == id }
}

pub fn Roster.new() -> Roster {
  claim every owner: Owner, id: OrderId { not result.has(owner, id) }

  Roster { orders: SortedMap.new() }
}

pub fn Roster.add(edit self, owner: Owner, id: OrderId) {
  claim every whose: Owner, other: OrderId {
    @has(whose, other) == ((old self).has(whose, other) or (whose == owner and other == id))
  }

  _ = @orders.put((owner, id), ())
}

pub fn Roster.remove(edit self, owner: Owner, id: OrderId) {
  claim every whose: Owner, other: OrderId {
    @has(whose, other) == ((old self).has(whose, other) and (whose != owner or other != id))
  }

  _ = @orders.remove((owner, id))
}

// Returns an owner's orders, lowest first.
pub fn Roster.orders_of(self, owner: Owner) -> List<OrderId> {
  claim every id: OrderId { result.has(id) == @has(owner, id) }
  claim every j in 0..result.size {
    every i in 0..j { result[i] < result[j] }
  }

  own = @orders.iter().at_least((owner, Int.min_value())).at_most((owner, Int.max_value()))
  own.map((key, _) => key.1)
}
