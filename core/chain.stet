// Doubly linked lists, which share one array. An item stays in its slot until it's removed, so
// whoever remembers the slot can reach or remove the item in constant time. A slot that one chain
// gives up can go to any other, so the array only grows to the most items that there are at once.

pub type Slot = Size

type Node<T: Plain> {
  item: T,
  // A chain's first `previous` and last `next` mean nothing. A vacant node's `next` is the next
  // vacant slot.
  previous: Slot,
  next: Slot,
  // The name of the chain that it's in, or none if it's vacant.
  chain_name: ProofOnly<Int?>,
}

pub data Link<T: Plain> { slot: Slot, item: T }

// Where some chains keep their items.
pub type Pool<T: Plain> {
  nodes: List<Node<T>> = [],
  vacancies: Size = 0,
  // This means nothing while there are no vacancies.
  first_vacant: Slot = 0,
  // The vacant slots, with `first_vacant` last.
  vacant: ProofOnly<List<Slot>> = proof_only([]),
}
  // No chain has a vacant slot, and each is listed once.
  claim every slot in @vacant { @nodes.get(slot) is some(node) and node.chain_name is none }
  claim every j in 0..@vacant.size {
    every i in 0..j { @vacant[i] != @vacant[j] }
  }
  // The real fields agree with that list.
  claim @vacant.size == @vacancies
  claim @vacant.size == 0 or @vacant[@vacant.size - 1] == @first_vacant
  claim every i in 1..@vacant.size { @nodes.get(@vacant[i])?.next == @vacant[i - 1] }

pub type Chain<T: Plain> {
  // What tells it from the other chains in its pool.
  pub readonly name: ProofOnly<Int>,
  pub readonly size: Size = 0,
  // These two mean nothing while the chain is empty.
  pub readonly first: Slot = 0,
  last: Slot = 0,
  // What the chain holds, from front to back. Each method's claims say what it does to this list.
  pub readonly links: ProofOnly<List<Link<T>>> = proof_only([]),
}
  claim @links.size == @size and has_distinct_slots(@links)
  claim @size == 0 or (@links[0].slot == @first and @links[@size - 1].slot == @last)

// Whether a pool's nodes hold a chain's items, and link them in order.
pub spec fn Chain.is_in(self, pool: Pool<T>) -> Bool {
  (every link in @links {
    pool.nodes.get(link.slot) is some(node)
      and node.chain_name == @name
      and identical(node.item, link.item)
  })
    and every i in 1..@links.size {
      pool.nodes.get(@links[i - 1].slot)?.next == @links[i].slot
        and pool.nodes.get(@links[i].slot)?.previous == @links[i - 1].slot
    }
}

// Whether a pool still holds every chain that it did, apart from the one with this name.
pub spec fn Pool.differs_only_in(self, earlier: Pool<T>, name: Int) -> Bool {
  every other: Chain<T> {
    if other.name != name and other.is_in(earlier) { other.is_in(self) }
  }
}

pub spec fn has_distinct_slots<T: Plain>(links: [Link<T>]) -> Bool {
  every j in 0..links.size {
    every i in 0..j { links[i].slot != links[j].slot }
  }
}

// The position of a slot among the links, or their number if it isn't in use.
pub spec fn index_of<T: Plain>(links: [Link<T>], slot: Int) -> Int {
  claim 0 <= result <= links.size
  claim result == links.size or links[result].slot == slot
  claim every i in 0..result { links[i].slot != slot }

  links.find_where(link => link.slot == slot) else links.size
}

pub spec fn Chain.has(self, slot: Int) -> Bool { index_of(@links, slot) < @links.size }

pub fn Pool.new() -> Pool<T> { Pool {} }

pub fn Chain.new(name: Int) -> Chain<T> {
  claim result.name == name and result.size == 0

  Chain { name: proof_only(name) }
}

pub fn Chain.get(self, pool: Pool<T>, slot: Slot) -> T {
  proved require @is_in(pool) and @has(slot)
  claim identical(result, @links[index_of(@links, slot)].item)

  pool.nodes[slot].item
}

pub fn Chain.set(edit self, edit pool: Pool<T>, slot: Slot, item: T) {
  proved require @is_in(pool) and @has(slot)
  spec at = index_of(old @links, slot)
  claim identical(@links, (old @links).with_item_at(at, Link { slot, item }))
  claim @is_in(pool) and pool.differs_only_in(old pool, @name)

  pool.nodes[slot].item = item
  @links = proof_only(@links.with_item_at(at, Link { slot, item }))
}

// Returns the slot after this one. After the last, the answer means nothing, so count the steps.
pub fn Chain.after(self, pool: Pool<T>, slot: Slot) -> Slot {
  proved require @is_in(pool) and @has(slot)
  spec at = index_of(@links, slot)
  claim if at + 1 < @size { result == @links[at + 1].slot }

  pool.nodes[slot].next
}

// Adds an item at the back, and returns its slot.
pub fn Chain.push(edit self, edit pool: Pool<T>, item: T) -> Slot {
  proved require @is_in(pool)
  claim identical(@links, old @links + [Link { slot: result, item }])
  claim if old pool.vacancies > 0 { result == old pool.first_vacant }
  claim @is_in(pool) and pool.differs_only_in(old pool, @name)

  node = Node { item, previous: @last, next: 0, chain_name: proof_only(some(@name)) }
  var slot = pool.nodes.size
  if pool.vacancies > 0 {
    slot = pool.first_vacant
    pool.first_vacant = pool.nodes[slot].next
    pool.vacancies -= 1
    pool.nodes[slot] = node
    pool.vacant = proof_only(pool.vacant[..pool.vacant.size - 1])
  } else {
    pool.nodes.push(node)
  }

  if @size == 0 { @first = slot } else { pool.nodes[@last].next = slot }
  @last = slot
  @size += 1
  @links = proof_only(@links + [Link { slot, item }])
  slot
}

// Removes the item in a slot. The pool's next push reuses that slot.
pub fn Chain.remove(edit self, edit pool: Pool<T>, slot: Slot) {
  proved require @is_in(pool) and @has(slot)
  spec at = index_of(old @links, slot)
  claim identical(@links, (old @links).without(at))
  claim pool.vacancies > 0 and pool.first_vacant == slot
  claim @is_in(pool) and pool.differs_only_in(old pool, @name)

  previous = pool.nodes[slot].previous
  next = pool.nodes[slot].next
  if slot == @first { @first = next } else { pool.nodes[previous].next = next }
  if slot == @last { @last = previous } else { pool.nodes[next].previous = previous }
  @size -= 1
  @links = proof_only(@links.without(at))

  pool.nodes[slot].next = pool.first_vacant
  pool.nodes[slot].chain_name = proof_only(none)
  pool.first_vacant = slot
  pool.vacancies += 1
  pool.vacant = proof_only(pool.vacant + [slot])
}

// Moves an item to the back. It keeps its slot.
pub fn Chain.move_to_back(edit self, edit pool: Pool<T>, slot: Slot) {
  proved require @is_in(pool) and @has(slot)
  spec at = index_of(old @links, slot)
  claim identical(@links, (old @links).without(at) + [(old @links)[at]])
  claim @is_in(pool) and pool.differs_only_in(old pool, @name)

  item = @get(pool, slot)
  @remove(edit pool, slot)
  _ = @push(edit pool, item)
}
