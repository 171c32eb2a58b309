// A doubly linked list, stored in one array. An item stays in its slot until it's removed, so
// whoever remembers the slot can reach or remove the item in constant time.

pub type Slot = Size

// The first node's `previous` and the last node's `next` mean nothing. A vacant node's `next` is
// the next vacant slot.
type Node<T: Plain> { item: T, previous: Slot, next: Slot }

pub data Link<T: Plain> { slot: Slot, item: T }

pub type Chain<T: Plain> {
  nodes: List<Node<T>> = [],
  pub readonly size: Size = 0,
  // These two mean nothing while the chain is empty.
  pub readonly first: Slot = 0,
  last: Slot = 0,
  // This means nothing while every node is in use.
  first_vacant: Slot = 0,
  // What the chain holds, from front to back. Each method's claims say what it does to this list.
  pub readonly links: ProofOnly<List<Link<T>>> = proof_only([]),
  // The vacant slots, with `first_vacant` last.
  vacant: ProofOnly<List<Slot>> = proof_only([]),
}
  // Each slot is in use or vacant, and is listed once.
  claim @links.size == @size and @size + @vacant.size == @nodes.size
  claim has_distinct_slots(@links)
  claim every j in 0..@vacant.size {
    every i in 0..j { @vacant[i] != @vacant[j] }
  }
  claim every slot in @vacant {
    slot < @nodes.size and every link in @links { link.slot != slot }
  }
  // The real fields agree with those lists.
  claim every link in @links {
    @nodes.get(link.slot) is some(node) and identical(node.item, link.item)
  }
  claim @size == 0 or (@links[0].slot == @first and @links[@size - 1].slot == @last)
  claim every i in 1..@links.size {
    @nodes.get(@links[i - 1].slot)?.next == @links[i].slot
      and @nodes.get(@links[i].slot)?.previous == @links[i - 1].slot
  }
  claim @vacant.size == 0 or @vacant[@vacant.size - 1] == @first_vacant
  claim every i in 1..@vacant.size { @nodes.get(@vacant[i])?.next == @vacant[i - 1] }

pub spec fn has_distinct_slots<T: Plain>(links: [Link<T>]) -> Bool {
  every j in 0..links.size {
    every i in 0..j { links[i].slot != links[j].slot }
  }
}

// The position of a slot among the links, or their number if it isn't in use.
pub spec fn index_of<T: Plain>(links: [Link<T>], slot: Int) -> Int {
  claim 0 <= result <= links.size
  claim result == links.size or links[result].slot == slot
  claim every i in 0..result { links[i].slot != slot }

  links.find_where(link => link.slot == slot) else links.size
}

pub spec fn Chain.has(self, slot: Int) -> Bool { index_of(@links, slot) < @links.size }

pub fn Chain.new() -> Chain<T> {
  claim result.size == 0

  Chain {}
}

pub fn Chain.get(self, slot: Slot) -> T {
  proved require @has(slot)
  claim identical(result, @links[index_of(@links, slot)].item)

  @nodes[slot].item
}

pub fn Chain.set(edit self, slot: Slot, item: T) {
  proved require @has(slot)
  spec at = index_of(old @links, slot)
  claim identical(@links, (old @links).with_item_at(at, Link { slot, item }))

  @nodes[slot].item = item
  @links = proof_only(@links.with_item_at(at, Link { slot, item }))
}

// Returns the slot after this one. After the last, the answer means nothing, so count the steps.
pub fn Chain.after(self, slot: Slot) -> Slot {
  proved require @has(slot)
  spec at = index_of(@links, slot)
  claim if at + 1 < @size { result == @links[at + 1].slot }

  @nodes[slot].next
}

// Adds an item at the back, and returns its slot.
pub fn Chain.push(edit self, item: T) -> Slot {
  claim identical(@links, old @links + [Link { slot: result, item }])
  claim if old @size < old @nodes.size { result == old @first_vacant }

  node = Node { item, previous: @last, next: 0 }
  var slot = @nodes.size
  if @size < @nodes.size {
    slot = @first_vacant
    @first_vacant = @nodes[slot].next
    @nodes[slot] = node
    @vacant = proof_only(@vacant[..@vacant.size - 1])
  } else {
    @nodes.push(node)
  }

  if @size == 0 { @first = slot } else { @nodes[@last].next = slot }
  @last = slot
  @size += 1
  @links = proof_only(@links + [Link { slot, item }])
  slot
}

// Removes the item in a slot. The next push reuses that slot.
pub fn Chain.remove(edit self, slot: Slot) {
  proved require @has(slot)
  spec at = index_of(old @links, slot)
  claim identical(@links, (old @links).without(at))
  claim @size < @nodes.size and @first_vacant == slot

  previous = @nodes[slot].previous
  next = @nodes[slot].next
  if slot == @first { @first = next } else { @nodes[previous].next = next }
  if slot == @last { @last = previous } else { @nodes[next].previous = previous }
  @nodes[slot].next = @first_vacant
  @first_vacant = slot
  @size -= 1
  @links = proof_only(@links.without(at))
  @vacant = proof_only(@vacant + [slot])
}

// Moves an item to the back. It keeps its slot.
pub fn Chain.move_to_back(edit self, slot: Slot) {
  proved require @has(slot)
  spec at = index_of(old @links, slot)
  claim identical(@links, (old @links).without(at) + [(old @links)[at]])

  item = @get(slot)
  @remove(slot)
  _ = @push(item)
}
