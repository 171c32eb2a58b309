// A doubly linked list, stored in one array. An item stays in its slot until it's removed, so
// whoever remembers the slot can reach or remove the item in constant time.

pub type Slot = Size

// The first node's `previous` and the last node's `next` mean nothing. A vacant node's `next` is
// the next vacant slot.
type Node<T: Plain> { item: T, previous: Slot, next: Slot }

pub type Chain<T: Plain> {
  nodes: List<Node<T>> = [],
  pub readonly size: Size = 0,
  // These two mean nothing while the chain is empty.
  pub readonly first: Slot = 0,
  last: Slot = 0,
  // This means nothing while every node is in use.
  first_vacant: Slot = 0,
}

pub fn Chain.new() -> Chain<T> { Chain {} }

pub fn Chain.get(self, slot: Slot) -> T { @nodes[slot].item }

pub fn Chain.set(edit self, slot: Slot, item: T) { @nodes[slot].item = item }

// Returns the slot after this one. After the last, the answer means nothing, so count the steps.
pub fn Chain.after(self, slot: Slot) -> Slot { @nodes[slot].next }

// Adds an item at the back, and returns its slot.
pub fn Chain.push(edit self, item: T) -> Slot {
  node = Node { item, previous: @last, next: 0 }
  var slot = @nodes.size
  if @size < @nodes.size {
    slot = @first_vacant
    @first_vacant = @nodes[slot].next
    @nodes[slot] = node
  } else {
    @nodes.push(node)
  }

  if @size == 0 { @first = slot } else { @nodes[@last].next = slot }
  @last = slot
  @size += 1
  slot
}

// Removes the item in a slot. The next push reuses that slot.
pub fn Chain.remove(edit self, slot: Slot) {
  previous = @nodes[slot].previous
  next = @nodes[slot].next
  if slot == @first { @first = next } else { @nodes[previous].next = next }
  if slot == @last { @last = previous } else { @nodes[next].previous = previous }
  @nodes[slot].next = @first_vacant
  @first_vacant = slot
  @size -= 1
}

// Moves an item to the back. It keeps its slot.
pub fn Chain.move_to_back(edit self, slot: Slot) {
  item = @get(slot)
  @remove(slot)
  _ = @push(item)
}
