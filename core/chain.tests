// A step names an item by its position, which wraps around.
type Step = push(u8) | remove(u8) | set(u8, u8) | move_to_back(u8)

fn Chain.listed(self) -> List<(Slot, T)> {
  var items = List<(Slot, T)>(), slot = @first
  for _ in 0..@size {
    items.push((slot, @get(slot)))
    slot = @after(slot)
  }

  items
}

test "a chain agrees with a plain list, and grows only when it's full" (steps: List<Step>) {
  var chain = Chain<u8>.new(), model = List<(Slot, u8)>(), largest_size = 0
  for step in steps {
    match step {
      :push(item) => model.push((chain.push(item), item))
      :remove(at) if model.size > 0 => chain.remove(model.remove(Int(at) % model.size).0)
      :set(at, item) if model.size > 0 => {
        edit entry = model[Int(at) % model.size]
        entry.1 = item
        chain.set(entry.0, item)
      }
      :move_to_back(at) if model.size > 0 => {
        entry = model.remove(Int(at) % model.size)
        model.push(entry)
        chain.move_to_back(entry.0)
      }
      :remove(_) | :set(_, _) | :move_to_back(_) => {}
    }

    largest_size = max(largest_size, model.size)
    expect chain.listed() == model
    expect chain.nodes.size == largest_size
  }
}

test "an item that's removed and pushed again keeps its slot" {
  var chain = Chain<u8>.new()
  for item in [u8(10), 11, 12] { _ = chain.push(item) }
  slot = each(0, 1, 2)
  chain.remove(slot)
  expect chain.push(99) == slot
  expect chain.listed().last() == (slot, 99)
}
