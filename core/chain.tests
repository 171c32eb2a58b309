// A step names an item by its position, which wraps around.
type Step = push(u8) | remove(u8) | set(u8, u8) | move_to_back(u8)

type OneOfThree = Int where 0 <= it < 3

fn Chain.listed(self, pool: Pool<T>) -> List<(Slot, T)> {
  var items = List<(Slot, T)>(), slot = @first
  for _ in 0..@size {
    items.push((slot, @get(pool, slot)))
    slot = @after(pool, slot)
  }

  items
}

test "chains agree with plain lists, and their pool grows only when it's full" (
  steps: List<(OneOfThree, Step)>,
) {
  var pool = Pool<u8>.new(), chains = List.filled_by(3, name => Chain<u8>.new(name))
  var models = List.filled(3, List<(Slot, u8)>()), most_items = 0
  for (name, step) in steps {
    edit chain = chains[name]
    edit model = models[name]
    match step {
      :push(item) => model.push((chain.push(edit pool, item), item))
      :remove(at) if model.size > 0 => chain.remove(edit pool, model.remove(Int(at) % model.size).0)
      :set(at, item) if model.size > 0 => {
        edit entry = model[Int(at) % model.size]
        entry.1 = item
        chain.set(edit pool, entry.0, item)
      }
      :move_to_back(at) if model.size > 0 => {
        entry = model.remove(Int(at) % model.size)
        model.push(entry)
        chain.move_to_back(edit pool, entry.0)
      }
      :remove(_) | :set(_, _) | :move_to_back(_) => {}
    }

    most_items = max(most_items, models.sum(items => items.size))
    expect chains.map(any_chain => any_chain.listed(pool)) == models
    expect pool.nodes.size == most_items
  }
}

test "an item that's removed and pushed again keeps its slot" {
  var pool = Pool<u8>.new(), chain = Chain<u8>.new(0)
  for item in [u8(10), 11, 12] { _ = chain.push(edit pool, item) }
  slot = each(0, 1, 2)
  chain.remove(edit pool, slot)
  expect chain.push(edit pool, 99) == slot
  expect chain.listed(pool).last() == (slot, 99)
}
