type Small = Int where 1 <= it <= 20

// Returns a level whose orders are numbered from 1.
fn level_of(quantities: [Small]) -> Level {
  var level = Level.new(100)
  for index, quantity in quantities {
    _ = level.add(Resting.new(index + 1, quantity, Int.max_value()))
  }

  level
}

// Trades, and returns each maker with the quantity that it gave.
fn Level.fills(edit self, wanted: Quantity) -> List<(Int, Int)> {
  var trades = List<Trade>()
  traded = @trade(99, wanted, edit trades)
  expect traded == trades.sum(trade => trade.quantity)
  expect trades.all(trade => trade.taker == 99 and trade.price == 100)
  trades.map(trade => (trade.maker, Int(trade.quantity)))
}

test "orders trade from the front, and one that's partly filled stays there" {
  var level = level_of([5, 7, 9])
  expect level.fills(8) == [(1, 5), (2, 3)]
  expect level.total == 13 and level.summary().orders == 2
  expect level.fills(5) == [(2, 4), (3, 1)]
}

test "a level gives no more than it has" {
  var level = level_of([5, 7])
  expect level.fills(each(12, 13, Int.max_value())) == [(1, 5), (2, 7)]
  expect level.total == 0 and level.summary().orders == 0
}

// Returns each order in the queue, with what it shows.
fn Level.shown(self) -> List<(Int, Int)> {
  var shown = List<(Int, Int)>(), slot = @queue.first
  for _ in 0..@queue.size {
    shown.push((@queue.get(slot).id, @queue.get(slot).visible))
    slot = @queue.after(slot)
  }

  shown
}

test "skipping whole rounds is the same as trading one unit at a time" (
  orders: List<(Small, Small)>,
  trade_sizes: List<u8>,
) {
  var level = Level.new(100)
  for id, (quantity, peak) in orders { _ = level.add(Resting.new(id, quantity, peak)) }
  var by_units = copy level
  for size in trade_sizes {
    var expected = Map<Int, Int>()
    for _ in 0..size {
      for (maker, _) in by_units.fills(1) { expected.increment(maker) }
    }

    expect level.fills(size) == expected.into_list()
    expect level.shown() == by_units.shown()
  }
}

test "a vast number of rounds takes no time" {
  half = 4_000_000_000_000_000_000
  var level = Level.new(100)
  _ = level.add(Resting.new(1, half, 1))
  _ = level.add(Resting.new(2, 5, Int.max_value()))
  _ = level.add(Resting.new(3, half, 3))
  expect level.fills(half + 7) == [(1, half / 4 + 1), (2, 5), (3, half / 4 * 3 + 1)]
  expect level.shown() == [(3, 2), (1, 1)]
}
