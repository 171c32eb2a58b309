type Small = Int where 1 <= it <= 20

// Returns a level whose orders are numbered from 1.
fn level_of(edit pool: Pool<Resting>, quantities: [Small]) -> Level {
  var level = Level.new(100)
  for index, quantity in quantities {
    _ = level.add(edit pool, Resting.new(index + 1, quantity, Int.max_value()))
  }

  level
}

// Trades, and returns each maker with the quantity that it gave.
fn Level.fills(edit self, edit pool: Pool<Resting>, wanted: Quantity) -> List<(Int, Int)> {
  var trades = List<Trade>()
  traded = @trade(edit pool, 99, wanted, edit trades)
  expect traded == trades.sum(trade => trade.quantity)
  expect trades.all(trade => trade.taker == 99 and trade.price == 100)
  trades.map(trade => (trade.maker, Int(trade.quantity)))
}

test "orders trade from the front, and one that's partly filled stays there" {
  var pool = Pool<Resting>.new(), level = level_of(edit pool, [5, 7, 9])
  expect level.fills(edit pool, 8) == [(1, 5), (2, 3)]
  expect level.total == 13 and level.summary().orders == 2
  expect level.fills(edit pool, 5) == [(2, 4), (3, 1)]
}

test "a level gives no more than it has" {
  var pool = Pool<Resting>.new(), level = level_of(edit pool, [5, 7])
  expect level.fills(edit pool, each(12, 13, Int.max_value())) == [(1, 5), (2, 7)]
  expect level.total == 0 and level.summary().orders == 0
}

// Returns each order in the queue, with what it shows.
fn Level.shown(self, pool: Pool<Resting>) -> List<(Int, Int)> {
  var shown = List<(Int, Int)>(), slot = @queue.first
  for _ in 0..@queue.size {
    shown.push((@queue.get(pool, slot).id, @queue.get(pool, slot).visible))
    slot = @queue.after(pool, slot)
  }

  shown
}

test "skipping whole rounds is the same as trading one unit at a time" (
  orders: List<(Small, Small)>,
  trade_sizes: List<u8>,
) {
  var pool = Pool<Resting>.new(), level = Level.new(100)
  for id, (quantity, peak) in orders { _ = level.add(edit pool, Resting.new(id, quantity, peak)) }
  var units_pool = copy pool, by_units = copy level
  for size in trade_sizes {
    var expected = Map<Int, Int>()
    for _ in 0..size {
      for (maker, _) in by_units.fills(edit units_pool, 1) { expected.increment(maker) }
    }

    expect level.fills(edit pool, size) == expected.into_list()
    expect level.shown(pool) == by_units.shown(units_pool)
  }
}

test "a vast number of rounds takes no time" {
  half = 4_000_000_000_000_000_000
  var pool = Pool<Resting>.new(), level = Level.new(100)
  _ = level.add(edit pool, Resting.new(1, half, 1))
  _ = level.add(edit pool, Resting.new(2, 5, Int.max_value()))
  _ = level.add(edit pool, Resting.new(3, half, 3))
  expect level.fills(edit pool, half + 7) == [(1, half / 4 + 1), (2, 5), (3, half / 4 * 3 + 1)]
  expect level.shown(pool) == [(3, 2), (1, 1)]
}
