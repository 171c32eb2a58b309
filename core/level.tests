// Returns a level whose orders are numbered from 1.
fn level_of(quantities: [Quantity]) -> Level {
  var level = Level.new(100)
  for index, quantity in quantities { _ = level.add(index + 1, quantity) }
  level
}

// Trades, and returns each maker with the quantity that it gave.
fn Level.fills(edit self, wanted: Quantity) -> List<(Int, Int)> {
  var trades = List<Trade>()
  traded = @trade(99, wanted, edit trades)
  expect traded == trades.sum(trade => trade.quantity)
  expect trades.all(trade => trade.taker == 99 and trade.price == 100)
  trades.map(trade => (trade.maker, Int(trade.quantity)))
}

test "orders trade from the front, and one that's partly filled stays there" {
  var level = level_of([5, 7, 9])
  expect level.fills(8) == [(1, 5), (2, 3)]
  expect level.total == 13 and level.order_count() == 2
  expect level.fills(5) == [(2, 4), (3, 1)]
}

test "a level gives no more than it has" {
  var level = level_of([5, 7])
  expect level.fills(each(12, 13, Int.max_value())) == [(1, 5), (2, 7)]
  expect level.total == 0 and level.order_count() == 0
}
