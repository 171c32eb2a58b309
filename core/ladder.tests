// Returns a ladder with an order for 10 at each price, numbered from 1.
fn ladder_of(side: Side, prices: [Price]) -> Ladder {
  var ladder = Ladder.new(side)
  for index, price in prices { _ = ladder.add(price, Resting.new(index + 1, 10, 10)) }
  ladder
}

fn Ladder.makers(edit self, limit: Price, wanted: Quantity) -> List<OrderId> {
  @trade(99, limit, wanted).map(trade => trade.maker)
}

test "the lowest offers trade first, as far as the limit" {
  var offers = ladder_of(:sell, [102, 100, 103, 100, 101])
  expect offers.makers(99, 100) == []
  expect offers.makers(102, 100) == [2, 4, 5, 1]
  expect offers.depth(9) == [DepthLevel { price: 103, visible: 10, orders: 1 }]
}

test "the highest bids trade first, until the taker has enough" {
  var bids = ladder_of(:buy, [98, 100, 99, 99])
  expect bids.makers(0, 15) == [2, 3]
  expect bids.depth(1) == [DepthLevel { price: 99, visible: 15, orders: 2 }]
  expect bids.total_at(100) == 0 and bids.total_at(98) == 10
}

test "the most extreme prices are in order" {
  prices = [0, Int.max_value(), Int.min_value(), -1]
  expect ladder_of(:sell, prices).depth(9).map(level => level.price) == prices.sorted()
  expect ladder_of(:buy, prices).depth(9).map(level => level.price) == prices.sorted().reversed()
}
