// Compares the book with the plain model where the numbers are large, or the book is.

import random
import ../core/market { Owner, Prevention, Side }
import ../orderbook { Order, Terms }
import ./pair { Pair, Request }

const highest = Int.max_value()
const lowest = Int.min_value()

test "the book agrees with the model on any 64-bit numbers" (requests: List<Request>) {
  var pair = Pair {}
  for request in requests { pair.send_and_compare(request) }
}

// What a day's requests are drawn from. The prices go from low to high.
type Market {
  prices: List<Int>,
  quantities: List<Int>,
  peaks: List<Int>,
  owners: List<Owner?> = [],
}

// Returns each number with its neighbors.
fn around(numbers: [Int]) -> List<Int> {
  numbers.flat_map(number => [number - 1, number, number + 1])
}

// Most orders stay on their own half of the prices, so that queues build up.
fn Market.price(self, side: Side, edit rng: random.Rng) -> Int {
  from_far_end = rng.below(if rng.below(4) == 0 { @prices.size } else { @prices.size / 2 })
  @prices[if side is :buy { from_far_end } else { @prices.size - 1 - from_far_end }]
}

fn Market.request(self, pair: Pair, edit rng: random.Rng) -> Request {
  side = Side.all[rng.below(2)]
  price = @price(side, edit rng)
  quantity = @quantities[rng.below(@quantities.size)]
  id = rng.below(pair.model.order_count() + 1)
  terms: Terms = match rng.below(15) {
    0 => return :cancel(id)
    1 | 2 => return :amend(id, none, quantity)
    3 => return :amend(id, @price(pair.model.status(id)?.side else side, edit rng), quantity)
    4..=7 => :iceberg(@peaks[rng.below(@peaks.size)])
    8 => :fill_or_kill
    9 | 10 => return :reinstate(id, none)
    11 => return :reinstate(id, quantity)
    else => :plain
  }

  if @owners.is_empty() { return :submit(Order { side, price, quantity, terms }) }
  owner = @owners[rng.below(@owners.size)]
  if owner is some(whose) and rng.below(30) == 0 { return :cancel_all(whose) }
  :submit(Order { side, price, quantity, terms, owner, prevention: Prevention.all[rng.below(2)] })
}

// Runs a day without owners, and then one with them.
fn Market.run_day(self, seed: u64) {
  for market in [self, Market { ..self, owners: [none, 0, lowest, highest] }] {
    var pair = Pair {}, rng = random.new(seed)
    for _ in 0..75 { pair.send_and_compare(market.request(pair, edit rng)) }
  }
}

test "the book agrees with the model on ordinary lots" (seed: u64) {
  market = Market {
    prices: [14_990, 14_995, 14_999, 15_000, 15_001, 15_025],
    quantities: [37, 100, 100, 200, 500, 1000, 2500, 5000, 12_345, 70_000, 1_000_000],
    peaks: [100, 100, 250, 1000, 3000, 50_000],
  }

  market.run_day(seed)
}

test "the book agrees with the model at the edges of 32 bits" (seed: u64) {
  market = Market {
    prices: around([-(1 << 31), 1 << 32]),
    quantities: around([2, 1 << 30, 1 << 31, 1 << 32, 1 << 33]),
    peaks: around([2, 1 << 16, 1 << 31, 1 << 32]),
  }

  market.run_day(seed)
}

test "the book agrees with the model at the edges of 64 bits" (seed: u64) {
  sizes = around([2, 1 << 53, highest / 8, highest / 3, highest / 2, highest - 1])
  prices: List<Int> = match seed % 3 {
    0 => [lowest, lowest + 1, highest - 1, highest]
    1 => [lowest, -1, 1, highest]
    else => [-2, -1, 0, 1]
  }

  Market { prices, quantities: sizes, peaks: sizes }.run_day(seed)
}

// Rests some offers or bids, changes them at random, and then trades them all away in ten bites.
fn Market.fill_and_drain(self, side: Side, count: Int) {
  var pair = Pair {}, rng = random.new(u64(count))
  for index in 0..count {
    terms: Terms = if index % 3 == 0 { :iceberg(@peaks[rng.below(@peaks.size)]) } else { :plain }
    quantity = @quantities[rng.below(@quantities.size)]
    pair.send(:submit(Order { side, price: @prices[index % @prices.size], quantity, terms }))
  }

  pair.compare()
  for _ in 0..count / 10 {
    pair.send(:cancel(1 + rng.below(count)))
    pulled = 1 + rng.below(count)
    pair.send(:cancel(pulled))
    pair.send(:reinstate(pulled, none))
    price = if rng.below(2) == 0 { rng.choice(@prices) } else { none }
    pair.send(:amend(1 + rng.below(count), price, @quantities[rng.below(@quantities.size)]))
  }

  taker = side.opposite()
  price = if taker is :buy { highest } else { lowest }
  total = pair.model.quote(taker, highest, :with_hidden).quantity
  pair.send_and_compare(:submit(Order {
    side: taker,
    price,
    quantity: total + 1,
    terms: :fill_or_kill,
  }))

  for bite in 0..10 {
    terms: Terms = if bite % 2 == 0 { :fill_or_kill } else { :plain }
    pair.send(:submit(Order { side: taker, price, quantity: total.ceil_div(10), terms }))
    if bite % 3 == 0 { pair.compare() }
  }

  expect pair.book.depth(side, 1) == []
}

// A SortedMap keeps up to 512 prices in a block, so this splits and merges its blocks.
test "the book agrees with the model on 1500 prices" {
  set_time_limit(120s)
  var prices = List.filled_by(1500, index => 5 * index - 1000), rng = random.new(1)
  rng.shuffle(edit prices)
  market = Market { prices, quantities: [100, 250, 400], peaks: [100, 150] }
  market.fill_and_drain(each(Side.all), 1800)
}

test "the book agrees with the model on a queue of 1500 orders" {
  set_time_limit(120s)
  market = Market { prices: [100], quantities: [100, 250, 400, 2000], peaks: [100, 150, 700] }
  market.fill_and_drain(each(Side.all), 1500)
}
