// Compares the book with the plain model on a small, crowded market. scale.tests has larger ones.

import random
import ../core/market { Cancellation, Counting, Prevention, Side, Trade }
import ../orderbook { Order, Terms }
import ./pair { Pair, Request }

// With so few prices, orders often meet or share a queue.
type FewPrices = Int where -2 <= it <= 2
type FewOwners = Int where -1 <= it <= 1
type SmallQuantity = Int where 0 <= it <= 30
type SmallPeak = Int where 0 <= it <= 8

// Counts back from the newest order. At 0, or past the oldest, it names an order that doesn't
// exist.
type Age = Int where 0 <= it <= 12

type SmallTerms = plain | iceberg(SmallPeak) | fill_or_kill

type SmallOrder {
  side: Side,
  price: FewPrices,
  quantity: SmallQuantity,
  terms: SmallTerms,
  owner: FewOwners? = none,
  prevention: Prevention = :cancel_incoming,
}

type Change =
  | cancel(Age)
  | cancel_all(FewOwners)
  // With no price, the order stays at its own.
  | amend(Age, FewPrices?, SmallQuantity)
  // With no quantity, it's for all that the order has canceled.
  | reinstate(Age, SmallQuantity?)

// The changes share one case, so that about half of the generated steps add an order.
type Step = submit(SmallOrder) | change(Change)

fn SmallOrder.order(self) -> Order {
  terms: Terms = match @terms {
    :plain => :plain
    :iceberg(peak) => :iceberg(peak)
    :fill_or_kill => :fill_or_kill
  }

  Order {
    side: @side,
    price: @price,
    quantity: @quantity,
    terms,
    owner: @owner,
    prevention: @prevention,
  }
}

fn Pair.take_step(edit self, step: Step) { @send_and_compare(@request_for(step)) }

fn Pair.request_for(self, step: Step) -> Request {
  next_id = @model.order_count() + 1
  match step {
    :submit(small) => :submit(small.order())
    :change(:cancel(age)) => :cancel(next_id - age)
    :change(:cancel_all(owner)) => :cancel_all(owner)
    :change(:amend(age, price, remaining)) => :amend(next_id - age, price, remaining)
    :change(:reinstate(age, quantity)) => :reinstate(next_id - age, quantity)
  }
}

test "the book agrees with the model" (steps: List<Step>) {
  var pair = Pair {}
  for step in steps { pair.take_step(step) }
}

test "an order then gets just what it was quoted" (steps: List<Step>, side: Side, extra: u8) {
  var pair = Pair {}
  for step in steps { pair.take_step(step) }

  quantity = Int(extra) + 1
  quote = pair.book.quote(side, quantity, :with_hidden)
  receipt = pair.book.submit(Order { side, price: quote.worst_price else 0, quantity })
  expect receipt.status.filled == quote.quantity
  expect receipt.trades.sum(trade => trade.price * trade.quantity) == quote.cost
}

test "an order can demand all that was quoted" (steps: List<Step>, side: Side, extra: u8) {
  var pair = Pair {}
  for step in steps { pair.take_step(step) }

  quote = pair.book.quote(side, Int(extra) + 1, each(Counting.all))
  price = quote.worst_price else return
  order = Order { side, price, quantity: quote.quantity, terms: :fill_or_kill }
  expect pair.book.submit(order).status.filled == quote.quantity
}

test "an owner can demand all that it was quoted" (
  steps: List<Step>,
  side: Side,
  extra: u8,
  owner: FewOwners,
  prevention: Prevention,
) {
  var pair = Pair {}
  for step in steps { pair.take_step(step) }

  quote = pair.book.quote_for(side, Int(extra) + 1, each(Counting.all), owner, prevention)
  price = quote.worst_price else return
  order = Order { side, price, quantity: quote.quantity, terms: :fill_or_kill, owner, prevention }
  expect pair.book.submit(order).status.filled == quote.quantity
}

test "an order trades as soon as what's shown ahead of it has, and no sooner" (steps: List<Step>) {
  var pair = Pair {}
  for step in steps { pair.take_step(step) }

  for id in 1..=pair.model.order_count() {
    position = pair.book.queue_position(id) else continue
    own = pair.book.status(id) else panic("order {id} was lost")
    if pair.book.depth(own.side, 1)[0].price != own.price { continue }

    var book = copy pair.book
    taker = Order {
      side: own.side.opposite(),
      price: own.price,
      quantity: position.visible_ahead + 1,
    }

    expect book.submit(taker).trades.first_where(trade => trade.maker == id)?.quantity == 1
  }
}

// Generated lists are short, so this builds up long queues, by mostly keeping the sides apart.
test "the book agrees with the model over a long day" {
  var pair = Pair {}, rng = random.new(u64(each(0..8)))
  for _ in 0..270 { pair.take_step(random_step(edit rng)) }
}

test "the book agrees with the model over a long day with owners" {
  set_time_limit(120s)
  var pair = Pair {}, rng = random.new(u64(each(0..12)))
  for _ in 0..270 { pair.take_step(random_owned_step(edit rng)) }
}

// This doesn't use the model. An order with no owner shows what would otherwise have traded.
test "an order is canceled only if the two would otherwise have traded" (seed: u64) {
  var pair = Pair {}, rng = random.new(seed)
  for _ in 0..80 {
    request = pair.request_for(random_owned_step(edit rng))
    var before = copy pair.book
    pair.send(request)
    :submit(order) = request else continue
    var after = copy before
    receipt = after.submit(order) catch _ { continue }  // `send` has checked the refusal.
    for canceled in receipt.cancellations {
      var trial = copy before
      twin = trial.submit(Order { ..order, owner: none })
      own = twin.trades.first_where(trade => before.status(trade.maker)?.owner == order.owner)
      expect order.owner is not none and own is not none
      if order.prevention is :cancel_incoming {
        expect canceled.id == twin.id
      } else {
        expect own?.maker == canceled.id and before.cancel(canceled.id) == canceled.quantity
      }
    }
  }
}

// Nor does this. A copy of the book is sent a new order instead, which differs only in its id.
test "a reinstated order does just what a new one would" (seed: u64) {
  var pair = Pair {}, rng = random.new(seed), orders = List<Order>()
  for _ in 0..45 {
    request = pair.request_for(random_owned_step(edit rng))
    pair.send(request)
    if request is :submit(order) and pair.book.status(orders.size + 1) is not none {
      orders.push(order)
    }
  }

  for at, order in orders {
    id = at + 1
    was = pair.book.status(id) else panic("order {id} was lost")
    if was.remaining > 0 or was.canceled == 0 { continue }

    for quantity in [1 + rng.below(was.canceled), was.canceled] {
      var book = copy pair.book, other = copy pair.book
      receipt = book.reinstate(id, quantity) catch :less_than_whole {
        expect order.terms is :fill_or_kill and quantity < order.quantity
        continue
      }

      twin = other.submit(Order { ..order, price: was.price, quantity })
      expect receipt.trades == twin.trades.map(trade => Trade { ..trade, taker: id })
      expect receipt.cancellations == twin.cancellations.map(own => if own.id == twin.id {
        Cancellation { ..own, id }
      } else {
        own
      })

      expect receipt.status.quantity == was.quantity
      expect receipt.status.filled == was.filled + twin.status.filled
      expect receipt.status.remaining == twin.status.remaining
      expect book.queue_position(id) == other.queue_position(twin.id)
      for side in Side.all { expect book.depth(side, 9) == other.depth(side, 9) }
    }
  }
}

// About three orders in four have an owner.
fn random_owned_step(edit rng: random.Rng) -> Step {
  owner = rng.below(3) - 1
  if rng.below(40) == 0 { return :change(:cancel_all(owner)) }
  step = random_step(edit rng)
  if step is :submit(order) and rng.below(4) > 0 {
    return :submit(SmallOrder { ..order, owner, prevention: Prevention.all[rng.below(2)] })
  }

  step
}

fn random_step(edit rng: random.Rng) -> Step {
  side = Side.all[rng.below(2)]
  away = if rng.below(4) == 0 { -rng.below(3) } else { 1 + rng.below(2) }
  price = if side is :buy { -away } else { away }
  quantity = rng.below(31)
  match rng.below(16) {
    0 | 1 => :change(:cancel(rng.below(13)))
    2 => :change(:amend(rng.below(13), none, quantity))
    3 => :change(:amend(rng.below(13), price, quantity))
    4 | 5 => :change(:reinstate(rng.below(13), none))
    6 => :change(:reinstate(rng.below(13), rng.below(11)))
    7..=9 => :submit(SmallOrder { side, price, quantity, terms: :iceberg(rng.below(9)) })
    10 | 11 => :submit(SmallOrder { side, price: rng.below(5) - 2, quantity, terms: :fill_or_kill })
    else => :submit(SmallOrder { side, price, quantity, terms: :plain })
  }
}
