// Runs the same requests through the book and the plain model, and compares all that a caller sees.

import random
import ../core/market { Counting, Side, Trade }
import ../orderbook { Book, Order, Receipt, Refusal }
import ./model { Model }

// With so few prices, orders often meet or share a queue.
type FewPrices = Int where -2 <= it <= 2
type SmallQuantity = Int where 0 <= it <= 30
type SmallPeak = Int where 0 <= it <= 8

// Counts back from the newest order. At 0, or past the oldest, it names an order that doesn't
// exist.
type Age = Int where 0 <= it <= 12

type Step =
  | submit(Side, FewPrices, SmallQuantity)
  | submit_iceberg(Side, FewPrices, SmallQuantity, SmallPeak)
  | submit_fill_or_kill(Side, FewPrices, SmallQuantity)
  | cancel(Age)
  // With no price, the order stays at its own.
  | amend(Age, FewPrices?, SmallQuantity)

type Answer = accepted(Receipt) | canceled(Int) | refused(Refusal)

type Pair { book: Book = Book.new(), model: Model = Model.new(), trades: List<Trade> = [] }

fn answer(request: fn() -> Answer fails Refusal) -> Answer {
  request() catch refusal { :refused(refusal) }
}

fn Pair.submit(edit self, order: Order) -> (Answer, Answer) {
  (answer(() => :accepted(@book.submit(order))), answer(() => :accepted(@model.submit(order))))
}

fn Pair.take_step(edit self, step: Step) {
  next_id = @model.order_count() + 1
  (actual, expected) = match step {
    :submit(side, price, quantity) => @submit(Order { side, price, quantity })
    :submit_iceberg(side, price, quantity, peak) =>
      @submit(Order { side, price, quantity, terms: :iceberg(peak) })
    :submit_fill_or_kill(side, price, quantity) =>
      @submit(Order { side, price, quantity, terms: :fill_or_kill })
    :amend(age, new_price, remaining) => {
      id = next_id - age
      price = new_price else @model.status(id)?.price else 0
      (
        answer(() => :accepted(@book.amend(id, price, remaining))),
        answer(() => :accepted(@model.amend(id, price, remaining))),
      )
    }
    :cancel(age) => {
      id = next_id - age
      (answer(() => :canceled(@book.cancel(id))), answer(() => :canceled(@model.cancel(id))))
    }
  }

  expect actual == expected
  if actual is :accepted(receipt) { @trades.extend(receipt.trades) }
  @expect_same_answers()
  @expect_no_harm()
}

fn Pair.expect_same_answers(self) {
  for side in Side.all {
    expect @book.depth(side, 99) == @model.depth(side)
    expect @book.depth(side, 2) == @model.depth(side).first_items(2)
    for counting in Counting.all {
      for quantity in [1, 25, 9999] {
        expect @book.quote(side, quantity, counting) == @model.quote(side, quantity, counting)
      }
    }
  }

  for id in 0..=@model.order_count() + 1 {
    expect @book.status(id) == @model.status(id)
    expect @book.queue_position(id) == @model.queue_position(id)
  }
}

// These don't use the model, so they hold even if it has misread the spec.
fn Pair.expect_no_harm(self) {
  var traded = List.filled(@model.order_count() + 1, 0)
  for trade in @trades {
    expect trade.quantity > 0 and @book.status(trade.maker)?.side != @book.status(trade.taker)?.side
    traded[trade.maker] += trade.quantity
    traded[trade.taker] += trade.quantity
  }

  for id in 1..=@model.order_count() {
    status = @book.status(id) else panic("order {id} was lost")
    expect status.quantity == status.filled + status.canceled + status.remaining
    expect status.filled == traded[id]
  }

  if @book.depth(:buy, 1) is [bid] and @book.depth(:sell, 1) is [offer] {
    expect bid.price < offer.price
  }
}

test "the book agrees with the model" (steps: List<Step>) {
  var pair = Pair {}
  for step in steps { pair.take_step(step) }
}

test "an order then gets just what it was quoted" (steps: List<Step>, side: Side, extra: u8) {
  var pair = Pair {}
  for step in steps { pair.take_step(step) }

  quantity = Int(extra) + 1
  quote = pair.book.quote(side, quantity, :with_hidden)
  receipt = pair.book.submit(Order { side, price: quote.worst_price else 0, quantity })
  expect receipt.status.filled == quote.quantity
  expect receipt.trades.sum(trade => trade.price * trade.quantity) == quote.cost
}

// Generated lists are short, so this builds up long queues, by mostly keeping the sides apart.
test "the book agrees with the model over a long day" {
  var pair = Pair {}, rng = random.new(u64(each(0..8)))
  for _ in 0..200 { pair.take_step(random_step(edit rng)) }
}

fn random_step(edit rng: random.Rng) -> Step {
  side = Side.all[rng.below(2)]
  away = if rng.below(4) == 0 { -rng.below(3) } else { 1 + rng.below(2) }
  price = if side is :buy { -away } else { away }
  match rng.below(12) {
    0 | 1 => :cancel(rng.below(13))
    2 => :amend(rng.below(13), none, rng.below(31))
    3 => :amend(rng.below(13), price, rng.below(31))
    4..=6 => :submit_iceberg(side, price, rng.below(31), rng.below(9))
    7 => :submit_fill_or_kill(side, rng.below(5) - 2, rng.below(31))
    else => :submit(side, price, rng.below(31))
  }
}
