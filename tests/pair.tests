// Sends the same requests to the book and the plain model, and compares all that a caller sees.

import ../core/market { Cancellation, Counting, OrderId, Owner, Prevention, Quote, Side, Trade }
import ../orderbook { Book, Order, Receipt, Refusal }
import ./model { Model }

pub type Request =
  | submit(Order)
  | cancel(OrderId)
  | cancel_all(Owner)
  // With no price, the order stays at its own.
  | amend(OrderId, Int?, Int)
  // With no quantity, it's for all that the order has canceled.
  | reinstate(OrderId, Int?)

type Answer =
  | accepted(Receipt)
  | canceled(Int)
  | canceled_all(List<Cancellation>)
  | quoted(Quote)
  | refused(Refusal)

pub data Pair {
  book: Book = Book.new(),
  model: Model = Model.new(),
  trades: List<Trade> = [],
  // Each order that demanded a complete fill, with the quantity that it was submitted for.
  demands: List<(OrderId, Int)> = [],
}

fn answer(request: fn() -> Answer fails Refusal) -> Answer {
  request() catch refusal { :refused(refusal) }
}

// Expects both to give the same answer to a request, and then to every question.
pub fn Pair.send_and_compare(edit self, request: Request) {
  if request is :submit(order) { @compare_quotes_for(order) }
  @send(request)
  @compare()
}

pub fn Pair.send(edit self, request: Request) {
  (actual, expected) = match request {
    :submit(order) =>
      (answer(() => :accepted(@book.submit(order))), answer(() => :accepted(@model.submit(order))))
    :amend(id, new_price, remaining) => {
      price = new_price else @model.status(id)?.price else 0
      (
        answer(() => :accepted(@book.amend(id, price, remaining))),
        answer(() => :accepted(@model.amend(id, price, remaining))),
      )
    }
    :reinstate(id, part) => {
      quantity = part else @model.status(id)?.canceled else 0
      (
        answer(() => :accepted(@book.reinstate(id, quantity))),
        answer(() => :accepted(@model.reinstate(id, quantity))),
      )
    }
    :cancel(id) =>
      (answer(() => :canceled(@book.cancel(id))), answer(() => :canceled(@model.cancel(id))))
    :cancel_all(owner) =>
      (Answer.canceled_all(@book.cancel_all(owner)), Answer.canceled_all(@model.cancel_all(owner)))
  }

  expect actual == expected
  :accepted(receipt) = actual else return
  @trades.extend(receipt.trades)
  if request is :submit(order) and order.terms is :fill_or_kill {
    @demands.push((receipt.id, order.quantity))
  }
}

// Compares the quotes that an order's owner might ask for before sending it.
fn Pair.compare_quotes_for(self, order: Order) {
  owner = order.owner else return
  (side, quantity) = (order.side, order.quantity)
  for counting in Counting.all {
    for prevention in Prevention.all {
      expect answer(() => :quoted(@book.quote_for(side, quantity, counting, owner, prevention)))
        == answer(() => :quoted(@model.quote_for(side, quantity, counting, owner, prevention)))
    }
  }
}

// Returns each owner that an order has named, and one that may have no orders.
fn Pair.owners(self) -> Set<Owner> {
  var owners = Set.of([0])
  for id in 1..=@model.order_count() {
    if @model.status(id)?.owner is some(owner) { owners.add(owner) }
  }

  owners
}

pub fn Pair.compare(self) {
  for side in Side.all {
    depth = @model.depth(side)
    expect @book.depth(side, Int.max_value()) == depth
    expect @book.depth(side, 2) == depth.first_items(2)

    // One of these quotes ends just where the best price's visible quantity does.
    for quantity in [0, 1, 25, 9999, 1 << 32, Int.max_value(), depth.first()?.visible else 1] {
      for counting in Counting.all {
        expect answer(() => :quoted(@book.quote(side.opposite(), quantity, counting)))
          == answer(() => :quoted(@model.quote(side.opposite(), quantity, counting)))
      }
    }
  }

  for id in 0..=@model.order_count() + 1 {
    expect @book.status(id) == @model.status(id)
    expect @book.queue_position(id) == @model.queue_position(id)
  }

  for owner in @owners() { expect @book.orders_of(owner) == @model.orders_of(owner) }
  @expect_no_harm()
}

// These don't use the model, so they hold even if it has misread the spec.
fn Pair.expect_no_harm(self) {
  var traded = List.filled(@model.order_count() + 1, 0)
  for trade in @trades {
    expect trade.quantity > 0 and @book.status(trade.maker)?.side != @book.status(trade.taker)?.side
    if @book.status(trade.maker)?.owner is some(owner) {
      expect @book.status(trade.taker)?.owner != owner
    }

    traded[trade.maker] += trade.quantity
    traded[trade.taker] += trade.quantity
  }

  for id in 1..=@model.order_count() {
    status = @book.status(id) else panic("order {id} was lost")
    expect status.quantity == status.filled + status.canceled + status.remaining
    expect status.filled == traded[id]
  }

  for (id, quantity) in @demands {
    expect @book.status(id)?.remaining == 0 and (traded[id] == 0 or traded[id] == quantity)
  }

  if @book.depth(:buy, 1) is [bid] and @book.depth(:sell, 1) is [offer] {
    expect bid.price < offer.price
  }
}
