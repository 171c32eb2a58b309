// The terms that every part of the book shares.

pub type Side = buy | sell

pub fn Side.opposite(self) -> Side {
  claim result != self

  match self {
    :buy => :sell
    :sell => :buy
  }
}

// A number of ticks, which may be zero or negative.
pub type Price = Int

pub type Quantity = Int where it >= 0

// The most that an order shows at a time.
pub type Peak = Int where it >= 1

// The peak of an order that hides nothing.
pub const plain_peak = Int.max_value()

// A book numbers its orders from 1, as they arrive.
pub type OrderId = Int

// Whose an order is. The caller chooses these numbers, and any will do.
pub type Owner = Int

// Which order is canceled when an incoming one reaches a resting one that has the same owner.
pub type Prevention = cancel_incoming | cancel_resting

// A trade between an order that was resting in the book (the maker) and one that met it (the
// taker). The price is the maker's.
pub data Trade { maker: OrderId, taker: OrderId, price: Price, quantity: Quantity }

// An order that was just canceled, with all that remained of it.
pub data Cancellation { id: OrderId, quantity: Quantity }

// What one side of the book shows at one price. `visible` leaves out what's hidden.
pub data DepthLevel { price: Price, visible: Quantity, orders: Int }

// Where an order stands. Its `quantity` is always `filled + canceled + remaining`, and it rests in
// the book for as long as anything remains.
pub data Status {
  side: Side,
  price: Price,
  quantity: Quantity,
  filled: Quantity,
  canceled: Quantity,
  remaining: Quantity,
  owner: Owner?,
}

// Which quantity a quote counts.
pub type Counting = with_hidden | visible_only

// What an order with no limit on its price would get now.
pub data Quote {
  // This is less than was asked for if the book runs out.
  quantity: Quantity,
  // The sum of price times quantity, which a buyer would pay or a seller would receive.
  cost: Int,
  // The last price that it would reach, or none if there's nothing to trade with.
  worst_price: Price?,
}

// Where an order is in the queue at its price. Better prices aren't counted.
pub data QueuePosition {
  // This is 0 at the front.
  orders_ahead: Int,
  // What those orders show, which is just what has to trade at this price before this order does.
  visible_ahead: Quantity,
  // What this order shows.
  visible: Quantity,
}
