// The account of every order that the book has accepted, including those that are finished.

import ./chain { Slot }
import ./market { OrderId, Peak, Price, Quantity, Side, Status, Trade }

// The slot is the order's in the queue at its price, and means nothing once nothing remains.
type Account { status: Status, peak: Peak, slot: Slot }

// Order n's account is at n - 1, so that a zeroed id in C++ names no order.
pub type Ledger { accounts: List<Account> }

pub fn Ledger.new() -> Ledger { Ledger { accounts: [] } }

pub fn Ledger.has(self, id: OrderId) -> Bool { 1 <= id <= @accounts.size }

pub fn Ledger.status(self, id: OrderId) -> Status { @accounts[id - 1].status }

pub fn Ledger.peak(self, id: OrderId) -> Peak { @accounts[id - 1].peak }

pub fn Ledger.slot(self, id: OrderId) -> Slot { @accounts[id - 1].slot }

pub fn Ledger.set_slot(edit self, id: OrderId, slot: Slot) { @accounts[id - 1].slot = slot }

// Opens an account for a new order, all of which remains.
pub fn Ledger.open(edit self, side: Side, price: Price, quantity: Quantity, peak: Peak) -> OrderId {
  status = Status { side, price, quantity, filled: 0, canceled: 0, remaining: quantity }
  @accounts.push(Account { status, peak, slot: 0 })
  @accounts.size
}

// Sets an order's price and what remains of it. What's taken away counts as canceled, and what's
// added counts toward the order's quantity.
pub fn Ledger.amend(edit self, id: OrderId, price: Price, remaining: Quantity) {
  edit status = @accounts[id - 1].status
  if remaining > status.remaining {
    status.quantity += remaining - status.remaining
  } else {
    status.canceled += status.remaining - remaining
  }

  status.price = price
  status.remaining = remaining
}

// Fills both orders of each trade.
pub fn Ledger.settle(edit self, trades: [Trade]) {
  for trade in trades {
    @fill(trade.maker, trade.quantity)
    @fill(trade.taker, trade.quantity)
  }
}

fn Ledger.fill(edit self, id: OrderId, quantity: Quantity) {
  edit status = @accounts[id - 1].status
  status.remaining -= quantity
  status.filled += quantity
}
