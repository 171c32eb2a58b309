// The account of every order that the book has accepted, including those that are finished.

import ./chain { Slot }
import ./market { OrderId, Owner, Peak, Prevention, Price, Quantity, Side, Status, Trade }
import ./roster { Roster }
import ./rules { is_amended, is_out, traded_by }

// The slot is the order's in the queue at its price, and means nothing once nothing remains.
pub data Account { status: Status, peak: Peak, prevention: Prevention, slot: Slot }

// Order n's account is at n - 1, so that a zeroed id in C++ names no order.
pub type Ledger { accounts: List<Account>, roster: Roster }
  // No quantity is lost or made up.
  claim every account in @accounts {
    account.status.quantity
      == account.status.filled + account.status.canceled + account.status.remaining
  }
  // The roster has just the owned orders that have something remaining.
  claim every owner: Owner, id: OrderId {
    @roster.has(owner, id)
      == (1 <= id <= @accounts.size and is_out(@accounts[id - 1].status, owner))
  }

pub fn Ledger.new() -> Ledger { Ledger { accounts: [], roster: Roster.new() } }

pub fn Ledger.size(self) -> Size { @accounts.size }

pub fn Ledger.has(self, id: OrderId) -> Bool { 1 <= id <= @accounts.size }

pub fn Ledger.get(self, id: OrderId) -> Account? {
  if @has(id) { @accounts[id - 1] } else { none }
}

pub fn Ledger.account(self, id: OrderId) -> Account {
  proved require @has(id)

  @accounts[id - 1]
}

// Returns an owner's orders that have something remaining, lowest first.
pub fn Ledger.orders_of(self, owner: Owner) -> List<OrderId> {
  claim every id: OrderId {
    result.has(id) == (@get(id) is some(account) and is_out(account.status, owner))
  }

  claim every j in 0..result.size {
    every i in 0..j { result[i] < result[j] }
  }

  @roster.orders_of(owner)
}

// Whether every account but one is as it was.
pub spec fn Ledger.differs_only_at(self, earlier: Ledger, id: OrderId) -> Bool {
  every other: OrderId { other == id or @get(other) == earlier.get(other) }
}

// Opens an account for a new order, all of which remains.
pub fn Ledger.open(
  edit self,
  side: Side,
  price: Price,
  quantity: Quantity,
  peak: Peak,
  owner: Owner?,
  prevention: Prevention,
) -> OrderId {
  claim result == (old self).size() + 1 and @size() == result and @differs_only_at(old self, result)
  claim @get(result) == Account {
    status: Status { side, price, quantity, filled: 0, canceled: 0, remaining: quantity, owner },
    peak,
    prevention,
    slot: 0,
  }

  status = Status { side, price, quantity, filled: 0, canceled: 0, remaining: quantity, owner }
  @accounts.push(Account { status, peak, prevention, slot: 0 })
  if owner is some(whose) and quantity > 0 { @roster.add(whose, @accounts.size) }
  @accounts.size
}

pub fn Ledger.set_slot(edit self, id: OrderId, slot: Slot) {
  proved require @has(id)
  claim @size() == (old self).size() and @differs_only_at(old self, id)
  claim @get(id) == Account { ..(old self).account(id), slot }

  @accounts[id - 1].slot = slot
}

// Whether an order's quantity would still fit in 64 bits, if this much of it remained.
pub spec fn can_hold(order: Status, remaining: Int) -> Bool {
  order.filled + order.canceled + remaining <= Int.max_value()
}

// Sets an order's price and what remains of it. What's taken away counts as canceled, and what's
// added counts toward the order's quantity.
pub fn Ledger.amend(edit self, id: OrderId, price: Price, remaining: Quantity) {
  proved require @has(id) and can_hold(@account(id).status, remaining)
  proved require @account(id).status.remaining > 0 or remaining == 0
  claim @size() == (old self).size() and @differs_only_at(old self, id)
  claim @get(id) is some(now)
    and (old self).get(id) is some(was)
    and now.peak == was.peak
    and now.prevention == was.prevention
    and now.slot == was.slot
    and is_amended(now.status, was.status, price, remaining, 0)

  edit status = @accounts[id - 1].status
  if remaining > status.remaining {
    status.quantity += remaining - status.remaining
  } else {
    status.canceled += status.remaining - remaining
  }

  status.price = price
  status.remaining = remaining
  if status.owner is some(owner) and remaining == 0 { @roster.remove(owner, id) }
}

// Fills both orders of each trade.
pub fn Ledger.settle(edit self, trades: [Trade]) {
  proved require every trade in trades { @has(trade.maker) and @has(trade.taker) }
  proved require every id: OrderId {
    if @has(id) { traded_by(trades, id) <= @account(id).status.remaining }
  }

  claim @size() == (old self).size()
  claim every id: OrderId {
    if (old self).get(id) is some(was) {
      @get(id) is some(now) and is_filled(now, was, traded_by(trades, id))
    }
  }

  for trade in trades {
    @fill(trade.maker, trade.quantity)
    @fill(trade.taker, trade.quantity)
  }
}

fn Ledger.fill(edit self, id: OrderId, quantity: Quantity) {
  proved require @has(id) and quantity <= @account(id).status.remaining
  claim @size() == (old self).size() and @differs_only_at(old self, id)
  claim @get(id) is some(now) and is_filled(now, (old self).account(id), quantity)

  edit status = @accounts[id - 1].status
  status.remaining -= quantity
  status.filled += quantity
  if status.owner is some(owner) and status.remaining == 0 { @roster.remove(owner, id) }
}

// Whether an account differs from what it was only in that all that remained is canceled.
pub spec fn is_canceled(now: Account, was: Account) -> Bool {
  now.peak == was.peak
    and now.prevention == was.prevention
    and is_amended(now.status, was.status, was.status.price, 0, 0)
}

// Whether an account differs from what it was only in that this much more has filled.
pub spec fn is_filled(now: Account, was: Account, quantity: Int) -> Bool {
  now.peak == was.peak
    and now.prevention == was.prevention
    and now.slot == was.slot
    and is_amended(now.status, was.status, was.status.price, was.status.remaining, quantity)
}
