// The account of every order that the book has accepted, including those that are finished.

import ./chain { Slot }
import ./market { OrderId, Owner, Peak, Prevention, Price, Quantity, Side, Status, Trade }
import ./roster { Roster }
import ./rules {
  has_canceled_the_rest, has_filled, is_amended, is_reinstated, is_resting_order_of, traded_by,
}

pub data Account {
  status: Status,
  peak: Peak,
  // Whether it demands a complete fill.
  is_fill_or_kill: Bool,
  prevention: Prevention,
  // The order's slot in the queue at its price, which means nothing once nothing remains.
  slot: Slot,
}

// An account as it's kept. Every order has one for good, so this packs it into 64 bytes: the small
// fields share a word, and the quantity is the sum of its parts.
type Row {
  side: Side,
  is_fill_or_kill: Bool,
  prevention: Prevention,
  has_owner: Bool,
  owner: Owner,
  price: Price,
  filled: Quantity = 0,
  canceled: Quantity = 0,
  remaining: Quantity,
  peak: Peak,
  slot: Slot = 0,
}
  claim @filled + @canceled + @remaining <= Int.max_value()

fn Row.account(self) -> Account {
  status = Status {
    side: @side,
    price: @price,
    quantity: @filled + @canceled + @remaining,
    filled: @filled,
    canceled: @canceled,
    remaining: @remaining,
    owner: if @has_owner { @owner } else { none },
  }

  Account {
    status,
    peak: @peak,
    is_fill_or_kill: @is_fill_or_kill,
    prevention: @prevention,
    slot: @slot,
  }
}

// Order n's row is at n - 1, so that a zeroed id in C++ names no order.
pub type Ledger { rows: List<Row>, roster: Roster }
  // The roster has just the owned orders that have something remaining.
  claim every owner: Owner, id: OrderId {
    @roster.has(owner, id)
      == (1 <= id <= @rows.size and is_resting_order_of(@rows[id - 1].account().status, owner))
  }

pub fn Ledger.new() -> Ledger { Ledger { rows: [], roster: Roster.new() } }

pub fn Ledger.size(self) -> Size { @rows.size }

pub fn Ledger.has(self, id: OrderId) -> Bool { 1 <= id <= @rows.size }

pub fn Ledger.get(self, id: OrderId) -> Account? {
  if @has(id) { @rows[id - 1].account() } else { none }
}

pub fn Ledger.account(self, id: OrderId) -> Account {
  proved require @has(id)

  @rows[id - 1].account()
}

// Returns an owner's orders that have something remaining, lowest first.
pub fn Ledger.orders_of(self, owner: Owner) -> List<OrderId> {
  claim every id: OrderId {
    result.has(id) == (@get(id) is some(account) and is_resting_order_of(account.status, owner))
  }

  claim every j in 0..result.size {
    every i in 0..j { result[i] < result[j] }
  }

  @roster.orders_of(owner)
}

// Whether every account but one is as it was.
pub spec fn Ledger.differs_only_at(self, earlier: Ledger, id: OrderId) -> Bool {
  every other: OrderId { other == id or @get(other) == earlier.get(other) }
}

// Opens an account for a new order, all of which remains.
pub fn Ledger.open(
  edit self,
  side: Side,
  price: Price,
  quantity: Quantity,
  peak: Peak,
  is_fill_or_kill: Bool,
  owner: Owner?,
  prevention: Prevention,
) -> OrderId {
  claim result == (old self).size() + 1 and @size() == result and @differs_only_at(old self, result)
  claim @get(result) == Account {
    status: Status { side, price, quantity, filled: 0, canceled: 0, remaining: quantity, owner },
    peak,
    is_fill_or_kill,
    prevention,
    slot: 0,
  }

  @rows.push(Row {
    side,
    is_fill_or_kill,
    prevention,
    has_owner: owner is not none,
    owner: owner else 0,
    price,
    remaining: quantity,
    peak,
  })

  if owner is some(whose) and quantity > 0 { @roster.add(whose, @rows.size) }
  @rows.size
}

pub fn Ledger.set_slot(edit self, id: OrderId, slot: Slot) {
  proved require @has(id)
  claim @size() == (old self).size() and @differs_only_at(old self, id)
  claim @get(id) == Account { ..(old self).account(id), slot }

  @rows[id - 1].slot = slot
}

// Whether an order's quantity would still fit in 64 bits, if this much of it remained.
pub spec fn can_hold(order: Status, remaining: Int) -> Bool {
  order.filled + order.canceled + remaining <= Int.max_value()
}

// Sets an order's price and what remains of it. What's taken away counts as canceled, and what's
// added counts toward the order's quantity.
pub fn Ledger.amend(edit self, id: OrderId, price: Price, remaining: Quantity) {
  proved require @has(id) and @account(id).status.remaining > 0
  proved require remaining > 0 and can_hold(@account(id).status, remaining)
  claim @size() == (old self).size() and @differs_only_at(old self, id)
  claim @get(id) is some(now)
    and (old self).get(id) is some(was)
    and has_same_terms(now, was)
    and now.slot == was.slot
    and is_amended(now.status, was.status, price, remaining)

  edit row = @rows[id - 1]
  row.canceled += max(row.remaining - remaining, 0)
  row.price = price
  row.remaining = remaining
}

// Cancels all that remains of an order.
pub fn Ledger.cancel(edit self, id: OrderId) {
  proved require @has(id)
  claim @size() == (old self).size() and @differs_only_at(old self, id)
  claim @get(id) is some(now) and is_canceled(now, (old self).account(id))

  edit row = @rows[id - 1]
  row.canceled += row.remaining
  row.remaining = 0
  if row.has_owner { @roster.remove(row.owner, id) }
}

// Takes some of what a finished order has canceled, and makes it what remains.
pub fn Ledger.reopen(edit self, id: OrderId, quantity: Quantity) {
  proved require @has(id) and @account(id).status.remaining == 0
  proved require 1 <= quantity <= @account(id).status.canceled
  claim @size() == (old self).size() and @differs_only_at(old self, id)
  claim @get(id) is some(now)
    and (old self).get(id) is some(was)
    and has_same_terms(now, was)
    and is_reinstated(now.status, was.status, quantity, traded: 0, stopped: 0)

  edit row = @rows[id - 1]
  row.canceled -= quantity
  row.remaining = quantity
  if row.has_owner { @roster.add(row.owner, id) }
}

// Fills both orders of each trade.
pub fn Ledger.settle(edit self, trades: [Trade]) {
  proved require every trade in trades { @has(trade.maker) and @has(trade.taker) }
  proved require every id: OrderId {
    if @has(id) { traded_by(trades, id) <= @account(id).status.remaining }
  }

  claim @size() == (old self).size()
  claim every id: OrderId {
    if (old self).get(id) is some(was) {
      @get(id) is some(now) and is_filled(now, was, traded_by(trades, id))
    }
  }

  for trade in trades {
    @fill(trade.maker, trade.quantity)
    @fill(trade.taker, trade.quantity)
  }
}

fn Ledger.fill(edit self, id: OrderId, quantity: Quantity) {
  proved require @has(id) and quantity <= @account(id).status.remaining
  claim @size() == (old self).size() and @differs_only_at(old self, id)
  claim @get(id) is some(now) and is_filled(now, (old self).account(id), quantity)

  edit row = @rows[id - 1]
  row.remaining -= quantity
  row.filled += quantity
  if row.has_owner and row.remaining == 0 { @roster.remove(row.owner, id) }
}

// Whether an order still has the terms and the choice that it was submitted with.
pub spec fn has_same_terms(now: Account, was: Account) -> Bool {
  now.peak == was.peak
    and now.is_fill_or_kill == was.is_fill_or_kill
    and now.prevention == was.prevention
}

// Whether an account differs from what it was only in that all that remained is canceled.
pub spec fn is_canceled(now: Account, was: Account) -> Bool {
  has_same_terms(now, was) and has_canceled_the_rest(now.status, was.status)
}

// Whether an account differs from what it was only in that this much more has filled.
pub spec fn is_filled(now: Account, was: Account, quantity: Int) -> Bool {
  has_same_terms(now, was) and now.slot == was.slot and has_filled(now.status, was.status, quantity)
}
