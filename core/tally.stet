// What an order would trade, added up one price at a time. Every quote is made from one of these.

import ./market { Price, Quantity, Quote }
import ./rules { Deal, deal_at, no_deal }

pub type Tally {
  pub readonly wanted: Quantity,
  // How much of that it has yet to find.
  pub readonly left: Quantity,
  // Negative and positive prices can cancel out, so only the final cost has to fit in 64 bits.
  cost: i128 = 0,
  worst_price: Price? = none,
}
  // No price is beyond 2^63 either way, so 128 bits are enough. As a claim, this would leave two
  // guards in `add`.
  where left <= wanted
    and -i128(wanted - left) * (1 << 63) <= cost <= i128(wanted - left) * (1 << 63)

pub fn Tally.quantity(self) -> Quantity { @wanted - @left }

pub spec fn Tally.deal(self) -> Deal {
  Deal { quantity: @quantity(), cost: @cost, last_price: @worst_price }
}

pub fn Tally.new(wanted: Quantity) -> Tally {
  claim result.wanted == wanted and result.deal() == no_deal()

  Tally { wanted, left: wanted }
}

// Adds what would trade at the next price, which becomes the worst.
pub fn Tally.add(edit self, price: Price, quantity: Quantity) {
  require quantity <= @left
  claim @wanted == old @wanted and @deal() == (old self).deal().then(deal_at(price, quantity))

  @left -= quantity
  @cost += i128(quantity) * i128(price)
  @worst_price = price
}

// Returns none if the cost doesn't fit in 64 bits.
pub fn Tally.quote(self) -> Quote? {
  claim (result is not none) == @deal().is_quotable()
  claim if result is some(quote) { @deal().is_quoted_by(quote) }

  Quote { quantity: @quantity(), cost: try Int.of(@cost), worst_price: @worst_price }
}
