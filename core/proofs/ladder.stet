part of ladder

// The trades at a new price are all the trades at that price, and change no other price's.
proof fn at_new_price(trades: [Trade], earlier: [Trade], price: Int) {
  require trades.size >= earlier.size and trades[..earlier.size] == earlier
  require every trade in earlier { trade.price != price }
  require every trade in trades[earlier.size..] { trade.price == price }
  claim at_price(earlier, price).is_empty() and at_price(trades, price) == trades[earlier.size..]
  claim every other: Int {
    other == price or at_price(trades, other) == at_price(earlier, other)
  }
}

// The levels go from the worst price to the best, and every queue is in one of them.
proof fn levels_in_order(ladder: Ladder) {
  spec all = ladder.levels.entries()
  claim every j in 0..all.size {
    every i in 0..j {
      is_better(ladder.side, all[j].value.price, all[i].value.price)
    }
  }

  claim every price: Price {
    ladder.queue(price).is_empty() or any entry in all { entry.value.price == price }
  }

  prove sorted.is_ascending(all)
}

// What some trades come to, once more have been made at one price.
proof fn deal_after_one_price(trades: [Trade], earlier: [Trade], price: Int) {
  require trades.size > earlier.size and trades[..earlier.size] == earlier

  spec later = trades[earlier.size..]

  require every trade in later { trade.price == price }

  claim deal_of(trades) == deal_of(earlier).then(deal_at(price, later.sum(trade => trade.quantity)))

  cost_at_one_price(later, price)
}

// Trades at one price cost that price times their whole quantity.
proof fn cost_at_one_price(trades: [Trade], price: Int) {
  require every trade in trades { trade.price == price }
  claim trades.sum(trade => trade.quantity * trade.price)
    == trades.sum(trade => trade.quantity) * price
}

// A change to the last level leaves the others where they are.
proof fn replacing_last(all: [Entry<Int, Level>], entry: Entry<Int, Level>) {
  require sorted.is_ascending(all) and all.last()?.key == entry.key
  claim identical(sorted.with_entry(all, entry), all[..all.size - 1] + [entry])

  sorted.ranges_resume_at_entry(all, all.size - 1)
}
