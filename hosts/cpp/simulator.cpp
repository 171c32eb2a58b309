// A small trading simulator. It keeps the traders and draws the chart, and the book does the rest.
#include <cstdlib>
#include <iomanip>
#include <iostream>
#include <random>
#include <string>
#include <vector>

#include "orderbook.hpp"

// test/hosts.sh also builds this with a far higher price, to check that `pay` catches an overflow.
#ifndef OPENING_PRICE
#define OPENING_PRICE 1000
#endif

using namespace orderbook;

// A trader's place in the simulator's list is its number as an owner.
struct Trader {
  std::string name;
  Terms terms;
  Quantity largest_order;
  // How far from the last price it places its orders. Below zero, it reaches across to trade.
  Price nearest, farthest;
  Prevention prevention;

  std::int64_t shares = 0, cash = 0;
};

class Simulator {
 public:
  // Gives a trader a turn. One that has many orders out moves or cancels an old one.
  void step() {
    Owner owner = between(0, trader_count() - 1);
    const Trader& trader = traders_[owner];
    OrderIds orders = book_.orders_of(owner);

    Quantity quantity = between(1, trader.largest_order);
    if (orders.size() < 20) {
      Side side = between(0, 1) == 0 ? Side::buy : Side::sell;
      Price price = pick_price(trader, side);
      settle(book_.submit(side, price, quantity, trader.terms, owner, trader.prevention));
    } else if (OrderId id = orders[between(0, 9)]; between(0, 1) == 0) {
      settle(book_.amend(id, pick_price(trader, book_.status(id)->side), quantity));
    } else {
      book_.cancel(id);
    }
  }

  void report() const {
    Depth offers = book_.depth(Side::sell, 5);
    for (std::size_t at = offers.size(); at-- > 0;) draw("offer", offers[at]);
    std::cout << " last " << std::setw(5) << last_price_ << "\n";
    for (const DepthLevel& bid : book_.depth(Side::buy, 5)) draw("  bid", bid);

    for (Counting counting : {Counting::visible_only, Counting::with_hidden}) {
      Quote quote = book_.quote(Side::buy, 300, counting);
      std::cout << (counting == Counting::visible_only ? "\nBy what's shown, " : "In fact, ")
                << quote.quantity << " shares would cost " << quote.cost << ".\n";
    }

    std::cout << "\n";
    for (Owner owner = 0; owner < trader_count(); owner++) {
      const Trader& trader = traders_[owner];
      std::cout << std::setw(13) << trader.name << std::setw(7) << trader.shares << " shares"
                << std::setw(10) << trader.cash << " cash";
      Quote quote = book_.quote(Side::buy, 300, Counting::with_hidden, owner, trader.prevention);
      std::cout << ", could buy " << quote.quantity << " for " << quote.cost;
      if (OrderIds orders = book_.orders_of(owner); !orders.empty()) {
        QueuePosition position = *book_.queue_position(orders[orders.size() - 1]);
        std::cout << ", newest order has " << position.visible_ahead << " ahead";
      }
      std::cout << "\n";
    }

    std::cout << "\n" << self_trades_ << " of " << trades_
              << " trades had the same trader on both sides.\n"
              << prevented_ << " orders were canceled to prevent that.\n";
  }

  // Each trader withdraws what it still has out.
  void close() {
    std::size_t withdrawn = 0;
    for (Owner owner = 0; owner < trader_count(); owner++) {
      withdrawn += book_.cancel_all(owner).size();
    }
    std::cout << withdrawn << " orders were withdrawn at the close.\n";
  }

 private:
  Owner trader_count() const { return Owner(traders_.size()); }

  Trader& trader_of(OrderId id) { return traders_[*book_.status(id)->owner]; }

  std::int64_t between(std::int64_t low, std::int64_t high) {
    return low + std::int64_t(random_() % (high - low + 1));
  }

  Price pick_price(const Trader& trader, Side side) {
    Price distance = between(trader.nearest, trader.farthest);
    return side == Side::buy ? last_price_ - distance : last_price_ + distance;
  }

  void settle(const Receipt& receipt) {
    for (const Trade& trade : receipt.trades) {
      Trader *buyer = &trader_of(trade.taker), *seller = &trader_of(trade.maker);
      if (receipt.status.side == Side::sell) std::swap(buyer, seller);
      buyer->shares += trade.quantity;
      seller->shares -= trade.quantity;
      pay(*buyer, *seller, trade);
      last_price_ = trade.price;
      self_trades_ += buyer == seller;
    }
    trades_ += receipt.trades.size();
    prevented_ += receipt.cancellations.size();
  }

  // The book makes a trade whatever it's worth, so its value is ours to check.
  static void pay(Trader& buyer, Trader& seller, const Trade& trade) {
    std::int64_t value;
    if (__builtin_mul_overflow(trade.quantity, trade.price, &value) ||
        __builtin_sub_overflow(buyer.cash, value, &buyer.cash) ||
        __builtin_add_overflow(seller.cash, value, &seller.cash)) {
      std::cerr << "A trader's cash wouldn't fit in 64 bits.\n";
      std::exit(1);
    }
  }

  static void draw(const char* label, const DepthLevel& level) {
    std::cout << label << std::setw(6) << level.price << std::setw(5) << level.visible << " "
              << std::string((level.visible + 4) / 5, '#') << "\n";
  }

  Book book_;
  std::vector<Trader> traders_ = {
      {"market maker", plain(), 50, 1, 5, Prevention::cancel_resting},
      {"pension fund", iceberg(10), 200, 1, 6, Prevention::cancel_incoming},
      {"day trader", plain(), 60, -4, 2, Prevention::cancel_resting},
      {"block trader", fill_or_kill(), 150, -4, -1, Prevention::cancel_incoming},
  };
  std::size_t trades_ = 0, self_trades_ = 0, prevented_ = 0;
  Price last_price_ = OPENING_PRICE;
  std::mt19937_64 random_{1};
};

int main() {
  Simulator simulator;
  for (int turn = 0; turn < 10'000; turn++) simulator.step();
  simulator.report();
  simulator.close();
}
