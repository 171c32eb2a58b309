// A small trading simulator. It keeps the traders and draws the chart, and the book does the rest.
#include <algorithm>
#include <iomanip>
#include <iostream>
#include <random>
#include <string>
#include <unordered_map>
#include <vector>

#include "orderbook.hpp"

using namespace orderbook;

struct Trader {
  std::string name;
  Terms terms;
  Quantity largest_order;
  // How far from the last price it places its orders. Below zero, it reaches across to trade.
  Price nearest, farthest;

  std::vector<OrderId> orders = {};
  std::int64_t shares = 0, cash = 0;
};

class Simulator {
 public:
  // Gives a trader a turn. One that has many orders out moves or cancels an old one.
  void step() {
    Trader& trader = traders_[between(0, traders_.size() - 1)];
    auto& orders = trader.orders;
    auto is_finished = [&](OrderId id) { return book_.status(id)->remaining == 0; };
    orders.erase(std::remove_if(orders.begin(), orders.end(), is_finished), orders.end());

    Quantity quantity = between(1, trader.largest_order);
    if (orders.size() < 20) {
      Side side = between(0, 1) == 0 ? Side::buy : Side::sell;
      Receipt receipt = book_.submit(side, pick_price(trader, side), quantity, trader.terms);
      owners_[receipt.id] = &trader;
      orders.push_back(receipt.id);
      settle(receipt);
    } else if (OrderId id = orders[between(0, 9)]; between(0, 1) == 0) {
      settle(book_.amend(id, pick_price(trader, book_.status(id)->side), quantity));
    } else {
      book_.cancel(id);
    }
  }

  void report() const {
    Depth offers = book_.depth(Side::sell, 5);
    for (std::size_t at = offers.size(); at-- > 0;) draw("offer", offers[at]);
    std::cout << " last " << std::setw(5) << last_price_ << "\n";
    for (const DepthLevel& bid : book_.depth(Side::buy, 5)) draw("  bid", bid);

    for (Counting counting : {Counting::visible_only, Counting::with_hidden}) {
      Quote quote = book_.quote(Side::buy, 300, counting);
      std::cout << (counting == Counting::visible_only ? "\nBy what's shown, " : "In fact, ")
                << quote.quantity << " shares would cost " << quote.cost << ".\n";
    }

    std::cout << "\n";
    for (const Trader& trader : traders_) {
      std::cout << std::setw(13) << trader.name << std::setw(7) << trader.shares << " shares"
                << std::setw(10) << trader.cash << " cash";
      auto position = trader.orders.empty() ? std::nullopt
                                            : book_.queue_position(trader.orders.back());
      if (position) std::cout << ", newest order has " << position->visible_ahead << " ahead";
      std::cout << "\n";
    }
  }

 private:
  std::int64_t between(std::int64_t low, std::int64_t high) {
    return low + std::int64_t(random_() % (high - low + 1));
  }

  Price pick_price(const Trader& trader, Side side) {
    Price distance = between(trader.nearest, trader.farthest);
    return side == Side::buy ? last_price_ - distance : last_price_ + distance;
  }

  void settle(const Receipt& receipt) {
    for (const Trade& trade : receipt.trades) {
      Trader *buyer = owners_.at(trade.taker), *seller = owners_.at(trade.maker);
      if (receipt.status.side == Side::sell) std::swap(buyer, seller);
      buyer->shares += trade.quantity;
      seller->shares -= trade.quantity;
      buyer->cash -= trade.quantity * trade.price;
      seller->cash += trade.quantity * trade.price;
      last_price_ = trade.price;
    }
  }

  static void draw(const char* label, const DepthLevel& level) {
    std::cout << label << std::setw(6) << level.price << std::setw(5) << level.visible << " "
              << std::string((level.visible + 4) / 5, '#') << "\n";
  }

  Book book_;
  std::vector<Trader> traders_ = {
      {"market maker", plain(), 50, 1, 5},
      {"pension fund", iceberg(10), 200, 1, 6},
      {"day trader", plain(), 60, -4, 2},
      {"block trader", fill_or_kill(), 150, -4, -1},
  };
  std::unordered_map<OrderId, Trader*> owners_;
  Price last_price_ = 1000;
  std::mt19937_64 random_{1};
};

int main() {
  Simulator simulator;
  for (int turn = 0; turn < 10'000; turn++) simulator.step();
  simulator.report();
}
