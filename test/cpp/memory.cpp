// Counts the bytes that the built library holds, and checks that they stay in proportion.
#include <algorithm>
#include <random>
#include <unordered_map>
#include <vector>

#include "check.hpp"
#include "orderbook.hpp"

using namespace orderbook;

// The library gets all of its memory through these functions.
namespace heap {

static std::unordered_map<void*, std::int64_t> sizes;
static std::int64_t held = 0;

static void* remember(void* block, std::size_t size) {
  CHECK(block != nullptr);
  held += sizes[block] = size;
  return block;
}

static void* forget(void* block) {
  if (auto entry = sizes.extract(block)) held -= entry.mapped();
  return block;
}

static const orderbook_Allocator allocator = {
    [](std::size_t size) { return remember(std::malloc(size), size); },
    [](std::size_t size) { return remember(std::calloc(1, size), size); },
    [](void* block, std::size_t size) { return remember(std::realloc(forget(block), size), size); },
    [](void* block) { std::free(forget(block)); },
};

}  // namespace heap

// One order stays at each of 500 prices, while 500 others follow the market across them all.
static void orders_that_move_on_leave_no_memory_behind() {
  constexpr int count = 500;
  Book book;
  for (int order = 0; order < count; order++) book.submit(Side::sell, 0, 1);
  for (Price price = 1; price <= count; price++) {
    book.submit(Side::sell, price, 1);
    for (OrderId id = 1; id <= count; id++) book.amend(id, price, 1);
  }

  std::printf("%lld bytes hold %d orders.\n", static_cast<long long>(heap::held), 2 * count);
  CHECK(2 * count * 64 <= heap::held && heap::held <= 2 * count * 256);
}

// Each order has a new owner, and is filled or canceled before the next comes.
static void owners_that_have_gone_leave_only_their_accounts() {
  auto held_after_a_day = [](bool has_owners) {
    Book book;
    for (Owner number = 0; number < 20'000; number++) {
      auto owner = has_owners ? std::optional(number) : std::nullopt;
      OrderId id = book.submit(Side::sell, 1, 1, plain(), owner).id;
      if (number % 2 == 0) book.submit(Side::buy, 1, 1);
      book.cancel(id);
    }
    return heap::held;
  };

  CHECK(held_after_a_day(true) <= held_after_a_day(false) + 2048);
}

// Two prices close and open again each time, and a third keeps one order throughout.
static void reinstating_over_and_over_takes_no_more_memory() {
  Book book;
  book.submit(Side::sell, 0, 1);
  for (int order = 0; order < 30; order++) book.submit(Side::sell, order % 3, 9, iceberg(2), 7);
  auto held_after = [&](int scares) {
    for (int scare = 0; scare < scares; scare++) {
      for (const Cancellation& own : book.cancel_all(7)) book.reinstate(own.id, own.quantity);
    }
    return heap::held;
  };

  std::int64_t at_first = held_after(1);
  CHECK(held_after(10'000) <= at_first && book.orders_of(7).size() == 30);
}

// The most orders and prices that one side has had at once.
struct Busiest {
  std::int64_t orders = 0, prices = 0;

  void note(const Depth& depth) {
    std::int64_t resting = 0;
    for (const DepthLevel& level : depth) resting += level.orders;
    orders = std::max(orders, resting);
    prices = std::max<std::int64_t>(prices, depth.size());
  }

  std::int64_t bytes() const { return 64 * orders + 56 * prices; }
};

// A crowd goes from price to price, by every means there is, and leaves stragglers where it was.
static void memory_stays_in_proportion_to_the_orders(int seed) {
  std::mt19937_64 random(seed);
  auto draw = [&](int choices) { return int(random() % choices); };
  Book book;
  OrderId accepted = 0;
  Busiest bids, offers;
  std::vector<OrderId> crowd(1 + draw(300));
  int prices = 1 + draw(600), spread = 1 + draw(3), rarity = 1 << draw(9);
  auto submit = [&](Side side, Price price, Terms terms) {
    return accepted = book.submit(side, price, 1 + draw(9), terms).id;
  };
  auto check = [&] {
    bids.note(book.depth(Side::buy));
    offers.note(book.depth(Side::sell));

    // A list may have room for twice what it holds, and a few small ones round that up.
    CHECK(heap::held <= 2 * (64 * accepted + bids.bytes() + offers.bytes()) + 2048);
  };

  for (int move = 0; move < 40; move++) {
    Price center = 1 + draw(prices);
    auto price_for = [&](Side side) {
      return side == Side::buy ? -center - draw(spread) : center + draw(spread);
    };
    for (OrderId& id : crowd) {
      Side side = id == 0 ? Side(draw(2)) : book.status(id)->side;
      Side other = side == Side::buy ? Side::sell : Side::buy;
      if (id != 0 && draw(rarity) == 0) {
        switch (draw(3)) {
          case 0: book.cancel(id); break;
          case 1: submit(side, price_for(side), plain()); break;
          case 2: submit(other, price_for(side), fill_or_kill()); break;
        }
        check();
      }

      if (id != 0 && book.status(id)->remaining > 0) {
        book.amend(id, price_for(side), 1 + draw(9));
      } else {
        id = submit(side, price_for(side), draw(2) == 0 ? plain() : iceberg(2));
      }
      check();
    }

    for (Side side : {Side::buy, Side::sell}) submit(side, price_for(side), plain());
    check();
  }
}

int main() {
  orderbook_use_allocator(&heap::allocator);
  for (int seed = 0; seed < 100; seed++) memory_stays_in_proportion_to_the_orders(seed);
  orders_that_move_on_leave_no_memory_behind();
  owners_that_have_gone_leave_only_their_accounts();
  reinstating_over_and_over_takes_no_more_memory();
  CHECK(heap::held == 0);
}
