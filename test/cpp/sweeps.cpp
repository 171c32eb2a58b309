// Checks that one iceberg doesn't make a sweep of a long queue much slower. Walking the queue over
// and over would still give the right answer, so no claim or model would notice.
#include <algorithm>
#include <numeric>
#include <random>
#include <vector>

#include "check.hpp"
#include "orderbook.hpp"
#include "timing.hpp"

using namespace orderbook;

constexpr Price price = 100;
constexpr Quantity lot = 100;

// A queue of plain lots and one odd order, and an order that trades with them all.
struct Sweep {
  int orders;
  Quantity odd_size, odd_peak;
  // How much of the queue the sweep leaves.
  Quantity left = 0;
  // The orders are canceled and reinstated in random order, which scatters them in memory.
  bool is_scattered = false;
  OrderId odd_id = orders / 2;
  Side resting = Side::sell;
  // Whose the sweep is.
  std::optional<Owner> owner = std::nullopt;
};

static double time_sweep(const Sweep& sweep, Terms odd_terms) {
  Book book;
  for (OrderId id = 1; id <= sweep.orders; id++) {
    bool is_odd = id == sweep.odd_id;
    book.submit(sweep.resting, price, is_odd ? sweep.odd_size : lot, is_odd ? odd_terms : plain());
  }

  if (sweep.is_scattered) {
    std::vector<OrderId> ids(sweep.orders);
    std::iota(ids.begin(), ids.end(), 1);
    std::shuffle(ids.begin(), ids.end(), std::mt19937_64(1));
    for (OrderId id : ids) book.reinstate(id, book.cancel(id));
  }

  Quantity wanted = (sweep.orders - 1) * lot + sweep.odd_size - sweep.left;
  Side side = sweep.resting == Side::sell ? Side::buy : Side::sell;
  std::optional<Receipt> receipt;  // Freeing its trades isn't part of the sweep.
  double seconds =
      seconds_for([&] { receipt = book.submit(side, price, wanted, plain(), sweep.owner); });
  CHECK(receipt->status.filled == wanted);
  return seconds;
}

// Returns how many times as long the sweep takes when the odd order is an iceberg.
static double slowdown(const Sweep& sweep, int tries) {
  auto [without, with] = best_times(tries, [&] { return time_sweep(sweep, plain()); },
                                    [&] { return time_sweep(sweep, iceberg(sweep.odd_peak)); });
  return with / without;
}

static void check_slowdown(const char* what, double times) {
  std::printf("%5.1f times as long with an iceberg: %s\n", times, what);
  CHECK(times <= 4);
}

// Draws icebergs of every magnitude of size and peak, anywhere in the queue, and sweeps that take
// all or most of it. Returns the worst slowdown.
static double worst_drawn_slowdown() {
  std::mt19937_64 random(1);
  auto up_to = [&](Quantity most) { return 1 + Quantity(random() % most); };
  auto any_magnitude = [&](Quantity most) { return up_to(1 + ((most - 1) >> random() % 63)); };

  double worst = 0;
  for (int draw = 0; draw < 100; draw++) {
    constexpr int orders = 10'000;
    Quantity size = 1 + any_magnitude(INT64_MAX - orders * lot);
    Sweep sweep{orders, size, any_magnitude(size - 1)};
    OrderId places[] = {1, up_to(orders), orders};
    sweep.odd_id = places[random() % 3];

    // Were the odd order plain, a sweep that ended in it would spare those behind it.
    bool is_last = sweep.odd_id == orders;
    Quantity leftovers[] = {0, 1, up_to(is_last ? size : orders * lot / 4)};
    sweep.left = leftovers[random() % 3];
    sweep.is_scattered = sweep.left <= 1 && random() % 2 == 0;
    if (random() % 2 == 0) sweep.resting = Side::buy;
    if (random() % 2 == 0) sweep.owner = 1;

    // Each of these is over in a millisecond, and only the worst counts, so they need many tries.
    worst = std::max(worst, slowdown(sweep, 15));
  }
  return worst;
}

int main() {
  check_slowdown("the worst of 100 drawn sweeps", worst_drawn_slowdown());
  constexpr int million = 1'000'000;
  check_slowdown("10,000 scattered, and one shows 99", slowdown({10'000, lot, 99, 0, true}, 9));
  check_slowdown("a million scattered, and one shows 99", slowdown({million, lot, 99, 0, true}, 2));
  check_slowdown("a million, around 10^12 that shows 1",
                 slowdown({million + 1, Quantity{million} * million, 1, 1}, 3));
}
