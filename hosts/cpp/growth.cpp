// Checks that a small request is about as quick in a large book as in a small one. A call that
// walked the whole book would still give the right answer, so no claim or model would notice.
#include <algorithm>
#include <ctime>
#include <limits>

#include "check.hpp"
#include "orderbook.hpp"

using namespace orderbook;

constexpr Quantity lot = 1'000'000;

// Orders 1 to `size` are icebergs that queue at a price of 1, and there are `size` worse prices.
static Book offers(int size) {
  Book book;
  for (int order = 0; order < size; order++) book.submit(Side::sell, 1, lot, iceberg(1));
  for (int away = 1; away <= size; away++) book.submit(Side::sell, 1 + away, lot);
  return book;
}

// This counts processor time, and takes the best of several tries, so a busy machine can pass.
template <class Request>
static double time_for(int size, Request request) {
  Book book = offers(size);
  std::clock_t best = std::numeric_limits<std::clock_t>::max();
  for (int attempt = 0; attempt < 5; attempt++) {
    std::clock_t start = std::clock();
    for (int step = 0; step < 5000; step++) request(book, OrderId{1 + step * 7919 % size});
    best = std::min(best, std::clock() - start);
  }
  return double(best) / CLOCKS_PER_SEC;
}

// The larger book is 1,000 times the size. The margin is for cache misses and a coarse clock.
template <class Request>
static void check_growth(const char* what, Request request) {
  double small = time_for(100, request), large = time_for(100'000, request);
  std::printf("%6.2f ms when small, %6.2f when large: %s\n", 1e3 * small, 1e3 * large, what);
  CHECK(large <= 30 * small + 0.02);
}

int main() {
  check_growth("joining a queue and canceling", [](Book& book, OrderId) {
    book.cancel(book.submit(Side::sell, 1, 1).id);
  });
  check_growth("opening and closing a price", [](Book& book, OrderId) {
    for (Price price : {INT64_MIN, INT64_MAX}) book.cancel(book.submit(Side::sell, price, 1).id);
  });
  check_growth("shrinking and growing", [](Book& book, OrderId id) {
    for (Quantity remaining : {lot - 1, lot}) book.amend(id, 1, remaining);
  });
  check_growth("trading", [](Book& book, OrderId) {
    for (Terms terms : {plain(), fill_or_kill()}) {
      CHECK(book.submit(Side::buy, INT64_MAX, 2, terms).trades.size() == 2);
    }
  });
  check_growth("killing an order that reaches few prices", [](Book& book, OrderId) {
    CHECK(book.submit(Side::buy, 3, INT64_MAX, fill_or_kill()).trades.empty());
  });
  check_growth("asking about the front of the book", [](Book& book, OrderId id) {
    CHECK(book.depth(Side::sell, 3).size() == 3);
    CHECK(book.quote(Side::buy, 2, Counting::with_hidden).cost == 2);
    CHECK(book.queue_position(2)->orders_ahead == 1);
    CHECK(book.status(id)->remaining == lot);
  });
}
