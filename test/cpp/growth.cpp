// Checks that a small request is about as quick in a large book as in a small one. A call that
// walked the whole book would still give the right answer, so no claim or model would notice.
#include "check.hpp"
#include "orderbook.hpp"
#include "timing.hpp"

using namespace orderbook;

constexpr Quantity lot = 1'000'000;

// Orders 1 to `size` are icebergs that queue at a price of 1, and there are `size` worse prices.
static Book offers(int size) {
  Book book;
  for (int order = 0; order < size; order++) book.submit(Side::sell, 1, lot, iceberg(1));
  for (int away = 1; away <= size; away++) book.submit(Side::sell, 1 + away, lot);
  return book;
}

// The same, with a different owner for each order: its id. Owner 0 has `size` finished orders.
static Book owned_offers(int size) {
  Book book;
  for (Owner owner = 1; owner <= size; owner++) book.submit(Side::sell, 1, lot, iceberg(1), owner);
  for (int away = 1; away <= size; away++) {
    book.submit(Side::sell, 1 + away, lot, plain(), size + away);
  }
  for (int order = 0; order < size; order++) book.submit(Side::buy, 0, 1, plain(), 0);
  book.cancel_all(0);
  return book;
}

template <class Request>
static double time_requests(Book& book, int size, Request request) {
  return seconds_for([&] {
    for (int step = 0; step < 5000; step++) request(book, OrderId{1 + step * 7919 % size});
  });
}

// The larger book is 1,000 times the size. The margin is for cache misses and a busy machine.
template <class Request>
static void check_growth(const char* what, Request request, Book (*make)(int) = offers) {
  constexpr int few = 100, many = 100'000;
  Book small_book = make(few), large_book = make(many);
  auto [small, large] = best_times(5, [&] { return time_requests(small_book, few, request); },
                                   [&] { return time_requests(large_book, many, request); });
  std::printf("%6.2f ms when small, %6.2f when large: %s\n", 1e3 * small, 1e3 * large, what);
  CHECK(large <= 30 * small + 0.02);
}

int main() {
  check_growth("joining a queue and canceling", [](Book& book, OrderId) {
    book.cancel(book.submit(Side::sell, 1, 1).id);
  });
  check_growth("opening and closing a price", [](Book& book, OrderId) {
    for (Price price : {INT64_MIN, INT64_MAX}) book.cancel(book.submit(Side::sell, price, 1).id);
  });
  check_growth("shrinking and growing", [](Book& book, OrderId id) {
    for (Quantity remaining : {lot - 1, lot}) book.amend(id, 1, remaining);
  });
  auto pull_and_reinstate = [](Book& book, OrderId id) {
    CHECK(book.reinstate(id, book.cancel(id)).status.remaining == lot);
  };
  check_growth("canceling and reinstating", pull_and_reinstate);
  check_growth("trading", [](Book& book, OrderId) {
    for (Terms terms : {plain(), fill_or_kill()}) {
      CHECK(book.submit(Side::buy, INT64_MAX, 2, terms).trades.size() == 2);
    }
  });
  check_growth("killing an order that reaches few prices", [](Book& book, OrderId) {
    CHECK(book.submit(Side::buy, 3, INT64_MAX, fill_or_kill()).trades.empty());
  });
  check_growth("asking about the front of the book", [](Book& book, OrderId id) {
    CHECK(book.depth(Side::sell, 3).size() == 3);
    CHECK(book.quote(Side::buy, 2, Counting::with_hidden).cost == 2);
    CHECK(book.queue_position(2)->orders_ahead == 1);
    CHECK(book.status(id)->remaining == lot);
  });

  auto check_with_owners = [](const char* what, auto request) {
    check_growth(what, request, owned_offers);
  };
  check_with_owners("listing and canceling an owner's orders", [](Book& book, OrderId id) {
    CHECK(book.orders_of(id).size() == 1);
    book.submit(Side::sell, 1, 1, plain(), 0);
    CHECK(book.orders_of(0).size() == 1 && book.cancel_all(0).size() == 1);
  });
  check_with_owners("canceling and reinstating an owned order", pull_and_reinstate);
  check_with_owners("an owner's trades and quotes", [](Book& book, OrderId) {
    for (Prevention choice : {Prevention::cancel_incoming, Prevention::cancel_resting}) {
      CHECK(book.quote(Side::buy, 2, Counting::with_hidden, 0, choice).cost == 2);
      for (Terms terms : {plain(), fill_or_kill()}) {
        CHECK(book.submit(Side::buy, INT64_MAX, 2, terms, 0, choice).trades.size() == 2);
      }
    }
  });
  check_with_owners("stopping at an own order near the front", [](Book& book, OrderId) {
    CHECK(book.quote(Side::buy, INT64_MAX, Counting::with_hidden, 2).quantity <= 1);
    CHECK(book.submit(Side::buy, INT64_MAX, lot, fill_or_kill(), 2).trades.empty());
    CHECK(book.submit(Side::buy, INT64_MAX, INT64_MAX, plain(), 2).cancellations.size() == 1);
  });
  check_with_owners("killing an owned order that wants too much", [](Book& book, OrderId) {
    CHECK(book.submit(Side::buy, 3, INT64_MAX, fill_or_kill(), 0).trades.empty());
  });
  check_with_owners("canceling an own order at the front", [](Book& book, OrderId) {
    book.submit(Side::sell, 0, 1, plain(), 0);
    Receipt receipt = book.submit(Side::buy, INT64_MAX, 1, plain(), 0, Prevention::cancel_resting);
    CHECK(receipt.cancellations.size() == 1 && receipt.trades.size() == 1);
  });
}
