// Runs large and awkward loads through the built library, checks the answers and prints the times.
#include <random>
#include <thread>
#include <vector>

#include "check.hpp"
#include "orderbook.hpp"
#include "timing.hpp"

using namespace orderbook;

constexpr std::int64_t million = 1'000'000;

template <class Work>
static void timed(const char* what, std::int64_t count, Work work) {
  std::printf("%6.0f ns each: %s\n", 1e9 * seconds_for(work) / count, what);
}

// Most orders rest near the best prices and are soon canceled, as on a real market.
static void busy_day() {
  constexpr std::int64_t requests = 5 * million;
  Book book;
  std::mt19937_64 random(1);
  OrderId newest = book.submit(Side::buy, 990, 1).id;
  Quantity traded = 0;
  timed("a request, on a busy day", requests, [&] {
    for (std::int64_t step = 0; step < requests; step++) {
      std::uint64_t bits = random();
      auto draw = [&](int choices) { return int(std::exchange(bits, bits / choices) % choices); };
      int action = draw(20), away = draw(24) - 3;
      Quantity quantity = 1 + draw(100);
      OrderId recent = std::max<OrderId>(newest - draw(200), 1);
      auto price_for = [&](Side side) { return side == Side::buy ? 1000 - away : 1000 + away; };
      if (action < 10) {
        Side side = draw(2) == 0 ? Side::buy : Side::sell;
        Terms terms = action == 0 ? iceberg(10) : action == 1 ? fill_or_kill() : plain();
        Receipt receipt = book.submit(side, price_for(side), quantity, terms);
        for (const Trade& trade : receipt.trades) traded += trade.quantity;
        newest = receipt.id;
      } else if (action < 18) {
        book.cancel(recent);
      } else if (Status status = *book.status(recent); status.remaining > 0) {
        Receipt receipt = book.amend(recent, price_for(status.side), quantity);
        for (const Trade& trade : receipt.trades) traded += trade.quantity;
      }
    }
  });

  for (Side side : {Side::buy, Side::sell}) {
    Quantity filled = 0, remaining = 0;
    for (OrderId id = 1; id <= newest; id++) {
      Status status = *book.status(id);
      CHECK(status.quantity == status.filled + status.canceled + status.remaining);
      if (status.side == side) filled += status.filled, remaining += status.remaining;
    }

    Side other = side == Side::buy ? Side::sell : Side::buy;
    CHECK(filled == traded);
    CHECK(remaining == book.quote(other, INT64_MAX, Counting::with_hidden).quantity);
  }
}

static void one_long_queue() {
  constexpr std::int64_t half = million / 2, trillion = million * million;
  Book book;
  timed("joining a queue of a million", million, [&] {
    for (int step = 0; step < million; step++) book.submit(Side::sell, 1, 2 * trillion, iceberg(1));
  });
  timed("canceling from all through it", half, [&] {
    for (std::int64_t step = 0; step < half; step++) book.cancel(step * 7919 % half * 2 + 1);
  });
  timed("an order that's ahead, in finding a position", half, [&] {
    CHECK(book.queue_position(million)->orders_ahead == half - 1);
  });
  timed("a trade that takes a trillion slices", half, [&] {
    Receipt receipt = book.submit(Side::buy, 1, half * trillion + 1);
    CHECK(receipt.trades.size() == half && receipt.trades[0].quantity == trillion + 1);
  });
  CHECK(book.queue_position(4)->orders_ahead == 0);
}

static void many_prices() {
  Book book;
  timed("opening one of a million prices", million, [&] {
    for (Price step = 0; step < million; step++) book.submit(Side::sell, step * 7919 % million, 1);
  });

  // Readers may share a book.
  std::vector<std::thread> readers;
  for (int count = 0; count < 4; count++) {
    readers.emplace_back([&book] {
      CHECK(book.depth(Side::sell).size() == million);
      Quote quote = book.quote(Side::buy, million, Counting::with_hidden);
      CHECK(quote.cost == million * (million - 1) / 2);
      for (OrderId id = 1; id <= 10'000; id++) CHECK(book.queue_position(id)->orders_ahead == 0);
    });
  }
  for (std::thread& reader : readers) reader.join();

  timed("a price, in sweeping them all", million, [&] {
    Receipt receipt = book.submit(Side::buy, million, million, fill_or_kill());
    CHECK(receipt.trades.size() == million);
    for (Price price = 0; price < million; price++) CHECK(receipt.trades[price].price == price);
  });
}

// Owners 0 and 1 take turns in one queue, and owner 2 has a bid at each of a million prices.
static void a_few_large_owners() {
  constexpr std::int64_t half = million / 2, trillion = million * million;
  Book book;
  timed("an owned order, in building a book of two million", 2 * million, [&] {
    for (std::int64_t step = 0; step < million; step++) {
      book.submit(Side::sell, 1, 2 * trillion, iceberg(1), step % 2);
      book.submit(Side::buy, step - million, 1, plain(), 2);
    }
  });
  timed("an order that's met, in an owner's quote", million, [&] {
    Quote quote = book.quote(Side::buy, INT64_MAX, Counting::with_hidden, 1,
                             Prevention::cancel_resting);
    CHECK(quote.quantity == million * trillion);
  });
  timed("an order that's met, in trading around the owner's", million, [&] {
    Receipt receipt = book.submit(Side::buy, 1, half * trillion, fill_or_kill(), 1,
                                  Prevention::cancel_resting);
    CHECK(receipt.trades.size() == half && receipt.cancellations.size() == half);
  });
  timed("listing one of an owner's million", million, [&] {
    CHECK(book.orders_of(2).size() == million);
  });
  timed("canceling one of an owner's million", million, [&] {
    CHECK(book.cancel_all(2).size() == million);
  });
  CHECK(book.orders_of(0).size() == half && book.orders_of(1).empty());
  CHECK(book.depth(Side::buy).empty());
}

// One owner pulls a million orders at a thousand prices, and wants them back.
static void a_scare() {
  Book book;
  timed("submitting one of an owner's million", million, [&] {
    for (int step = 0; step < million; step++) book.submit(Side::sell, step % 1000, 5, plain(), 1);
  });
  Cancellations pulled = book.cancel_all(1);
  timed("reinstating one of them", million, [&] {
    for (const Cancellation& own : pulled) book.reinstate(own.id, own.quantity);
  });
  timed("canceling and reinstating the same one", million, [&] {
    for (int step = 0; step < million; step++) book.reinstate(1, book.cancel(1));
  });
  CHECK(book.orders_of(1).size() == million && book.queue_position(1)->orders_ahead == 999);

  book.cancel_all(1);
  OrderId bid = book.submit(Side::buy, 1000, 5 * million, fill_or_kill()).id;
  for (OrderId id = million; id >= 1; id--) book.reinstate(id, 5);
  timed("a trade, in reinstating an order that takes them all", million, [&] {
    Receipt receipt = book.reinstate(bid, 5 * million);
    CHECK(receipt.trades.size() == million && receipt.trades[0].maker == million - 999);
  });
  CHECK(bid == million + 1 && book.orders_of(1).empty());
}

int main() {
  busy_day();
  one_long_queue();
  many_prices();
  a_few_large_owners();
  a_scare();
}
