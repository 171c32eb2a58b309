// Tests each call as C++ sees it. The matching rules have their own tests, in Stet.
#include <vector>

#include "check.hpp"
#include "orderbook.hpp"

using namespace orderbook;

template <class Request>
static std::optional<Refusal> refusal_of(Request request) {
  try {
    request();
    return std::nullopt;
  } catch (const Refused& refused) {
    return refused.reason;
  }
}

static void orders_trade_and_rest() {
  Book book;
  OrderId offer = book.submit(Side::sell, 100, 10).id;
  Receipt bid = book.submit(Side::buy, 101, 25);
  CHECK(bid.trades.size() == 1);
  CHECK(bid.trades[0].maker == offer && bid.trades[0].taker == bid.id);
  CHECK(bid.trades[0].price == 100 && bid.trades[0].quantity == 10);
  CHECK(bid.status.side == Side::buy && bid.status.price == 101 && bid.status.quantity == 25);
  CHECK(bid.status.filled == 10 && bid.status.canceled == 0 && bid.status.remaining == 15);
  CHECK(book.status(offer)->side == Side::sell && book.status(offer)->filled == 10);
  CHECK(!book.status(0) && !book.status(3));

  Depth bids = book.depth(Side::buy);
  CHECK(bids.size() == 1 && bids[0].price == 101 && bids[0].visible == 15 && bids[0].orders == 1);
  CHECK(book.depth(Side::sell).empty() && book.depth(Side::buy, 0).empty());
}

static void bad_orders_throw() {
  Book book;
  book.submit(Side::buy, 100, INT64_MAX);
  CHECK(refusal_of([&] { book.submit(Side::buy, 100, -1); }) == Refusal::quantity_not_positive);
  CHECK(refusal_of([&] { book.submit(Side::buy, 100, 1); }) == Refusal::too_large);
}

static void orders_can_be_canceled() {
  Book book;
  OrderId id = book.submit(Side::buy, 100, 10).id;
  CHECK(book.cancel(id) == 10 && book.cancel(id) == 0 && book.status(id)->canceled == 10);
  CHECK(refusal_of([&] { book.cancel(id + 1); }) == Refusal::unknown_order);
}

static void orders_can_be_amended() {
  Book book;
  OrderId offer = book.submit(Side::sell, 100, 3).id;
  Receipt bid = book.amend(book.submit(Side::buy, 99, 10).id, 101, 8);
  CHECK(bid.trades.size() == 1 && bid.trades[0].maker == offer && bid.status.price == 101);
  CHECK(bid.status.filled == 3 && bid.status.canceled == 2 && bid.status.remaining == 5);
  CHECK(refusal_of([&] { book.amend(offer, 100, 1); }) == Refusal::order_finished);
}

static void icebergs_show_their_peak() {
  Book book;
  book.submit(Side::sell, 100, 50, iceberg(8));
  CHECK(book.depth(Side::sell)[0].visible == 8);
  CHECK(refusal_of([&] { book.submit(Side::sell, 100, 5, iceberg(0)); }) ==
        Refusal::peak_not_positive);
}

static void fill_or_kill_is_all_or_nothing() {
  Book book;
  book.submit(Side::sell, 100, 5);
  CHECK(book.submit(Side::buy, 100, 6, fill_or_kill()).status.canceled == 6);
  CHECK(book.submit(Side::buy, 100, 5, fill_or_kill()).status.filled == 5);
}

static void quotes_give_a_cost() {
  Book book;
  book.submit(Side::sell, 100, 50, iceberg(8));
  Quote quote = book.quote(Side::buy, 10, Counting::with_hidden);
  CHECK(quote.quantity == 10 && quote.cost == 1000 && quote.worst_price == 100);
  CHECK(book.quote(Side::buy, 10, Counting::visible_only).quantity == 8);
  CHECK(!book.quote(Side::sell, 10, Counting::with_hidden).worst_price);
  CHECK(refusal_of([&] { book.quote(Side::buy, 0, Counting::with_hidden); }) ==
        Refusal::quantity_not_positive);
}

static void resting_orders_have_a_position() {
  Book book;
  book.submit(Side::sell, 100, 50, iceberg(8));
  OrderId id = book.submit(Side::sell, 100, 3).id;
  QueuePosition position = book.queue_position(id).value();
  CHECK(position.orders_ahead == 1 && position.visible_ahead == 8 && position.visible == 3);
  book.cancel(id);
  CHECK(!book.queue_position(id));
}

static void books_and_receipts_can_move() {
  std::vector<Receipt> receipts;
  {
    std::vector<Book> books;
    for (Price price = 0; price < 20; price++) books.emplace_back().submit(Side::sell, price, 2);
    books.erase(books.begin());
    for (Book& book : books) receipts.push_back(book.submit(Side::buy, 50, 1));
  }

  receipts.erase(receipts.begin());
  Price expected = 2;
  for (const Receipt& receipt : receipts) CHECK(receipt.trades[0].price == expected++);
}

int main() {
  orders_trade_and_rest();
  bad_orders_throw();
  orders_can_be_canceled();
  orders_can_be_amended();
  icebergs_show_their_peak();
  fill_or_kill_is_all_or_nothing();
  quotes_give_a_cost();
  resting_orders_have_a_position();
  books_and_receipts_can_move();
  std::puts("The C++ tests passed.");
}
