// Tests each call as C++ sees it. The matching rules have their own tests, in Stet.
#include <vector>

#include "check.hpp"
#include "orderbook.hpp"

using namespace orderbook;

static void orders_trade_and_rest() {
  Book book;
  OrderId offer = book.submit(Side::sell, 100, 10).id;
  Receipt bid = book.submit(Side::buy, 101, 25);
  CHECK(bid.trades.size() == 1);
  CHECK(bid.trades[0].maker == offer && bid.trades[0].taker == bid.id);
  CHECK(bid.trades[0].price == 100 && bid.trades[0].quantity == 10);
  CHECK(bid.status.side == Side::buy && bid.status.price == 101 && bid.status.quantity == 25);
  CHECK(bid.status.filled == 10 && bid.status.canceled == 0 && bid.status.remaining == 15);
  CHECK(book.status(offer)->side == Side::sell && book.status(offer)->filled == 10);
  CHECK(!book.status(0) && !book.status(3));

  Depth bids = book.depth(Side::buy);
  CHECK(bids.size() == 1 && bids[0].price == 101 && bids[0].visible == 15 && bids[0].orders == 1);
  CHECK(book.depth(Side::sell).empty() && book.depth(Side::buy, 0).empty());
}

static void bad_orders_throw() {
  Book book;
  book.submit(Side::buy, 100, INT64_MAX);
  CHECK(refusal_of([&] { book.submit(Side::buy, 100, -1); }) == Refusal::quantity_not_positive);
  CHECK(refusal_of([&] { book.submit(Side::buy, 100, 1); }) == Refusal::too_large);
}

// Apart from numbers, which numbers.cpp tests, these one-byte choices are all that a caller passes.
static void every_choice_is_answered_if_it_exists_and_throws_if_not() {
  for (int byte = 0; byte < 256; byte++) {
    Book book;
    Side side = Side(byte);
    bool is_side = side == Side::buy || side == Side::sell;
    CHECK(is_invalid([&] { book.submit(side, 100, 10); }) == !is_side);
    CHECK(is_invalid([&] { book.depth(side); }) == !is_side);
    CHECK(is_invalid([&] { book.quote(side, 1, Counting::with_hidden); }) == !is_side);

    Counting counting = Counting(byte);
    bool is_counting = counting == Counting::with_hidden || counting == Counting::visible_only;
    CHECK(is_invalid([&] { book.quote(Side::buy, 1, counting); }) == !is_counting);

    Terms terms = iceberg(1);
    terms.kind = byte;
    bool is_terms = byte == plain().kind || byte == iceberg(1).kind || byte == fill_or_kill().kind;
    CHECK(is_invalid([&] { book.submit(Side::buy, 100, 10, terms); }) == !is_terms);

    Prevention choice = Prevention(byte);
    bool is_choice = choice == Prevention::cancel_incoming || choice == Prevention::cancel_resting;
    CHECK(is_invalid([&] { book.submit(Side::buy, 100, 10, plain(), 1, choice); }) == !is_choice);
    CHECK(is_invalid([&] { book.quote(Side::buy, 1, Counting::with_hidden, 1, choice); }) ==
          !is_choice);

    CHECK(book.submit(Side::buy, 100, 10).id == 1 + is_side + is_terms + is_choice);
  }
}

static void orders_can_be_canceled() {
  Book book;
  OrderId id = book.submit(Side::buy, 100, 10).id;
  CHECK(book.cancel(id) == 10 && book.cancel(id) == 0 && book.status(id)->canceled == 10);
  CHECK(refusal_of([&] { book.cancel(id + 1); }) == Refusal::unknown_order);
}

static void orders_can_be_amended() {
  Book book;
  OrderId offer = book.submit(Side::sell, 100, 3).id;
  Receipt bid = book.amend(book.submit(Side::buy, 99, 10).id, 101, 8);
  CHECK(bid.trades.size() == 1 && bid.trades[0].maker == offer && bid.status.price == 101);
  CHECK(bid.status.filled == 3 && bid.status.canceled == 2 && bid.status.remaining == 5);
  CHECK(refusal_of([&] { book.amend(offer, 100, 1); }) == Refusal::order_finished);
}

static void orders_can_be_reinstated() {
  Book book;
  OrderId bid = book.submit(Side::buy, 101, 10, plain(), 7).id;
  CHECK(refusal_of([&] { book.reinstate(bid + 1, 0); }) == Refusal::unknown_order);
  CHECK(refusal_of([&] { book.reinstate(bid, 0); }) == Refusal::order_resting);
  book.cancel(bid);
  CHECK(refusal_of([&] { book.reinstate(bid, 0); }) == Refusal::quantity_not_positive);
  CHECK(refusal_of([&] { book.reinstate(bid, 11); }) == Refusal::more_than_canceled);

  OrderId offer = book.submit(Side::sell, 100, 4).id;
  Receipt back = book.reinstate(bid, 9);
  CHECK(back.id == bid && back.status.owner == 7 && back.cancellations.empty());
  CHECK(back.trades.size() == 1 && back.trades[0].maker == offer && back.trades[0].taker == bid);
  CHECK(back.status.filled == 4 && back.status.canceled == 1 && back.status.remaining == 5);
}

static void fill_or_kill_is_reinstated_whole_or_not_at_all() {
  Book book;
  OrderId bid = book.submit(Side::buy, 100, 10, fill_or_kill()).id;
  book.submit(Side::sell, 100, 10);
  CHECK(refusal_of([&] { book.reinstate(bid, 9); }) == Refusal::less_than_whole);
  CHECK(book.reinstate(bid, 10).status.filled == 10);
}

// A caller may have stored these.
static void refusals_keep_their_values() {
  int value = 0;
  for (Refusal reason : {Refusal::quantity_not_positive, Refusal::peak_not_positive,
                         Refusal::too_large, Refusal::unknown_order, Refusal::order_finished,
                         Refusal::order_resting, Refusal::more_than_canceled,
                         Refusal::less_than_whole}) {
    CHECK(int(reason) == value++);
  }
}

// A caller that makes its own may know nothing of owners. This has to build with no warning.
static void a_status_and_a_receipt_can_be_made_without_their_last_members() {
  Status status{Side::buy, 100, 5, 0, 0, 5};
  Receipt receipt{1, status, Trades(orderbook_TradeList{})};
  CHECK(!receipt.status.owner && receipt.cancellations.empty());
}

static void icebergs_show_their_peak() {
  Book book;
  book.submit(Side::sell, 100, 50, iceberg(8));
  CHECK(book.depth(Side::sell)[0].visible == 8);
  CHECK(refusal_of([&] { book.submit(Side::sell, 100, 5, iceberg(0)); }) ==
        Refusal::peak_not_positive);
}

static void fill_or_kill_is_all_or_nothing() {
  Book book;
  book.submit(Side::sell, 100, 5);
  CHECK(book.submit(Side::buy, 100, 6, fill_or_kill()).status.canceled == 6);
  CHECK(book.submit(Side::buy, 100, 5, fill_or_kill()).status.filled == 5);
}

static void quotes_give_a_cost() {
  Book book;
  book.submit(Side::sell, 100, 50, iceberg(8));
  Quote quote = book.quote(Side::buy, 10, Counting::with_hidden);
  CHECK(quote.quantity == 10 && quote.cost == 1000 && quote.worst_price == 100);
  CHECK(book.quote(Side::buy, 10, Counting::visible_only).quantity == 8);
  CHECK(!book.quote(Side::sell, 10, Counting::with_hidden).worst_price);
  CHECK(refusal_of([&] { book.quote(Side::buy, 0, Counting::with_hidden); }) ==
        Refusal::quantity_not_positive);
}

static void resting_orders_have_a_position() {
  Book book;
  book.submit(Side::sell, 100, 50, iceberg(8));
  OrderId id = book.submit(Side::sell, 100, 3).id;
  QueuePosition position = book.queue_position(id).value();
  CHECK(position.orders_ahead == 1 && position.visible_ahead == 8 && position.visible == 3);
  book.cancel(id);
  CHECK(!book.queue_position(id));
}

static void a_status_gives_the_owner() {
  Book book;
  CHECK(!book.submit(Side::sell, 100, 5).status.owner && !book.status(1)->owner);
  for (Owner owner : {Owner{0}, Owner{-7}, INT64_MIN, INT64_MAX}) {
    Receipt receipt = book.submit(Side::sell, 100, 5, plain(), owner);
    CHECK(receipt.status.owner == owner && book.status(receipt.id)->owner == owner);
  }
}

static void an_owners_orders_can_be_listed_and_canceled() {
  constexpr Owner owner = INT64_MIN;
  Book book;
  book.submit(Side::sell, 105, INT64_MAX, plain(), owner);
  book.submit(Side::sell, 106, 1, plain(), 0);
  book.submit(Side::buy, 90, 4, plain(), owner);
  OrderIds ids = book.orders_of(owner);
  CHECK(ids.size() == 2 && ids[0] == 1 && ids[1] == 3);

  Cancellations canceled = book.cancel_all(owner);
  CHECK(canceled.size() == 2 && canceled[0].id == 1 && canceled[0].quantity == INT64_MAX);
  CHECK(canceled[1].id == 3 && canceled[1].quantity == 4);
  CHECK(book.cancel_all(owner).empty() && book.orders_of(owner).empty());
  CHECK(book.orders_of(0).size() == 1);
}

static void an_owner_does_not_trade_with_itself() {
  Book book;
  book.submit(Side::sell, 100, 5, plain(), 0);
  Receipt stopped = book.submit(Side::buy, 100, 7, plain(), 0);
  CHECK(stopped.trades.empty() && stopped.cancellations.size() == 1);
  CHECK(stopped.cancellations[0].id == 2 && stopped.cancellations[0].quantity == 7);

  OrderId bid = book.submit(Side::buy, 99, 7, plain(), 0, Prevention::cancel_resting).id;
  Receipt moved = book.amend(bid, 100, 7);
  CHECK(moved.trades.empty() && moved.cancellations.size() == 1 && moved.status.remaining == 7);
  CHECK(moved.cancellations[0].id == 1 && moved.cancellations[0].quantity == 5);
  CHECK(book.submit(Side::sell, 100, 1, plain(), Owner{1} << 32).trades.size() == 1);
}

static void a_quote_may_name_an_owner() {
  Book book;
  book.submit(Side::sell, 100, 50, iceberg(10), 2);
  book.submit(Side::sell, 100, 5, plain(), 0);
  book.submit(Side::sell, 101, 5, plain(), 3);
  CHECK(book.quote(Side::buy, 25, Counting::with_hidden, 0).cost == 1000);
  CHECK(book.quote(Side::buy, 25, Counting::visible_only).cost == 2005);
  Quote quote = book.quote(Side::buy, 25, Counting::visible_only, 0, Prevention::cancel_resting);
  CHECK(quote.quantity == 15 && quote.cost == 1505 && quote.worst_price == 101);
  CHECK(refusal_of([&] { book.quote(Side::buy, 0, Counting::with_hidden, 0); }) ==
        Refusal::quantity_not_positive);
}

static void a_moved_book_keeps_its_orders() {
  Book first, last;
  first.submit(Side::sell, 100, 7);
  last.submit(Side::sell, 200, 9);
  last = Book(std::move(first));
  CHECK(last.depth(Side::sell).size() == 1 && last.cancel(1) == 7);
}

static void a_book_that_is_put_away_each_day_starts_the_next_one_empty() {
  Book today, yesterday;
  for (int day = 0; day < 3; day++) {
    CHECK(today.submit(Side::buy, 100, 1).trades.empty());
    today.submit(Side::sell, 100, 50);
    yesterday = std::move(today);
  }
}

// `make` returns a value that holds a number of things, and `count` finds that number again.
template <class Make, class Count>
static void check_moves(Make make, Count count) {
  for (std::size_t moved : {0, 1, 5}) {
    for (std::size_t replaced : {0, 1, 3}) {
      auto source = make(moved), target = make(replaced);
      target = std::move(source);
      CHECK(count(target) == moved && count(source) == 0);

      auto& same = target;
      target = std::move(same);
      auto built = std::move(target);
      CHECK(count(built) == moved && count(target) == 0);
    }
  }
}

static void every_move_carries_everything_and_leaves_nothing() {
  auto book_of = [](std::size_t orders) {
    Book book;
    for (std::size_t at = 0; at < orders; at++) book.submit(Side::sell, at, 1);
    return book;
  };

  check_moves([&](std::size_t size) { return book_of(size).submit(Side::buy, 9, 9); },
              [](const Receipt& receipt) { return receipt.trades.size(); });
  check_moves([&](std::size_t size) { return book_of(size).depth(Side::sell); },
              [](const Depth& depth) { return depth.size(); });
  check_moves(book_of, [](const Book& book) { return book.depth(Side::sell).size(); });
}

static void books_and_receipts_can_move() {
  std::vector<Receipt> receipts;
  {
    std::vector<Book> books;
    for (Price price = 0; price < 20; price++) books.emplace_back().submit(Side::sell, price, 2);
    books.erase(books.begin());
    for (Book& book : books) receipts.push_back(book.submit(Side::buy, 50, 1));
  }

  receipts.erase(receipts.begin());
  Price expected = 2;
  for (const Receipt& receipt : receipts) CHECK(receipt.trades[0].price == expected++);
}

int main() {
  orders_trade_and_rest();
  bad_orders_throw();
  every_choice_is_answered_if_it_exists_and_throws_if_not();
  orders_can_be_canceled();
  orders_can_be_amended();
  orders_can_be_reinstated();
  fill_or_kill_is_reinstated_whole_or_not_at_all();
  refusals_keep_their_values();
  a_status_and_a_receipt_can_be_made_without_their_last_members();
  icebergs_show_their_peak();
  fill_or_kill_is_all_or_nothing();
  quotes_give_a_cost();
  resting_orders_have_a_position();
  a_status_gives_the_owner();
  an_owner_does_not_trade_with_itself();
  a_quote_may_name_an_owner();
  an_owners_orders_can_be_listed_and_canceled();
  a_moved_book_keeps_its_orders();
  every_move_carries_everything_and_leaves_nothing();
  a_book_that_is_put_away_each_day_starts_the_next_one_empty();
  books_and_receipts_can_move();
  std::puts("The C++ tests passed.");
}
