// The book as a C++17 class, which frees what it owns and throws when a request is refused.
// README.md shows how to use it. The first half of this file is all that a caller needs to read.
#pragma once

#include <cstdint>
#include <optional>
#include <stdexcept>
#include <utility>

// Without this the C types are hidden, and GCC warns about every class that holds a Book.
#ifndef STET_HIDES_NOTHING
#define STET_HIDES_NOTHING
#endif
#include "orderbook.h"
#include "orderbook/list.hpp"
#include "orderbook/whole_number.hpp"

namespace orderbook {

// ---- What the calls take ----

// Pass any whole number of up to 64 bits for these. A floating-point one doesn't build. They differ
// in what becomes of an unsigned number beyond 2^63 - 1, but are one type, which callers may name.
using WholeAmount = WholeNumber;  // A price, quantity or peak. It throws std::invalid_argument.
using WholeName = WholeNumber;    // An id or owner. It's the signed one with the same 64 bits.
using WholeCount = WholeNumber;   // A count of prices. It asks for them all.

enum class Side : orderbook_Side { buy = orderbook_Side_buy, sell = orderbook_Side_sell };

// Which quantity a quote counts.
enum class Counting : orderbook_Counting {
  with_hidden = orderbook_Counting_with_hidden,
  visible_only = orderbook_Counting_visible_only,
};

// Which order is canceled when an incoming one reaches a resting one that has the same owner.
enum class Prevention : orderbook_Prevention {
  cancel_incoming = orderbook_Prevention_cancel_incoming,
  cancel_resting = orderbook_Prevention_cancel_resting,
};

// Make an order's terms with one of these functions.
using Terms = orderbook_Terms;
inline Terms plain();                    // It shows all that remains of it.
inline Terms iceberg(WholeAmount peak);  // It shows at most `peak` at a time.
inline Terms fill_or_kill();             // It fills completely as it arrives, or is canceled.

// ---- The book ----

using OrderId = std::int64_t;
using Owner = std::int64_t;
using Price = std::int64_t;
using Quantity = std::int64_t;

struct Receipt;
struct Status;
struct Quote;
using Trade = orderbook_Trade;                  // maker, taker, price, quantity
using Cancellation = orderbook_Cancellation;    // id, quantity
using DepthLevel = orderbook_DepthLevel;        // price, visible, orders
using QueuePosition = orderbook_QueuePosition;  // orders_ahead, visible_ahead, visible

// A list has size(), empty(), [], begin() and end(), and stays valid whatever happens to the book.
// Moving from it leaves it empty.
using Trades = List<orderbook_TradeList>;
using Cancellations = List<orderbook_CancellationList>;
using OrderIds = List<orderbook_IntList>;
using Depth = List<orderbook_DepthLevelList>;

// Several threads may call the const methods at once. Any other call needs the book to itself.
// Moving from a book leaves it like a new one.
class Book {
 public:
  Book();
  Book(Book&& other) noexcept;
  Book& operator=(Book&& other) noexcept;
  ~Book();

  // Trades a new order with those that it meets, and queues what's left of it.
  Receipt submit(Side side, WholeAmount price, WholeAmount quantity, Terms terms = plain(),
                 std::optional<WholeName> owner = std::nullopt,
                 Prevention prevention = Prevention::cancel_incoming);

  // Sets a resting order's price and what remains of it. If it grows or moves, it loses its place.
  Receipt amend(WholeName id, WholeAmount price, WholeAmount remaining);

  // Cancels all that remains of an order, and returns how much that was.
  Quantity cancel(WholeName id);

  // Cancels all of an owner's resting orders, and returns them, lowest id first.
  Cancellations cancel_all(WholeName owner);

  // Brings back some or all of what a finished order has canceled, to trade and queue afresh.
  Receipt reinstate(WholeName id, WholeAmount quantity);

  // Returns the ids of an owner's resting orders, lowest first.
  OrderIds orders_of(WholeName owner) const;

  // Returns where an order stands, even a finished one, or nothing if there's no such order.
  std::optional<Status> status(WholeName id) const;

  // Returns where an order is in the queue at its price, or nothing if it isn't resting.
  std::optional<QueuePosition> queue_position(WholeName id) const;

  // Returns what's shown at the best `count` prices on one side, best first.
  Depth depth(Side side, WholeCount count = INT64_MAX) const;

  // Returns what it would cost to buy `quantity` now, or what selling it would bring.
  Quote quote(Side side, WholeAmount quantity, Counting counting,
              std::optional<WholeName> owner = std::nullopt,
              Prevention prevention = Prevention::cancel_incoming) const;

 private:
  static orderbook_Side checked(Side side);
  static orderbook_Counting checked(Counting counting);
  static orderbook_Prevention checked(Prevention prevention);
  static Terms checked(Terms terms);
  static Status convert(const orderbook_Status& raw);
  static Receipt receipt(const orderbook_ReceiptOrRefusal& result);

  orderbook_Book raw_;
};

// ---- What the calls return and throw ----
// orderbook.h, which is generated, documents each field.

// The last members of Status and Receipt have defaults, so that a caller that has no use for owners
// can leave them out when it makes one of its own.
struct Status {
  Side side;
  Price price;
  Quantity quantity, filled, canceled, remaining;
  std::optional<Owner> owner = std::nullopt;
};

struct Receipt {
  OrderId id;
  Status status;
  Trades trades;
  Cancellations cancellations{orderbook_CancellationList{}};
};

struct Quote {
  Quantity quantity;
  std::int64_t cost;
  std::optional<Price> worst_price;
};

enum class Refusal : orderbook_Refusal {
  quantity_not_positive = orderbook_Refusal_quantity_not_positive,
  peak_not_positive = orderbook_Refusal_peak_not_positive,
  too_large = orderbook_Refusal_too_large,
  unknown_order = orderbook_Refusal_unknown_order,
  order_finished = orderbook_Refusal_order_finished,
  order_resting = orderbook_Refusal_order_resting,
  more_than_canceled = orderbook_Refusal_more_than_canceled,
  less_than_whole = orderbook_Refusal_less_than_whole,
};

// Thrown for a request that the book refuses. The book is then as it was.
class Refused : public std::runtime_error {
 public:
  explicit Refused(orderbook_Refusal code)
      : std::runtime_error(describe(Refusal{code})), reason(Refusal{code}) {}

  Refusal reason;

 private:
  static const char* describe(Refusal reason);
};

// ---- How the calls reach the library, which a caller needn't read ----

inline Terms plain() { return {orderbook_Terms_plain, {}}; }
inline Terms iceberg(WholeAmount peak) { return {orderbook_Terms_iceberg, {peak.as_amount()}}; }
inline Terms fill_or_kill() { return {orderbook_Terms_fill_or_kill, {}}; }

inline const char* Refused::describe(Refusal reason) {
  switch (reason) {
    case Refusal::quantity_not_positive: return "a quantity has to be at least 1";
    case Refusal::peak_not_positive: return "an iceberg has to show at least 1";
    case Refusal::too_large: return "a total wouldn't fit in 64 bits";
    case Refusal::unknown_order: return "there has been no such order";
    case Refusal::order_finished: return "nothing remains of the order";
    case Refusal::order_resting: return "something still remains of the order";
    case Refusal::more_than_canceled: return "the order hasn't canceled that much";
    case Refusal::less_than_whole: return "a fill-or-kill order has to be reinstated whole";
  }
  return "the request was refused";
}

inline Book::Book() { orderbook_Book_new(&raw_); }
inline Book::Book(Book&& other) noexcept : Book() { std::swap(raw_, other.raw_); }
inline Book::~Book() { orderbook_drop_Book(&raw_); }

inline Book& Book::operator=(Book&& other) noexcept {
  Book taken(std::move(other));
  std::swap(raw_, taken.raw_);
  return *this;
}

inline Receipt Book::submit(Side side, WholeAmount price, WholeAmount quantity, Terms terms,
                            std::optional<WholeName> owner, Prevention prevention) {
  orderbook_Order order{checked(side), price.as_amount(), quantity.as_amount(), checked(terms),
                        {owner.has_value(), owner ? owner->as_name() : 0}, checked(prevention)};
  return receipt(orderbook_Book_submit(&raw_, &order));
}

inline Receipt Book::amend(WholeName id, WholeAmount price, WholeAmount remaining) {
  return receipt(
      orderbook_Book_amend(&raw_, id.as_name(), price.as_amount(), remaining.as_amount()));
}

inline Quantity Book::cancel(WholeName id) {
  auto result = orderbook_Book_cancel(&raw_, id.as_name());
  if (result.kind == orderbook_IntOrRefusal_failed) throw Refused(result.failed);
  return result.ok;
}

inline Cancellations Book::cancel_all(WholeName owner) {
  return Cancellations(orderbook_Book_cancel_all(&raw_, owner.as_name()));
}

inline Receipt Book::reinstate(WholeName id, WholeAmount quantity) {
  return receipt(orderbook_Book_reinstate(&raw_, id.as_name(), quantity.as_amount()));
}

inline OrderIds Book::orders_of(WholeName owner) const {
  return OrderIds(orderbook_Book_orders_of(&raw_, owner.as_name()));
}

inline std::optional<Status> Book::status(WholeName id) const {
  auto found = orderbook_Book_status(&raw_, id.as_name());
  if (!found.is_some) return std::nullopt;
  return convert(found.value);
}

inline std::optional<QueuePosition> Book::queue_position(WholeName id) const {
  auto found = orderbook_Book_queue_position(&raw_, id.as_name());
  if (!found.is_some) return std::nullopt;
  return found.value;
}

inline Depth Book::depth(Side side, WholeCount count) const {
  return Depth(orderbook_Book_depth(&raw_, checked(side), count.as_count()));
}

inline Quote Book::quote(Side side, WholeAmount quantity, Counting counting,
                         std::optional<WholeName> owner, Prevention prevention) const {
  orderbook_Prevention choice = checked(prevention);
  Quantity wanted = quantity.as_amount();
  auto result = owner ? orderbook_Book_quote_for(&raw_, checked(side), wanted,
                                                 checked(counting), owner->as_name(), choice)
                      : orderbook_Book_quote(&raw_, checked(side), wanted, checked(counting));
  if (result.kind == orderbook_QuoteOrRefusal_failed) throw Refused(result.failed);
  Quote quote{result.ok.quantity, result.ok.cost, std::nullopt};
  if (result.ok.worst_price.is_some) quote.worst_price = result.ok.worst_price.value;
  return quote;
}

// C++ lets each of these hold any byte, and the library aborts on one that it doesn't know.
inline orderbook_Side Book::checked(Side side) {
  if (side == Side::buy || side == Side::sell) return orderbook_Side(side);
  throw std::invalid_argument("a side has to be buy or sell");
}

inline orderbook_Counting Book::checked(Counting counting) {
  if (counting == Counting::with_hidden || counting == Counting::visible_only) {
    return orderbook_Counting(counting);
  }
  throw std::invalid_argument("counting has to be with_hidden or visible_only");
}

inline orderbook_Prevention Book::checked(Prevention prevention) {
  if (prevention == Prevention::cancel_incoming || prevention == Prevention::cancel_resting) {
    return orderbook_Prevention(prevention);
  }
  throw std::invalid_argument("prevention has to be cancel_incoming or cancel_resting");
}

inline Terms Book::checked(Terms terms) {
  switch (terms.kind) {
    case orderbook_Terms_plain:
    case orderbook_Terms_iceberg:
    case orderbook_Terms_fill_or_kill: return terms;
  }
  throw std::invalid_argument("terms have to be plain, iceberg or fill_or_kill");
}

inline Status Book::convert(const orderbook_Status& raw) {
  Status status{Side{raw.side}, raw.price, raw.quantity, raw.filled, raw.canceled, raw.remaining};
  if (raw.owner.is_some) status.owner = raw.owner.value;
  return status;
}

inline Receipt Book::receipt(const orderbook_ReceiptOrRefusal& result) {
  if (result.kind == orderbook_ReceiptOrRefusal_failed) throw Refused(result.failed);
  return {result.ok.id, convert(result.ok.status), Trades(result.ok.trades),
          Cancellations(result.ok.cancellations)};
}

}  // namespace orderbook
