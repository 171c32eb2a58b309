// The book as a C++17 class, which frees what it owns and throws when a request is refused.
// orderbook.h, which is generated, documents each call and each field.
#pragma once

#include <cstddef>
#include <cstdint>
#include <optional>
#include <stdexcept>
#include <utility>

// Without this the C types are hidden, and GCC warns about every class that holds a Book.
#ifndef STET_HIDES_NOTHING
#define STET_HIDES_NOTHING
#endif
#include "orderbook.h"

namespace orderbook {

using OrderId = std::int64_t;
using Owner = std::int64_t;
using Price = std::int64_t;
using Quantity = std::int64_t;

enum class Side : orderbook_Side { buy = orderbook_Side_buy, sell = orderbook_Side_sell };

enum class Counting : orderbook_Counting {
  with_hidden = orderbook_Counting_with_hidden,
  visible_only = orderbook_Counting_visible_only,
};

enum class Prevention : orderbook_Prevention {
  cancel_incoming = orderbook_Prevention_cancel_incoming,
  cancel_resting = orderbook_Prevention_cancel_resting,
};

enum class Refusal : orderbook_Refusal {
  quantity_not_positive = orderbook_Refusal_quantity_not_positive,
  peak_not_positive = orderbook_Refusal_peak_not_positive,
  too_large = orderbook_Refusal_too_large,
  unknown_order = orderbook_Refusal_unknown_order,
  order_finished = orderbook_Refusal_order_finished,
  order_resting = orderbook_Refusal_order_resting,
  more_than_canceled = orderbook_Refusal_more_than_canceled,
};

// Make an order's terms with one of the functions below.
using Terms = orderbook_Terms;

inline Terms plain() { return {orderbook_Terms_plain, {}}; }
inline Terms iceberg(Quantity peak) { return {orderbook_Terms_iceberg, {peak}}; }
inline Terms fill_or_kill() { return {orderbook_Terms_fill_or_kill, {}}; }

// Thrown for a request that the book refuses. The book is then as it was.
class Refused : public std::runtime_error {
 public:
  explicit Refused(orderbook_Refusal code)
      : std::runtime_error(describe(Refusal{code})), reason(Refusal{code}) {}

  Refusal reason;

 private:
  static const char* describe(Refusal reason) {
    switch (reason) {
      case Refusal::quantity_not_positive: return "a quantity has to be at least 1";
      case Refusal::peak_not_positive: return "an iceberg has to show at least 1";
      case Refusal::too_large: return "a total wouldn't fit in 64 bits";
      case Refusal::unknown_order: return "there has been no such order";
      case Refusal::order_finished: return "nothing remains of the order";
      case Refusal::order_resting: return "something still remains of the order";
      case Refusal::more_than_canceled: return "the order hasn't canceled that much";
    }
    return "the request was refused";
  }
};

// Owns a list that the library made. It stays valid whatever happens to the book.
// Moving from it leaves it empty.
template <class Raw>
class List {
 public:
  explicit List(Raw raw) : raw_(raw) {}
  List(List&& other) noexcept : raw_(std::exchange(other.raw_, Raw{})) {}
  List& operator=(List&& other) noexcept {
    List taken(std::move(other));
    std::swap(raw_, taken.raw_);
    return *this;
  }
  ~List() {
    if (raw_.capacity > 0) drop(&raw_);
  }

  std::size_t size() const { return raw_.size; }
  bool empty() const { return raw_.size == 0; }
  const auto* begin() const { return raw_.data; }
  const auto* end() const { return raw_.data + raw_.size; }
  const auto& operator[](std::size_t index) const { return raw_.data[index]; }

 private:
  static void drop(orderbook_TradeList* list) { orderbook_drop_TradeList(list); }
  static void drop(orderbook_DepthLevelList* list) { orderbook_drop_DepthLevelList(list); }
  static void drop(orderbook_CancellationList* list) { orderbook_drop_CancellationList(list); }
  static void drop(orderbook_IntList* list) { orderbook_drop_IntList(list); }

  Raw raw_;
};

using Trade = orderbook_Trade;
using Cancellation = orderbook_Cancellation;
using DepthLevel = orderbook_DepthLevel;
using QueuePosition = orderbook_QueuePosition;
using Trades = List<orderbook_TradeList>;
using Cancellations = List<orderbook_CancellationList>;
using OrderIds = List<orderbook_IntList>;
using Depth = List<orderbook_DepthLevelList>;

struct Status {
  Side side;
  Price price;
  Quantity quantity, filled, canceled, remaining;
  std::optional<Owner> owner = std::nullopt;
};

struct Receipt {
  OrderId id;
  Status status;
  Trades trades;
  Cancellations cancellations{orderbook_CancellationList{}};
};

struct Quote {
  Quantity quantity;
  std::int64_t cost;
  std::optional<Price> worst_price;
};

// Several threads may call the const methods at once. Any other call needs the book to itself.
// Moving from a book leaves it like a new one.
class Book {
 public:
  Book() { orderbook_Book_new(&raw_); }
  Book(Book&& other) noexcept : Book() { std::swap(raw_, other.raw_); }
  Book& operator=(Book&& other) noexcept {
    Book taken(std::move(other));
    std::swap(raw_, taken.raw_);
    return *this;
  }
  ~Book() { orderbook_drop_Book(&raw_); }

  Receipt submit(Side side, Price price, Quantity quantity, Terms terms = plain(),
                 std::optional<Owner> owner = std::nullopt,
                 Prevention prevention = Prevention::cancel_incoming) {
    orderbook_Order order{checked(side), price, quantity, checked(terms),
                          {owner.has_value(), owner.value_or(0)}, checked(prevention)};
    return receipt(orderbook_Book_submit(&raw_, &order));
  }

  Receipt amend(OrderId id, Price price, Quantity remaining) {
    return receipt(orderbook_Book_amend(&raw_, id, price, remaining));
  }

  Quantity cancel(OrderId id) {
    auto result = orderbook_Book_cancel(&raw_, id);
    if (result.kind == orderbook_IntOrRefusal_failed) throw Refused(result.failed);
    return result.ok;
  }

  Cancellations cancel_all(Owner owner) {
    return Cancellations(orderbook_Book_cancel_all(&raw_, owner));
  }

  Receipt reinstate(OrderId id, Quantity quantity) {
    return receipt(orderbook_Book_reinstate(&raw_, id, quantity));
  }

  OrderIds orders_of(Owner owner) const { return OrderIds(orderbook_Book_orders_of(&raw_, owner)); }

  std::optional<Status> status(OrderId id) const {
    auto found = orderbook_Book_status(&raw_, id);
    if (!found.is_some) return std::nullopt;
    return convert(found.value);
  }

  std::optional<QueuePosition> queue_position(OrderId id) const {
    auto found = orderbook_Book_queue_position(&raw_, id);
    if (!found.is_some) return std::nullopt;
    return found.value;
  }

  Depth depth(Side side, std::int64_t count = INT64_MAX) const {
    return Depth(orderbook_Book_depth(&raw_, checked(side), count));
  }

  Quote quote(Side side, Quantity quantity, Counting counting,
              std::optional<Owner> owner = std::nullopt,
              Prevention prevention = Prevention::cancel_incoming) const {
    orderbook_Prevention choice = checked(prevention);
    auto result = owner ? orderbook_Book_quote_for(&raw_, checked(side), quantity,
                                                   checked(counting), *owner, choice)
                        : orderbook_Book_quote(&raw_, checked(side), quantity, checked(counting));
    if (result.kind == orderbook_QuoteOrRefusal_failed) throw Refused(result.failed);
    Quote quote{result.ok.quantity, result.ok.cost, std::nullopt};
    if (result.ok.worst_price.is_some) quote.worst_price = result.ok.worst_price.value;
    return quote;
  }

 private:
  // C++ lets each of these hold any byte, and the library aborts on one that it doesn't know.
  static orderbook_Side checked(Side side) {
    if (side == Side::buy || side == Side::sell) return orderbook_Side(side);
    throw std::invalid_argument("a side has to be buy or sell");
  }

  static orderbook_Counting checked(Counting counting) {
    if (counting == Counting::with_hidden || counting == Counting::visible_only) {
      return orderbook_Counting(counting);
    }
    throw std::invalid_argument("counting has to be with_hidden or visible_only");
  }

  static orderbook_Prevention checked(Prevention prevention) {
    if (prevention == Prevention::cancel_incoming || prevention == Prevention::cancel_resting) {
      return orderbook_Prevention(prevention);
    }
    throw std::invalid_argument("prevention has to be cancel_incoming or cancel_resting");
  }

  static Terms checked(Terms terms) {
    switch (terms.kind) {
      case orderbook_Terms_plain:
      case orderbook_Terms_iceberg:
      case orderbook_Terms_fill_or_kill: return terms;
    }
    throw std::invalid_argument("terms have to be plain, iceberg or fill_or_kill");
  }

  static Status convert(const orderbook_Status& raw) {
    Status status{Side{raw.side}, raw.price, raw.quantity, raw.filled, raw.canceled, raw.remaining};
    if (raw.owner.is_some) status.owner = raw.owner.value;
    return status;
  }

  static Receipt receipt(const orderbook_ReceiptOrRefusal& result) {
    if (result.kind == orderbook_ReceiptOrRefusal_failed) throw Refused(result.failed);
    return {result.ok.id, convert(result.ok.status), Trades(result.ok.trades),
            Cancellations(result.ok.cancellations)};
  }

  orderbook_Book raw_;
};

}  // namespace orderbook
