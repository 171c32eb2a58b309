// The book as a C++17 class, which frees what it owns and throws when a request is refused.
// orderbook.h, which is generated, documents each call and each field.
#pragma once

#include <cstddef>
#include <cstdint>
#include <optional>
#include <stdexcept>
#include <type_traits>
#include <utility>

// Without this the C types are hidden, and GCC warns about every class that holds a Book.
#ifndef STET_HIDES_NOTHING
#define STET_HIDES_NOTHING
#endif
#include "orderbook.h"

namespace orderbook {

using OrderId = std::int64_t;
using Owner = std::int64_t;
using Price = std::int64_t;
using Quantity = std::int64_t;

// Each number that a call takes is one of these, since C++ would silently change a fraction or a
// large unsigned number to fit an int64_t. Pass any whole number of up to 64 bits.
class WholeNumber {
  // Unary plus gives the number that an enum, or a class such as std::atomic, stands for.
  template <class T, class Number = decltype(+std::declval<T>())>
  using IfWhole = std::enable_if_t<std::is_integral_v<Number> && sizeof(Number) <= 8, bool>;

 public:
  WholeNumber() = default;

  // This takes a copy, since a bit-field or a constant with no definition has no address.
  template <class T, IfWhole<T> = true, std::enable_if_t<std::is_scalar_v<T>, bool> = true>
  WholeNumber(T number)
      : value_(static_cast<std::int64_t>(number)),
        is_too_large_(std::is_unsigned_v<decltype(+number)> && value_ < 0) {}

  template <class T, IfWhole<T> = true,
            std::enable_if_t<!std::is_scalar_v<std::decay_t<T>>, bool> = true>
  WholeNumber(T&& wrapper) : WholeNumber(+std::forward<T>(wrapper)) {}

  // A price, a quantity or a peak has to fit.
  std::int64_t as_amount() const {
    if (!is_too_large_) return value_;
    throw std::invalid_argument("a price, quantity or peak has to be at most 2^63 - 1");
  }

  // An id or an owner only names something, so its 64 bits are kept, whatever their sign.
  std::int64_t as_name() const { return value_; }

  // No book has 2^63 - 1 prices, so a larger count asks for no more than that does.
  std::int64_t as_count() const { return is_too_large_ ? INT64_MAX : value_; }

 private:
  std::int64_t value_ = 0;
  bool is_too_large_ = false;
};

enum class Side : orderbook_Side { buy = orderbook_Side_buy, sell = orderbook_Side_sell };

enum class Counting : orderbook_Counting {
  with_hidden = orderbook_Counting_with_hidden,
  visible_only = orderbook_Counting_visible_only,
};

enum class Prevention : orderbook_Prevention {
  cancel_incoming = orderbook_Prevention_cancel_incoming,
  cancel_resting = orderbook_Prevention_cancel_resting,
};

enum class Refusal : orderbook_Refusal {
  quantity_not_positive = orderbook_Refusal_quantity_not_positive,
  peak_not_positive = orderbook_Refusal_peak_not_positive,
  too_large = orderbook_Refusal_too_large,
  unknown_order = orderbook_Refusal_unknown_order,
  order_finished = orderbook_Refusal_order_finished,
  order_resting = orderbook_Refusal_order_resting,
  more_than_canceled = orderbook_Refusal_more_than_canceled,
  less_than_whole = orderbook_Refusal_less_than_whole,
};

// Make an order's terms with one of the functions below.
using Terms = orderbook_Terms;

inline Terms plain() { return {orderbook_Terms_plain, {}}; }
inline Terms iceberg(WholeNumber peak) { return {orderbook_Terms_iceberg, {peak.as_amount()}}; }
inline Terms fill_or_kill() { return {orderbook_Terms_fill_or_kill, {}}; }

// Thrown for a request that the book refuses. The book is then as it was.
class Refused : public std::runtime_error {
 public:
  explicit Refused(orderbook_Refusal code)
      : std::runtime_error(describe(Refusal{code})), reason(Refusal{code}) {}

  Refusal reason;

 private:
  static const char* describe(Refusal reason) {
    switch (reason) {
      case Refusal::quantity_not_positive: return "a quantity has to be at least 1";
      case Refusal::peak_not_positive: return "an iceberg has to show at least 1";
      case Refusal::too_large: return "a total wouldn't fit in 64 bits";
      case Refusal::unknown_order: return "there has been no such order";
      case Refusal::order_finished: return "nothing remains of the order";
      case Refusal::order_resting: return "something still remains of the order";
      case Refusal::more_than_canceled: return "the order hasn't canceled that much";
      case Refusal::less_than_whole: return "a fill-or-kill order has to be reinstated whole";
    }
    return "the request was refused";
  }
};

// Owns a list that the library made. It stays valid whatever happens to the book.
// Moving from it leaves it empty.
template <class Raw>
class List {
 public:
  explicit List(Raw raw) : raw_(raw) {}
  List(List&& other) noexcept : raw_(std::exchange(other.raw_, Raw{})) {}
  List& operator=(List&& other) noexcept {
    List taken(std::move(other));
    std::swap(raw_, taken.raw_);
    return *this;
  }
  ~List() {
    if (raw_.capacity > 0) drop(&raw_);
  }

  std::size_t size() const { return raw_.size; }
  bool empty() const { return raw_.size == 0; }
  const auto* begin() const { return raw_.data; }
  const auto* end() const { return raw_.data + raw_.size; }
  const auto& operator[](std::size_t index) const { return raw_.data[index]; }

 private:
  static void drop(orderbook_TradeList* list) { orderbook_drop_TradeList(list); }
  static void drop(orderbook_DepthLevelList* list) { orderbook_drop_DepthLevelList(list); }
  static void drop(orderbook_CancellationList* list) { orderbook_drop_CancellationList(list); }
  static void drop(orderbook_IntList* list) { orderbook_drop_IntList(list); }

  Raw raw_;
};

using Trade = orderbook_Trade;
using Cancellation = orderbook_Cancellation;
using DepthLevel = orderbook_DepthLevel;
using QueuePosition = orderbook_QueuePosition;
using Trades = List<orderbook_TradeList>;
using Cancellations = List<orderbook_CancellationList>;
using OrderIds = List<orderbook_IntList>;
using Depth = List<orderbook_DepthLevelList>;

struct Status {
  Side side;
  Price price;
  Quantity quantity, filled, canceled, remaining;
  std::optional<Owner> owner = std::nullopt;
};

struct Receipt {
  OrderId id;
  Status status;
  Trades trades;
  Cancellations cancellations{orderbook_CancellationList{}};
};

struct Quote {
  Quantity quantity;
  std::int64_t cost;
  std::optional<Price> worst_price;
};

// Several threads may call the const methods at once. Any other call needs the book to itself.
// Moving from a book leaves it like a new one.
class Book {
 public:
  Book() { orderbook_Book_new(&raw_); }
  Book(Book&& other) noexcept : Book() { std::swap(raw_, other.raw_); }
  Book& operator=(Book&& other) noexcept {
    Book taken(std::move(other));
    std::swap(raw_, taken.raw_);
    return *this;
  }
  ~Book() { orderbook_drop_Book(&raw_); }

  Receipt submit(Side side, WholeNumber price, WholeNumber quantity, Terms terms = plain(),
                 std::optional<WholeNumber> owner = std::nullopt,
                 Prevention prevention = Prevention::cancel_incoming) {
    orderbook_Order order{checked(side), price.as_amount(), quantity.as_amount(), checked(terms),
                          {owner.has_value(), owner ? owner->as_name() : 0}, checked(prevention)};
    return receipt(orderbook_Book_submit(&raw_, &order));
  }

  Receipt amend(WholeNumber id, WholeNumber price, WholeNumber remaining) {
    return receipt(
        orderbook_Book_amend(&raw_, id.as_name(), price.as_amount(), remaining.as_amount()));
  }

  Quantity cancel(WholeNumber id) {
    auto result = orderbook_Book_cancel(&raw_, id.as_name());
    if (result.kind == orderbook_IntOrRefusal_failed) throw Refused(result.failed);
    return result.ok;
  }

  Cancellations cancel_all(WholeNumber owner) {
    return Cancellations(orderbook_Book_cancel_all(&raw_, owner.as_name()));
  }

  Receipt reinstate(WholeNumber id, WholeNumber quantity) {
    return receipt(orderbook_Book_reinstate(&raw_, id.as_name(), quantity.as_amount()));
  }

  OrderIds orders_of(WholeNumber owner) const {
    return OrderIds(orderbook_Book_orders_of(&raw_, owner.as_name()));
  }

  std::optional<Status> status(WholeNumber id) const {
    auto found = orderbook_Book_status(&raw_, id.as_name());
    if (!found.is_some) return std::nullopt;
    return convert(found.value);
  }

  std::optional<QueuePosition> queue_position(WholeNumber id) const {
    auto found = orderbook_Book_queue_position(&raw_, id.as_name());
    if (!found.is_some) return std::nullopt;
    return found.value;
  }

  Depth depth(Side side, WholeNumber count = INT64_MAX) const {
    return Depth(orderbook_Book_depth(&raw_, checked(side), count.as_count()));
  }

  Quote quote(Side side, WholeNumber quantity, Counting counting,
              std::optional<WholeNumber> owner = std::nullopt,
              Prevention prevention = Prevention::cancel_incoming) const {
    orderbook_Prevention choice = checked(prevention);
    Quantity wanted = quantity.as_amount();
    auto result = owner ? orderbook_Book_quote_for(&raw_, checked(side), wanted,
                                                   checked(counting), owner->as_name(), choice)
                        : orderbook_Book_quote(&raw_, checked(side), wanted, checked(counting));
    if (result.kind == orderbook_QuoteOrRefusal_failed) throw Refused(result.failed);
    Quote quote{result.ok.quantity, result.ok.cost, std::nullopt};
    if (result.ok.worst_price.is_some) quote.worst_price = result.ok.worst_price.value;
    return quote;
  }

 private:
  // C++ lets each of these hold any byte, and the library aborts on one that it doesn't know.
  static orderbook_Side checked(Side side) {
    if (side == Side::buy || side == Side::sell) return orderbook_Side(side);
    throw std::invalid_argument("a side has to be buy or sell");
  }

  static orderbook_Counting checked(Counting counting) {
    if (counting == Counting::with_hidden || counting == Counting::visible_only) {
      return orderbook_Counting(counting);
    }
    throw std::invalid_argument("counting has to be with_hidden or visible_only");
  }

  static orderbook_Prevention checked(Prevention prevention) {
    if (prevention == Prevention::cancel_incoming || prevention == Prevention::cancel_resting) {
      return orderbook_Prevention(prevention);
    }
    throw std::invalid_argument("prevention has to be cancel_incoming or cancel_resting");
  }

  static Terms checked(Terms terms) {
    switch (terms.kind) {
      case orderbook_Terms_plain:
      case orderbook_Terms_iceberg:
      case orderbook_Terms_fill_or_kill: return terms;
    }
    throw std::invalid_argument("terms have to be plain, iceberg or fill_or_kill");
  }

  static Status convert(const orderbook_Status& raw) {
    Status status{Side{raw.side}, raw.price, raw.quantity, raw.filled, raw.canceled, raw.remaining};
    if (raw.owner.is_some) status.owner = raw.owner.value;
    return status;
  }

  static Receipt receipt(const orderbook_ReceiptOrRefusal& result) {
    if (result.kind == orderbook_ReceiptOrRefusal_failed) throw Refused(result.failed);
    return {result.ok.id, convert(result.ok.status), Trades(result.ok.trades),
            Cancellations(result.ok.cancellations)};
  }

  orderbook_Book raw_;
};

}  // namespace orderbook
