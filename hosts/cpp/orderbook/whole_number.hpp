// Part of orderbook.hpp, which says all that a caller needs to know of it.
#pragma once

#include <cstdint>
#include <stdexcept>
#include <type_traits>
#include <utility>

namespace orderbook {

// Each number that a call takes is one of these, since C++ would silently change a fraction or a
// large unsigned number to fit an int64_t.
class WholeNumber {
  // Unary plus gives the number that an enum, or a class such as std::atomic, stands for.
  template <class T, class Number = decltype(+std::declval<T>())>
  using IfWhole = std::enable_if_t<std::is_integral_v<Number> && sizeof(Number) <= 8, bool>;

 public:
  WholeNumber() = default;

  // This takes a copy, since a bit-field or a constant with no definition has no address.
  template <class T, IfWhole<T> = true, std::enable_if_t<std::is_scalar_v<T>, bool> = true>
  WholeNumber(T number)
      : value_(static_cast<std::int64_t>(number)),
        is_too_large_(std::is_unsigned_v<decltype(+number)> && value_ < 0) {}

  template <class T, IfWhole<T> = true,
            std::enable_if_t<!std::is_scalar_v<std::decay_t<T>>, bool> = true>
  WholeNumber(T&& wrapper) : WholeNumber(+std::forward<T>(wrapper)) {}

  // A price, a quantity or a peak has to fit.
  std::int64_t as_amount() const {
    if (!is_too_large_) return value_;
    throw std::invalid_argument("a price, quantity or peak has to be at most 2^63 - 1");
  }

  // An id or an owner only names something, so its 64 bits are kept, whatever their sign.
  std::int64_t as_name() const { return value_; }

  // No book has 2^63 - 1 prices, so a larger count asks for no more than that does.
  std::int64_t as_count() const { return is_too_large_ ? INT64_MAX : value_; }

 private:
  std::int64_t value_ = 0;
  bool is_too_large_ = false;
};

}  // namespace orderbook
