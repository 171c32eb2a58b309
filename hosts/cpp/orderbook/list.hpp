// Part of orderbook.hpp, which says all that a caller needs to know of it.
#pragma once

#include <cstddef>
#include <utility>

#include "orderbook.h"

namespace orderbook {

// Owns a list that the library made.
template <class Raw>
class List {
 public:
  explicit List(Raw raw) : raw_(raw) {}
  List(List&& other) noexcept : raw_(std::exchange(other.raw_, Raw{})) {}
  List& operator=(List&& other) noexcept {
    List taken(std::move(other));
    std::swap(raw_, taken.raw_);
    return *this;
  }
  ~List() {
    if (raw_.capacity > 0) drop(&raw_);
  }

  std::size_t size() const { return raw_.size; }
  bool empty() const { return raw_.size == 0; }
  const auto* begin() const { return raw_.data; }
  const auto* end() const { return raw_.data + raw_.size; }
  const auto& operator[](std::size_t index) const { return raw_.data[index]; }

 private:
  static void drop(orderbook_TradeList* list) { orderbook_drop_TradeList(list); }
  static void drop(orderbook_DepthLevelList* list) { orderbook_drop_DepthLevelList(list); }
  static void drop(orderbook_CancellationList* list) { orderbook_drop_CancellationList(list); }
  static void drop(orderbook_IntList* list) { orderbook_drop_IntList(list); }

  Raw raw_;
};

}  // namespace orderbook
