// Assertions for the C++ tests, which NDEBUG doesn't turn off.
#pragma once

#include <cstdio>
#include <cstdlib>
#include <optional>
#include <stdexcept>

#include "orderbook.hpp"

#define CHECK(...)                                                                      \
  do {                                                                                  \
    if (!(__VA_ARGS__)) {                                                               \
      std::fprintf(stderr, "%s:%d: failed: %s\n", __FILE__, __LINE__, #__VA_ARGS__);    \
      std::exit(1);                                                                     \
    }                                                                                   \
  } while (false)

template <class Request>
bool is_invalid(Request request) {
  try {
    request();
    return false;
  } catch (const std::invalid_argument&) {
    return true;
  }
}

template <class Request>
std::optional<orderbook::Refusal> refusal_of(Request request) {
  try {
    request();
    return std::nullopt;
  } catch (const orderbook::Refused& refused) {
    return refused.reason;
  }
}
