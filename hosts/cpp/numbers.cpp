// Tests which numbers a caller may pass, and that the book acts on just the ones that it was given.
#include <type_traits>

#include "check.hpp"
#include "orderbook.hpp"

using namespace orderbook;

// An expression that passes `number` to `book`, as a function that `builds` can ask about.
#define CALL(...) \
  [](Book& book, auto&& number) -> decltype(__VA_ARGS__) { return __VA_ARGS__; }

template <class Number, class Call>
static bool builds(Call) {
  return std::is_invocable_v<Call, Book&, Number>;
}

template <class Call>
static bool needs_a_whole_number(Call call) {
  return !builds<double>(call) && builds<std::int32_t>(call) && builds<std::uint32_t>(call) &&
         builds<std::int64_t>(call) && builds<std::uint64_t>(call);
}

static void a_fraction_does_not_build() {
  CHECK(needs_a_whole_number(CALL(book.submit(Side::sell, number, 5))));
  CHECK(needs_a_whole_number(CALL(book.submit(Side::sell, 100, number))));
  CHECK(needs_a_whole_number(CALL(book.submit(Side::sell, 100, 5, iceberg(number)))));
  CHECK(needs_a_whole_number(CALL(book.amend(1, number, 5))));
  CHECK(needs_a_whole_number(CALL(book.reinstate(1, number))));
  CHECK(needs_a_whole_number(CALL(book.cancel(number))));
  CHECK(needs_a_whole_number(CALL(book.quote(Side::buy, number, Counting::with_hidden))));
  CHECK(needs_a_whole_number(CALL(book.submit(Side::sell, 100, 5, plain(), number))));
  CHECK(needs_a_whole_number(CALL(book.quote(Side::buy, 5, Counting::with_hidden, number))));
  CHECK(needs_a_whole_number(CALL(book.orders_of(number))));
  CHECK(needs_a_whole_number(CALL(book.depth(Side::sell, number))));
}

static void a_large_unsigned_number_does_not_turn_negative() {
  constexpr std::uint64_t too_large = std::uint64_t{1} << 63;
  Book book;
  for (Price price : {100, 101}) book.submit(Side::sell, price, 5);
  CHECK(book.depth(Side::sell, UINT64_MAX).size() == 2 && book.depth(Side::sell, -1).empty());
  CHECK(is_invalid([&] { book.submit(Side::sell, too_large + 5, 1); }));
  CHECK(is_invalid([&] { book.submit(Side::sell, 100, too_large); }));
  Receipt receipt = book.submit(Side::sell, too_large - 1, 1);
  CHECK(receipt.id == 3 && receipt.status.price == INT64_MAX);
}

int main() {
  a_fraction_does_not_build();
  a_large_unsigned_number_does_not_turn_negative();
  std::puts("The tests of numbers passed.");
}
