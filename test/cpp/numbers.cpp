// Tests which numbers a caller may pass, and that the book acts on just the ones that it was given.
#include <atomic>
#include <limits>
#include <string>
#include <type_traits>

#include "check.hpp"
#include "orderbook.hpp"

using namespace orderbook;

// No number here fits in 32 bits or in a double, so none can be narrowed on its way in or out.
static void numbers_keep_all_64_bits() {
  constexpr Price price = INT64_MIN + 1;
  constexpr Quantity lot = (Quantity{1} << 60) + 1;
  Book book;
  OrderId shown = book.submit(Side::sell, price, 2 * lot).id;
  OrderId hidden = book.submit(Side::sell, price, 4 * lot, iceberg(lot)).id;
  DepthLevel best = book.depth(Side::sell, std::int64_t{1} << 32)[0];
  CHECK(best.price == price && best.visible == 3 * lot);
  CHECK(book.queue_position(hidden)->visible_ahead == 2 * lot);
  CHECK(book.queue_position(hidden)->visible == lot);

  Quote one = book.quote(Side::buy, 1, Counting::with_hidden);
  CHECK(one.cost == price && one.worst_price == price);
  CHECK(refusal_of([&] { book.quote(Side::buy, 2, Counting::with_hidden); }) == Refusal::too_large);

  Receipt bid = book.submit(Side::buy, INT64_MAX, lot, fill_or_kill());
  CHECK(bid.status.price == INT64_MAX && bid.status.quantity == lot && bid.status.filled == lot);
  CHECK(bid.trades[0].price == price && bid.trades[0].quantity == lot);
  CHECK(book.cancel(shown) == lot && book.status(shown)->canceled == lot);

  Status moved = book.amend(hidden, price + 1, 3 * lot).status;
  CHECK(moved.price == price + 1 && moved.remaining == 3 * lot);
  book.amend(hidden, 1, 3 * lot);
  CHECK(book.quote(Side::buy, 2 * lot, Counting::with_hidden).quantity == 2 * lot);

  OrderId stranger = hidden + (OrderId{1} << 32);
  CHECK(!book.status(stranger) && !book.queue_position(stranger));
  CHECK(refusal_of([&] { book.cancel(stranger); }) == Refusal::unknown_order);
  CHECK(refusal_of([&] { book.amend(stranger, 1, 1); }) == Refusal::unknown_order);
}

static void a_reinstatement_keeps_all_64_bits() {
  Book book;
  book.cancel(book.submit(Side::sell, 100, INT64_MAX).id);
  book.submit(Side::sell, 100, 1);
  CHECK(refusal_of([&] { book.reinstate(1 + (OrderId{1} << 32), 1); }) == Refusal::unknown_order);
  CHECK(refusal_of([&] { book.reinstate(1, INT64_MAX); }) == Refusal::too_large);
  CHECK(book.reinstate(1, INT64_MAX - 1).status.canceled == 1);
  CHECK(book.depth(Side::sell)[0].visible == INT64_MAX);
}

static void a_large_unsigned_number_does_not_turn_negative() {
  constexpr std::uint64_t too_large = std::uint64_t{1} << 63;
  Book book;
  for (Price price : {100, 101}) book.submit(Side::sell, price, 5);
  CHECK(book.depth(Side::sell, UINT64_MAX).size() == 2 && book.depth(Side::sell, -1).empty());
  CHECK(is_invalid([&] { book.submit(Side::sell, too_large + 5, 1); }));
  CHECK(is_invalid([&] { book.submit(Side::sell, 100, too_large); }));
  Receipt receipt = book.submit(Side::sell, too_large - 1, 1);
  CHECK(receipt.id == 3 && receipt.status.price == INT64_MAX);
}

static void a_number_that_is_too_large_throws_before_any_refusal() {
  constexpr std::uint64_t too_large = std::uint64_t{1} << 63;
  Book book;
  CHECK(refusal_of([&] { book.amend(9, 100, 0); }) == Refusal::unknown_order);
  CHECK(is_invalid([&] { book.amend(9, too_large, 5); }));
  CHECK(is_invalid([&] { book.reinstate(9, too_large); }));
  CHECK(refusal_of([&] { book.submit(Side::sell, 100, 0, iceberg(0)); }) ==
        Refusal::quantity_not_positive);
  CHECK(is_invalid([&] { book.submit(Side::sell, too_large, 0); }));
  CHECK(book.submit(Side::sell, 100, 1).id == 1);
}

// An expression that passes `number` to `book`, as a function that `builds` can ask about.
#define CALL(...) \
  [](Book& book, auto&& number) -> std::decay_t<decltype(__VA_ARGS__)> { return __VA_ARGS__; }

template <class Number, class Call>
static bool builds(Call) {
  return std::is_invocable_v<Call, Book&, Number>;
}

static Book sample_book() {
  Book book;
  book.submit(Side::sell, 1, INT64_MAX - 1, plain(), 1);
  book.cancel(book.submit(Side::sell, 100, INT64_MAX).id);
  for (Owner owner : {INT64_MIN, Owner{-1}, INT64_MAX}) {
    book.submit(Side::buy, owner % 3 - 2, 5, iceberg(2), owner);
  }
  return book;
}

static std::string describe(std::string answer, const Book& book) {
  for (OrderId id = 1; auto order = book.status(id); id++) {
    Quantity shown = book.queue_position(id).value_or(QueuePosition{}).visible;
    for (auto part : {order->price, order->quantity, order->filled, order->remaining, shown}) {
      answer += " " + std::to_string(part);
    }
    answer += order->owner ? " of " + std::to_string(*order->owner) : " of nobody";
  }
  return answer;
}

// Says what a call answered, and all that the book then holds. This is built for every call and
// every type, so the less it does itself, the sooner the file compiles.
template <class Call, class Number>
static std::string outcome(Call call, Number&& number) {
  Book book = sample_book();
  try {
    return describe(std::to_string(call(book, number)), book);
  } catch (const std::invalid_argument&) {
    return describe("invalid", book);
  } catch (const std::exception& error) {
    return describe(error.what(), book);
  }
}

// What a number is for: a price, quantity or peak, an id or owner, or a count of prices.
enum class Role { amount, name, count };

// Whatever its type, a number means what the signed 64-bit one of the same value does.
template <class Number, class Call>
static void check_value(Role role, Call call, Number number) {
  std::string expected;
  if (number < 1 || std::uint64_t(number) <= INT64_MAX || role == Role::name) {
    expected = outcome(call, std::int64_t(number));
  } else if (role == Role::count) {
    expected = outcome(call, INT64_MAX);
  } else {
    expected = outcome([](Book&, int) -> int { throw std::invalid_argument(""); }, 0);
  }
  CHECK(outcome(call, number) == expected);
}

template <class Number, class Call>
static void check_type(Role role, Call call) {
  constexpr Number least = std::numeric_limits<Number>::min();
  constexpr Number most = std::numeric_limits<Number>::max(), half = most / 2;
  for (Number number : {least, Number(-1), Number(0), Number(1), Number(2), Number(100), half,
                        Number(half + 1), Number(half + 6), most}) {
    check_value(role, call, number);
  }
}

template <class... Numbers, class Call>
static void check_types(Role role, Call call) {
  (check_type<Numbers>(role, call), ...);
}

template <class... Numbers, class Call>
static bool none_builds(Call call) {
  return (!builds<Numbers>(call) && ...) && (!builds<const Numbers&>(call) && ...);
}

enum Lots { odd_lot = 2 };
__extension__ using Wide = __int128;

template <class Call>
static void check_argument(Role role, Call call) {
  CHECK(none_builds<float, double, long double, std::atomic<double>, std::optional<double>>(call));
  CHECK(none_builds<Wide>(call));
  check_types<char, signed char, unsigned char, short, unsigned short, int, unsigned, long,
              unsigned long, long long, unsigned long long>(role, call);

  // What stands for a whole number is taken as that number.
  CHECK(outcome(call, odd_lot) == outcome(call, 2));
  CHECK(outcome(call, std::atomic<std::uint64_t>(UINT64_MAX)) == outcome(call, UINT64_MAX));
}

// An owner may also be an optional.
template <class Call>
static void check_optional_owner(Call call) {
  check_argument(Role::name, call);
  CHECK(outcome(call, std::optional<Owner>(-1)) == outcome(call, -1));
  CHECK(outcome(call, std::optional<std::uint64_t>(UINT64_MAX)) == outcome(call, -1));
  CHECK(outcome(call, std::optional<int>()) == outcome(call, std::nullopt));
}

// This has a line for each number that each call takes.
static void every_number_is_taken_as_given_or_not_at_all() {
  check_argument(Role::amount, CALL(book.submit(Side::sell, number, 5).id));
  check_argument(Role::amount, CALL(book.submit(Side::sell, 100, number).id));
  check_argument(Role::amount, CALL(book.submit(Side::sell, 9, INT64_MAX, iceberg(number)).id));
  check_optional_owner(CALL(book.submit(Side::sell, -9, 15, plain(), number).id));
  check_argument(Role::name, CALL(book.amend(number, 100, 5).id));
  check_argument(Role::amount, CALL(book.amend(1, number, 5).id));
  check_argument(Role::amount, CALL(book.amend(1, 100, number).id));
  check_argument(Role::name, CALL(book.cancel(number)));
  check_argument(Role::name, CALL(book.cancel_all(number).size()));
  check_argument(Role::name, CALL(book.reinstate(number, 5).id));
  check_argument(Role::amount, CALL(book.reinstate(2, number).id));
  check_argument(Role::name, CALL(book.orders_of(number).size()));
  check_argument(Role::name, CALL(book.status(number).has_value()));
  check_argument(Role::name, CALL(book.queue_position(number).has_value()));
  check_argument(Role::count, CALL(book.depth(Side::buy, number).size()));
  check_argument(Role::amount, CALL(book.quote(Side::buy, number, Counting::with_hidden).cost));
  check_argument(Role::amount, CALL(book.quote(Side::buy, number, Counting::with_hidden, 7).cost));
  check_optional_owner(CALL(book.quote(Side::sell, 15, Counting::with_hidden, number).cost));
}

// Neither of these can be passed by a plain reference.
struct Packed {
  static const int lot = 5;  // It has no definition.
  unsigned price : 20;
};

static void other_ways_to_write_a_whole_number_build() {
  Book book;
  Packed packed{100};
  CHECK(book.submit(Side::sell, packed.price, Packed::lot).status.quantity == 5);
  CHECK(book.submit(Side::sell, {}, {5}, plain(), {7}).status.price == 0);
  CHECK(!book.submit(Side::sell, 100, 5, plain(), {}).status.owner);
}

// A caller that wraps the book may name the type that its calls take.
static void a_caller_can_pass_a_whole_number_on() {
  Book book;
  WholeNumber one = 1;
  std::optional<WholeNumber> owner = 7;
  CHECK(book.submit(Side::sell, one, one, iceberg(one), owner).status.owner == 7);
  CHECK(book.depth(Side::sell, one).size() == 1);
  Quantity (Book::*cancel)(WholeNumber) = &Book::cancel;
  CHECK((book.*cancel)(one) == 1);
}

int main() {
  numbers_keep_all_64_bits();
  a_reinstatement_keeps_all_64_bits();
  a_large_unsigned_number_does_not_turn_negative();
  a_number_that_is_too_large_throws_before_any_refusal();
  every_number_is_taken_as_given_or_not_at_all();
  other_ways_to_write_a_whole_number_build();
  a_caller_can_pass_a_whole_number_on();
  std::puts("The tests of numbers passed.");
}
