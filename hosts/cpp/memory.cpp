// Counts the bytes that the built library holds, and checks them against what README.md allows.
#include <unordered_map>

#include "check.hpp"
#include "orderbook.hpp"

using namespace orderbook;

// The library gets all of its memory through these functions.
namespace heap {

static std::unordered_map<void*, std::int64_t> sizes;
static std::int64_t held = 0;

static void* remember(void* block, std::size_t size) {
  CHECK(block != nullptr);
  held += sizes[block] = size;
  return block;
}

static void* forget(void* block) {
  if (auto entry = sizes.extract(block)) held -= entry.mapped();
  return block;
}

static const orderbook_Allocator allocator = {
    [](std::size_t size) { return remember(std::malloc(size), size); },
    [](std::size_t size) { return remember(std::calloc(1, size), size); },
    [](void* block, std::size_t size) { return remember(std::realloc(forget(block), size), size); },
    [](void* block) { std::free(forget(block)); },
};

}  // namespace heap

// One order stays at each of 500 prices, while 500 others follow the market across them all.
static void orders_that_move_on_leave_no_memory_behind() {
  constexpr int count = 500;
  Book book;
  for (int order = 0; order < count; order++) book.submit(Side::sell, 0, 1);
  for (Price price = 1; price <= count; price++) {
    book.submit(Side::sell, price, 1);
    for (OrderId id = 1; id <= count; id++) book.amend(id, price, 1);
  }

  std::printf("%lld bytes hold %d orders.\n", static_cast<long long>(heap::held), 2 * count);
  CHECK(2 * count * 64 <= heap::held && heap::held <= 2 * count * 256);
}

int main() {
  orderbook_use_allocator(&heap::allocator);
  orders_that_move_on_leave_no_memory_behind();
  CHECK(heap::held == 0);
}
