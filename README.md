# orderbook
A limit order book for a trading simulator in C++, written in Stet. It matches orders by price and then by arrival, queues the rest, and answers questions about depth, cost and queue position. Orders can be amended or canceled, show only part of their size, or demand a complete fill.

## Using it
Save this as example.cpp.
```cpp
#include <iostream>

#include "orderbook.hpp"

using namespace orderbook;

int main() {
  Book book;
  book.submit(Side::sell, 101, 50, iceberg(10));  // Offers 50 at 101, and shows 10 at a time.
  book.submit(Side::sell, 100, 5);
  std::cout << "12 would cost " << book.quote(Side::buy, 12, Counting::with_hidden).cost << "\n";

  Receipt receipt = book.submit(Side::buy, 101, 12, fill_or_kill());
  for (const Trade& trade : receipt.trades) {
    std::cout << "bought " << trade.quantity << " at " << trade.price << "\n";
  }
  for (const DepthLevel& level : book.depth(Side::sell)) {
    std::cout << level.visible << " showing at " << level.price << "\n";
  }
}
```
```sh
stet release orderbook.stet --lib c -o dist/c
c++ -std=c++17 -O2 -Idist/c -Ihosts/cpp example.cpp dist/c/liborderbook.a -pthread -o dist/example
dist/example
```
```text
12 would cost 1207
bought 5 at 100
bought 7 at 101
3 showing at 101
```
For a small simulator with traders and a chart, build hosts/cpp/simulator.cpp in the same way.

| Call | What it does |
|-|-|
| `submit(side, price, quantity, terms)` | Trades a new order and queues what's left. It returns the order's id, its status and its trades. The terms are `plain()`, which is the default, `iceberg(peak)` or `fill_or_kill()`. |
| `amend(id, price, remaining)` | Sets a resting order's price and how much of it remains. If it grows or moves, it goes to the back, and may trade. |
| `cancel(id)` | Cancels what remains, and returns how much that was. |
| `status(id)` | Gives an order's quantity, and how much has filled, been canceled and remains. |
| `queue_position(id)` | Gives the number of orders ahead at the same price, and what they show. |
| `depth(side, count)` | Gives the visible quantity at each of the best prices, or with no count, at all of them. |
| `quote(side, quantity, counting)` | Gives the cost of buying or selling now, with or without hidden quantity. |

Prices and quantities are 64-bit integers. A bad request throws `Refused`, and changes nothing. Several threads may read a book at once, but a change needs it to itself. NOTES.md has the finer rules.

On a mix of five million orders, cancellations and amendments, a request takes about 90 ns. `queue_position` takes a step for each order that's ahead. A book keeps 64 bytes for every order that it has accepted, even a finished one, and running out of memory ends the process.

## What's proved
These hold for every sequence of requests. The claims are on the calls in orderbook.stet, in terms that core/promises.stet and core/rules.stet define.
- Every order's quantity is what has filled, plus what was canceled, plus what remains. The queues hold exactly what remains. A trade fills both of its orders by its quantity, and nothing else fills an order.
- Better prices trade first. A trade is between a buyer and a seller, at the resting order's price, and within the other's limit.
- At one price, an order trades only if those ahead of it gave all that they showed, and gives hidden quantity only if everyone did. The orders that didn't trade stay in order.
- A new order joins the back of its queue, and so does one that grows or moves. One that shrinks keeps its place.
- The best bid is always below the best offer.
- An order that demands a complete fill gets one if there's enough within its limit, and otherwise makes no trade and is canceled.
- Depth and queue positions count just what the orders show, and an iceberg never shows more than its peak.
- An order, an amendment or a cancellation is refused only for the reasons in NOTES.md, and then changes nothing.
- No price, quantity or cost overflows, and no index is out of range. Counts of orders and prices, whose limits are far beyond any memory, are checked at run time.

## What's only tested
- Just how much an order shows, how hidden quantity is shared among icebergs, and where an iceberg goes once its slice has traded.
- Quotes, and which reason a refusal gives.
- That each call finishes, and how fast.
- The C++ class in hosts/cpp/orderbook.hpp.

The first two are compared with a plain model that trades one unit at a time (tests/), apart from the refusal of totals that are too large, which has worked examples. test/hosts.sh runs the C++ tests under sanitizers, the simulator, and loads of a million orders in one queue and a million prices.
