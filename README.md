# orderbook
A limit order book for a trading simulator in C++, written in Stet. It matches orders by price and then by arrival, queues the rest, and answers questions about depth, cost and queue position. Orders can be amended, canceled and reinstated, show only part of their size, or demand a complete fill. They can also name an owner, and an owner never trades with itself.

## Using it
Save this as example.cpp.
```cpp
#include <iostream>

#include "orderbook.hpp"

using namespace orderbook;

int main() {
  Book book;
  book.submit(Side::sell, 101, 50, iceberg(10));  // Offers 50 at 101, and shows 10 at a time.
  book.submit(Side::sell, 100, 5);
  std::cout << "12 would cost " << book.quote(Side::buy, 12, Counting::with_hidden).cost << "\n";

  Receipt receipt = book.submit(Side::buy, 101, 12, fill_or_kill());
  for (const Trade& trade : receipt.trades) {
    std::cout << "bought " << trade.quantity << " at " << trade.price << "\n";
  }
  for (const DepthLevel& level : book.depth(Side::sell)) {
    std::cout << level.visible << " showing at " << level.price << "\n";
  }
}
```
```sh
stet release orderbook.stet --lib c -o dist/c
c++ -std=c++17 -O2 -Idist/c -Ihosts/cpp example.cpp dist/c/liborderbook.a -pthread -o dist/example
dist/example
```
```text
12 would cost 1207
bought 5 at 100
bought 7 at 101
3 showing at 101
```
For a small simulator with traders and a chart, build hosts/cpp/simulator.cpp in the same way.

| Call | What it does |
|-|-|
| `submit(side, price, quantity, terms, owner, prevention)` | Trades a new order and queues what's left. It returns the order's id, its status, its trades and its `cancellations`. The terms are `plain()`, which is the default, `iceberg(peak)` or `fill_or_kill()`. The last two arguments are optional too. |
| `amend(id, price, remaining)` | Sets a resting order's price and how much of it remains. If it grows or moves, it goes to the back, and may trade. |
| `cancel(id)` | Cancels what remains, and returns how much that was. |
| `cancel_all(owner)` | Cancels an owner's resting orders, and returns each id with the quantity canceled, lowest id first. |
| `reinstate(id, quantity)` | Brings back some or all of what an order has canceled, once nothing remains of it. It keeps its id, its fills, its latest price and all else that it was submitted with, but trades and queues as a new order would. It returns a receipt, as `submit` does. |
| `orders_of(owner)` | Gives the ids of an owner's resting orders, on both sides, lowest first. |
| `status(id)` | Gives an order's owner, if it has one, its quantity, and how much has filled, been canceled and remains. |
| `queue_position(id)` | Gives the number of orders ahead at the same price, and what they show. |
| `depth(side, count)` | Gives the visible quantity at each of the best prices, or with no count, at all of them. |
| `quote(side, quantity, counting, owner, prevention)` | Gives the cost of buying or selling now, with or without hidden quantity. If it names an owner, it's for an order with that owner and choice, and the C function is `quote_for`. |

An owner is any 64-bit number, and an order without one trades with anybody. When a new, amended or reinstated order would trade next with one of its own owner's, the choice that it was submitted with decides what happens:
- `Prevention::cancel_incoming`, the default, keeps its trades so far and cancels the rest of it.
- `Prevention::cancel_resting` cancels all of the resting order, and carries on.

The receipt's `cancellations` has the id and quantity of each order that was canceled in this way.

Reinstating is refused with `order_resting` while something remains of the order, and with `more_than_canceled` for more than it has canceled. An order that demands a complete fill still does when it's reinstated, so bringing back only part of it is refused with `less_than_whole`, whatever is on offer. Brought back whole, it's killed again unless it can fill.

Prices and quantities are signed 64-bit integers. Each number that a call takes may be of any standard whole type, signed or unsigned, but a floating-point one doesn't build, even if it's whole. An unsigned count beyond 2^63 - 1 asks for all the prices, and an unsigned id or owner is the signed one with the same 64 bits. That's the C++ class's doing: the C functions beneath it take an `int64_t`, and convert to it as any C function does.

The book checks that a quote's cost fits in 64 bits, and refuses the quote with `too_large` if it doesn't. **A trade's value is the caller's to check.** A trade is made even if its price times its quantity doesn't fit, as when 10^9 are sold at 10^10, so that product, or a sum of them, can overflow in your code. `pay` in hosts/cpp/simulator.cpp shows how to check.

A bad request throws `Refused`, and changes nothing. A `Side`, `Counting`, `Terms` or `Prevention` that isn't one of the named ones throws `std::invalid_argument` instead, and so does an unsigned price, quantity or peak beyond 2^63 - 1. Several threads may read a book at once, but a change needs it to itself. NOTES.md has the finer rules.

On a mix of five million orders, cancellations and amendments, a request without an owner takes about 160 ns, which is a tenth more than on the same machine before there were owners. Reinstating an order takes about as long as submitting it. A trade that goes beyond what a price shows takes a second step for each order there, and up to 63 quick ones for each that hides something, so one iceberg makes a long sweep take up to about twice as long. `queue_position` takes a step for each order that's ahead. A quote, or an order that demands a complete fill, takes one for each price that it reaches, even if the order is then canceled. An owned order or quote also takes one for each order that it meets, or would meet if it weren't killed. `orders_of` and `cancel_all` take time for that owner's resting orders, which they find in a sorted index.

A book keeps 64 bytes for every order that it has accepted, even a finished one. Each side also keeps room for the most that it has held at once, at 64 bytes an order and 56 a price. An owned order takes 16 more while it rests, and an iceberg 48 more during a trade that reaches what's hidden at its price. Spare room can double all of that, and where prices have thinned out, each can take about 500 bytes. Running out of memory ends the process.

## What's proved
These hold for every sequence of requests, with any 64-bit prices and quantities. The claims are on the calls in orderbook.stet, in terms that spec functions in core/ define, mostly in promises.stet and rules.stet, and for owners in reach.stet and preview.stet.
- Every order's quantity is what has filled, plus what was canceled, plus what remains. The queues hold exactly what remains. A trade fills both of its orders by its quantity, and nothing else fills an order.
- Better prices trade first. A trade is between a buyer and a seller, at the resting order's price, and within the other's limit.
- At one price, an order trades only if those ahead of it gave all that they showed, and gives hidden quantity only if everyone did. The orders that didn't trade stay in order. An order that the request cancels gives nothing, and holds up nobody.
- What each order gives, where it then stands and what it shows are just as if its queue had traded one slice at a time. When an iceberg's slice has traded, it goes to the back and shows its peak, or all that remains if that's less.
- A new order joins the back of its queue and shows a full slice, and so does one that grows, moves or is reinstated. One that shrinks keeps its place, and gives up what it hides first.
- A plain order always shows all that remains of it, and an iceberg never shows more than its peak. Depth and queue positions count just what the orders show.
- The best bid is always below the best offer.
- An order that demands a complete fill gets one if enough rests within its limit, counting only what its owner and choice let it trade with. If there isn't enough, it's killed: all of it is canceled, its receipt lists nothing, and no other order changes.
- Reinstating takes the quantity off what the order has canceled, and enters it with the same side, price and terms. As with a new order, it may be canceled again at once, but if the request is accepted and there's enough for it to trade with, all that was brought back fills. Reinstating uses up no id, changes no order's total quantity, and lowers no order's filled quantity.
- A quote gives the quantity, cost and last price of the best that's on the other side, counting hidden quantity only if it's asked to. An owner's quote stops at that owner's first order, or passes over that owner's orders, as its choice says.
- An order's trades cost exactly what it would just have been quoted for the quantity that it traded, with the same owner and choice, and counting hidden quantity.
- A new order for the quantity that was just quoted, with the quote's worst price, owner and choice, fills completely. That holds even if the quote left out hidden quantity, but the cost may then differ.
- No trade is between two orders with the same owner.
- An order keeps its side, its terms, its owner and its choice for good, through every request, and even once it's finished.
- An incoming order *reaches* one of its owner's that rests within its limit, if it wants more than others have at better prices plus what they show ahead of that one. If it reaches none, its choice cancels nothing.
- Unless it's killed, an order that does reach one follows its choice. With cancel incoming, it trades all that comes before the first, and the rest of it is canceled. With cancel resting, the orders that it reaches are canceled in full. No other order is canceled, and the receipt lists exactly these, in order.
- An owner's list is exactly its orders that have something remaining, lowest id first. `cancel_all` cancels and returns just those, and changes no other.
- A request or a quote is refused only for the reasons in NOTES.md, names the first that applies, and changes nothing. Accepted orders are numbered from 1, with no gaps.
- Every call finishes. Nothing that the book works out overflows, and no index is out of range. That covers a quote's cost, but not a trade's value, which the book never works out.

The proofs stop at the library's C functions. They take the compiler and the claims of Stet's SortedMap on trust, and suppose that memory doesn't run out. Counts of orders and prices, whose limits are far beyond any memory, are checked at run time.

## What's only tested
- How long a call takes. test/hosts.sh checks that small requests aren't far slower in a book that's 1,000 times as large, with and without owners, and that a sweep of a long queue takes at most four times as long with one iceberg in it, whose size and peak are drawn from all magnitudes. It prints the other times for a million orders in one queue and a million prices, but doesn't hold those to a limit.
- How much memory a book holds. test/hosts.sh counts it after every request, on days when up to 300 orders keep changing their prices, and checks that owners whose orders have finished leave nothing extra behind, and that canceling and reinstating the same orders 10,000 times takes no more.
- That "reached", as it's defined above, is just when trading a slice at a time would come to the order, so that the two would otherwise have traded. The model checks that, and so does sending the same order with no owner to a copy of the book.
- The C++ class in hosts/cpp/orderbook.hpp, including that it passes each number just as it was given or not at all, and that threads can read a book together. test/hosts.sh runs its tests under sanitizers, and the simulator.

In case a claim says the wrong thing, tests/ also compares every call's answer with a plain model that shares no logic with the book. It does so on a small crowded market, on ordinary lots, at the edges of 32 and 64 bits, on 1,500 prices and on a queue of 1,500 orders. All but the last two are also run with owners. Another test compares each reinstated order with a new one that's sent to a copy of the book.
