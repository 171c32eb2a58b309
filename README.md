# orderbook
This library is a limit order book for a trading simulator in C++. Your program keeps the traders and the charts, and the book holds their orders to buy and sell. It trades the orders that meet, by best price and then by arrival, and queues the rest. It's written in Stet, whose compiler proves that it follows its matching rules.

## A first trade
Save this as example.cpp, in this folder.
```cpp
#include <iostream>

#include "orderbook.hpp"

using namespace orderbook;

int main() {
  Book book;
  OrderId offer = book.submit(Side::sell, 101, 50).id;  // Offers 50 at a price of 101.
  book.submit(Side::sell, 100, 5);
  std::cout << "12 would cost " << book.quote(Side::buy, 12, Counting::with_hidden).cost << "\n";

  Receipt receipt = book.submit(Side::buy, 101, 12);  // Buys 12 at 101 or less.
  for (const Trade& trade : receipt.trades) {
    std::cout << "bought " << trade.quantity << " at " << trade.price << "\n";
  }
  for (const DepthLevel& level : book.depth(Side::sell)) {
    std::cout << level.visible << " offered at " << level.price << "\n";
  }
  std::cout << "canceled " << book.cancel(offer) << "\n";
}
```
Build the library, and then build and run the example.
```sh
stet release orderbook.stet --lib c -o dist/c
c++ -std=c++17 -O2 -Idist/c -Ihosts/cpp example.cpp dist/c/liborderbook.a -pthread -o dist/example
dist/example
```
It prints this.
```text
12 would cost 1207
bought 5 at 100
bought 7 at 101
43 offered at 101
canceled 43
```
For a small simulator with traders and a chart, build hosts/cpp/simulator.cpp in the same way.

## The everyday calls
hosts/cpp/orderbook.hpp declares every call, and NOTES.md has the finer rules.

| Call | What it does |
|-|-|
| `submit(side, price, quantity)` | Trades a new order, and queues what's left of it. It returns a receipt with the order's id, its status and its trades. Ids count up from 1. |
| `cancel(id)` | Cancels what remains of an order, and returns how much that was. |
| `amend(id, price, remaining)` | Sets a resting order's price and how much of it remains, and returns a receipt. An order that grows or moves goes to the back of its queue, and may trade. |
| `status(id)` | Gives an order's side, price, owner and quantity, and how much of it has filled, been canceled and remains. |
| `depth(side, count)` | Gives the visible quantity at each of the best prices, or at all of them if you leave out the count. |
| `quote(side, quantity, counting)` | Gives the cost of buying or selling now, and the worst price that would be reached. It counts hidden quantity with `Counting::with_hidden`, and not with `Counting::visible_only`. |
| `queue_position(id)` | Gives the number of orders that are ahead at the same price, and what they show. |

An order *rests* in the book for as long as something remains of it, and is then *finished*. A request that the book refuses throws `Refused`, whose `reason` says why, and changes nothing.

## Hiding part of an order, or demanding a complete fill
The fourth argument of `submit` is the order's *terms*.
- A `plain()` order, which is the default, shows all that remains of it.
- An `iceberg(peak)` shows a slice of at most `peak` at a time. When that has traded, it goes to the back of its queue and shows the next. So hidden quantity trades after what's shown at its price, and before any worse price.
- A `fill_or_kill()` order demands a complete fill. If it can't have one as it arrives, it's *killed*, which means that all of it is canceled and nothing trades.

## Keeping a trader from trading with itself
The fifth argument of `submit` is the order's *owner*, which can be any 64-bit number. An order with no owner trades with anybody. When a new, amended or reinstated order would trade next with one of its own owner's, the *choice* that was its sixth argument decides what happens.
- `Prevention::cancel_incoming`, which is the default, keeps its trades so far and cancels the rest of it.
- `Prevention::cancel_resting` cancels all of the resting order, and carries on.

The receipt's `cancellations` has the id and quantity of each order that was canceled in this way.

| Call | What it does |
|-|-|
| `orders_of(owner)` | Gives the ids of an owner's resting orders, on both sides, lowest first. |
| `cancel_all(owner)` | Cancels those orders, and returns each id with the quantity that was canceled. |
| `quote(side, quantity, counting, owner, prevention)` | Gives the quote for an order with this owner and choice. The C function for this is `quote_for`. |

## Bringing a canceled order back
`reinstate(id, quantity)` brings back some or all of what a finished order has canceled, and returns a receipt. The order keeps its id, its fills and its latest price, but it trades and queues as a new one would. A fill-or-kill order has to be brought back whole, and is killed again unless it can fill.

## Limits
- **Prices and quantities are signed 64-bit integers,** and a price may be zero or negative. You can pass any standard whole type, but a floating-point number doesn't build, even if it's whole.
- **An unsigned price, quantity or peak beyond 2^63 - 1 throws `std::invalid_argument`.** So does a `Side`, `Counting`, `Terms` or `Prevention` that isn't one of the named ones. A count that large asks for all the prices, and an id or owner that large is the signed one with the same 64 bits. The C++ class does all this. The C functions beneath it take an `int64_t`, and convert to it as any C function does.
- **The total at each price has to fit in 64 bits, and it counts hidden quantity.** So one huge iceberg can get other orders at its price refused with `too_large`, even though it shows very little.
- **A trade's value is yours to check.** The book refuses a quote whose cost doesn't fit in 64 bits, but it makes a trade whatever that's worth, as when 10^9 are sold at 10^10. So a price times a quantity, or a sum of those, can overflow in your code. `pay` in hosts/cpp/simulator.cpp shows how to check.
- **To undo a cancellation, reinstate what `cancel` returned.** A status's `canceled` also includes what amendments took away. If you amend an order for 10 down to 1 and back to 10, canceling it returns 10, but its status has 19 canceled.
- **A change needs the book to itself,** though several threads may read it at once.
- **Running out of memory ends the process.** A book never forgets an order, so only a new book frees what the finished ones hold.

## Costs
A request without an owner takes about 160 ns, on a mix of five million orders, cancellations and amendments. Reinstating an order takes about as long as submitting it. Some calls take longer in a larger book.
- `queue_position` takes a step for each order that's ahead.
- A quote takes a step for each price that it reaches. A fill-or-kill order may take one for each price within its limit, even if it's killed.
- An owned order or quote also takes a step for each order that it meets, or would meet if it weren't killed.
- `orders_of` and `cancel_all` take time for the owner's resting orders, and not for the rest of the book or its history.
- A trade that goes beyond what a price shows takes a second step for each order there, and up to 63 quick ones for each that hides something. One iceberg makes a sweep of all or most of a long queue take up to about twice as long, and never more than about four times, whatever its size and peak.

A book keeps 64 bytes for every order that it has accepted, even a finished one. Each side also keeps room for the most that it has held at once, at 64 bytes an order and 56 a price. An owned order takes 16 more while it rests, and an iceberg takes 48 more during a trade that reaches what's hidden at its price. Spare room can double all of that, and where prices have thinned out, each can take about 500 bytes.

## What's proved
These hold for every sequence of requests, with any 64-bit prices and quantities.

**Quantities and prices**
- Every order's quantity is what has filled, plus what was canceled, plus what remains. The queues hold exactly what remains. A trade fills both of its orders by its quantity, and nothing else fills an order.
- Better prices trade first. A trade is between a buyer and a seller, at the resting order's price, and within the other's limit.
- The best bid is always below the best offer.
- An order keeps its side, its terms, its owner and its choice through every request, even once it's finished.

**Queues and icebergs**
- At one price, an order trades only if those ahead of it gave all that they showed, and gives hidden quantity only if everyone did. The orders that didn't trade stay in order. An order that the request cancels gives nothing, and holds up nobody.
- What each order gives, where it then stands and what it shows are just as if its queue had traded one slice at a time. When an iceberg's slice has traded, it goes to the back and shows its peak, or all that remains if that's less.
- A new order joins the back of its queue and shows a full slice, and so does one that grows, moves or is reinstated. One that shrinks keeps its place, and gives up what it hides first.
- A plain order always shows all that remains of it, and an iceberg never shows more than its peak. Depth and queue positions count just what the orders show.

**Complete fills and reinstating**
- A fill-or-kill order fills if enough rests within its limit, counting only what its owner and choice let it trade with. Otherwise all of it is canceled, its receipt lists nothing, and no other order changes.
- Reinstating takes the quantity off what the order has canceled, and enters it at its latest price. If the request is accepted and there's enough to trade with, all that was brought back fills. Reinstating uses up no id, changes no order's total quantity, and lowers no order's filled quantity.

**Quotes**
- A quote gives the quantity, cost and last price of the best that's on the other side, counting hidden quantity only if it's asked to. An owner's quote stops at that owner's first order under cancel incoming, and passes over that owner's orders under cancel resting.
- A new order's trades cost exactly what it would just have been quoted for the quantity that it traded, with the same owner and choice, and counting hidden quantity. So do those of an amended or reinstated one.
- A new order for the quantity that was just quoted, with the quote's worst price, owner and choice, fills completely. That holds even if the quote left out hidden quantity, but the cost may then differ.

**Owners**
- No trade is between two orders with the same owner.
- An incoming order *reaches* one of its owner's that rests within its limit, if it wants more than others have at better prices plus what they show ahead of that one. If it reaches none, its choice cancels nothing.
- Unless it's killed, an order that does reach one follows its choice. With cancel incoming, it trades all that comes before the first, and the rest of it is canceled. With cancel resting, the orders that it reaches are canceled in full. No other order is canceled, and the receipt lists exactly these, in order.
- An owner's list is exactly its orders that have something remaining, lowest id first. `cancel_all` cancels and returns just those, and changes no other.

**Refusals and safety**
- A request or a quote is refused only for the reasons in NOTES.md. A refusal names the first that applies, and changes nothing. Accepted orders are numbered from 1, with no gaps.
- Every call finishes, no index is out of range, and nothing that the book works out overflows. That covers a quote's cost, but not a trade's value, which the book never works out.

The proofs stop at the library's C functions. They take the compiler and the claims of Stet's SortedMap on trust, and suppose that memory doesn't run out. Counts of orders and prices, whose limits are far beyond any memory, are checked at run time.

## What's only tested
- **How long a call takes is only tested.** Small requests mustn't be far slower in a book that's 1,000 times as large, with or without owners. A sweep of a long queue may take at most four times as long with one iceberg in it, whose size and peak are drawn from all magnitudes. Other times, for a million orders or prices, are printed but aren't held to a limit.
- **So is how much memory a book holds.** It's counted after every request, on days when up to 300 orders keep changing their prices. Owners whose orders have finished must leave nothing extra behind, and canceling and reinstating the same orders 10,000 times must take no more.
- **So is the meaning of "reaches".** The tests check that an order reaches another just when trading a slice at a time would come to it, so that the two would otherwise have traded.
- **So is the C++ class.** Its tests check each call under sanitizers, and that each number is passed just as it was given or not at all. Another has several threads read one book together.

In case a claim says the wrong thing, the tests also compare every call's answer with a plain model that shares no logic with the book. They do so on a small crowded market, on ordinary lots and at the edges of 32 and 64 bits, with and without owners. They also do so without owners on 1,500 prices and on a queue of 1,500 orders. Another test compares each reinstated order with a new one that's sent to a copy of the book.

## Working on the library
- orderbook.stet has the calls, with the claims that are proved of each.
- core/ has the matching. The claims' terms are defined mostly in promises.stet and rules.stet, and for owners in reach.stet and preview.stet. The lemmas are in core/proofs/.
- hosts/cpp/ has the C++ class and the sample simulator.
- orderbook.tests and tests/ have the worked examples and the model. test/cpp/ has the C++ tests, which test/hosts.sh builds and runs.

A change has to pass `stet prove --thorough`, and then `stet test --thorough --scripts`.
