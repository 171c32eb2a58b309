# Notes
## Open questions about the spec
None.

## Rules that must always hold
1. **No quantity is lost or made up.** Every order's quantity is exactly what has filled, plus what was canceled, plus what remains, and each trade fills both of its orders by the same amount.
2. **Better prices trade first,** and nobody trades at a worse price than they named.
3. **Nobody jumps the queue.** Equal prices trade in queue order, and increasing an order's size sends it to the back.
4. **Orders that meet always trade, unless they have the same owner,** and then one is canceled. So the best bid is always below the best offer.
5. **An order that demands a complete fill gets all of it or none.** It never waits.
6. **What's hidden stays hidden.** Depth and queue positions count only the quantity that orders show, and a plain order shows all that remains of it, however large.
7. **A refused request changes nothing.**
8. **A quote is what the trades would come to,** if it counts hidden quantity and nothing changes in between. An order with the same owner and choice, for the quoted quantity at the quote's worst price, fills completely.
9. **A book's memory stays in proportion to its orders,** however often they're amended or reinstated.
10. **No trade is between two orders with the same owner.**
11. **Preventing such a trade cancels only the order that the incoming order's choice names,** and only when the two would otherwise have traded.
12. **An owner's list is exactly its orders that have something remaining.**
13. **Reinstating never changes an order's total quantity, and never undoes a trade.**
14. **The book never acts on a price or quantity other than the one that the caller gave.**
15. **An order keeps its terms, owner and choice through every request.**

## Other rules
- A book numbers the orders that it accepts from 1.
- A price may be zero or negative, and so may an owner. An order with no owner trades with anybody.
- An incoming order, new, amended or reinstated, reaches one of its owner's when it has quantity left and would trade with that one next. An iceberg ahead has by then given only what it showed.
- A request makes one trade with each order that it meets, however many of an iceberg's slices that covers.
- When an iceberg's slice has traded, it goes to the back of its queue and shows the next: its peak, or all that remains if that's less. So hidden quantity trades after what's shown at its price, and before any worse price.
- An iceberg that arrives, or is amended or reinstated, trades with its whole size, and shows a full slice of what's left.
- An order that demands a complete fill counts hidden quantity. If it can't fill under its choice, it still gets an id, and all of it counts as canceled. No other order changes, and its receipt lists nothing.
- An amendment names what should remain, and not the order's total. What it takes away counts as canceled, and comes from the hidden part first. What it adds counts toward the order's quantity. It can't change the side, the peak, the owner or the choice. Its receipt doesn't list what the amendment itself took away.
- A reinstatement can bring back any canceled quantity, whether it was canceled by request, taken away by an amendment, killed, or canceled to keep an owner from trading with itself. The order keeps its side, its latest price, its terms, its owner and its choice, and enters the book as a new one would, in about the same time.
- Canceling a finished order does nothing, and returns 0.
- A quote for more than the book has is for all that it has.
- An owner's quote without hidden quantity stops at the owner's first order under cancel incoming, and passes over the owner's orders under cancel resting. A price at which it gets nothing is never its worst price.
- Listing or canceling an owner's orders takes time for those that are resting, and not for the book or its history. An owned order or quote takes time for the orders that it meets, and not for those behind.
- A sweep of all or most of a long queue takes no more than about four times as long with one iceberg in it as with none, whatever that iceberg's size and peak. A small trade takes no time for the orders that it doesn't meet.
- In C++, a book that has been moved from is like a new one, and a list is empty.
- In C++, a number wider than 64 bits doesn't build, just as a floating-point one doesn't. An enum or a class that converts to a whole number counts as that number.
- A number that's too large to be a price, quantity or peak is rejected before any refusal. For a peak, it's `iceberg` that throws.
- A depth of fewer than 1 price is empty.
- A request is refused if its quantity or peak is less than 1, if it amends or cancels an id that was never given, or if it amends a finished order.
- A request is also refused if an order's quantity, the total that would rest at one price, or a quote's cost wouldn't fit in 64 bits.
- A reinstatement is refused for the first of these that applies: an unknown id, an order that has something remaining, a quantity less than 1, more than the order has canceled, less than the whole of an order that demands a complete fill, and a total at its price that's too large. An order that demands a complete fill never rests, so whether it's new or reinstated, it isn't refused for that total.
- Any other refusal names the first of these that applies: an unknown id, a finished order, the quantity, the peak, and a total that's too large.
