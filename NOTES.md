# Notes
## Rules that must always hold
1. **No quantity is lost or made up.** Every order's quantity is exactly what has filled, plus what was canceled, plus what remains, and each trade fills both of its orders by the same amount. Reinstating never changes an order's quantity, and never undoes a trade.
2. **Better prices trade first,** and nobody trades at a worse price than they named.
3. **Nobody jumps the queue.** Equal prices trade in queue order, and increasing an order's size sends it to the back.
4. **Orders that meet always trade, unless they have the same owner.** So the best bid is always below the best offer.
5. **No trade is between two orders with the same owner.** Preventing one cancels only the order that the incoming order's choice names, and only when the two would otherwise have traded.
6. **An order that demands a complete fill gets all of it or none.** It never waits.
7. **An order keeps its side, terms, owner and choice through every request.**
8. **What's hidden stays hidden.** Depth and queue positions count only the quantity that orders show, and a plain order shows all that remains of it, however large.
9. **A refused request changes nothing.**
10. **A quote is what the trades would come to,** if it counts hidden quantity and nothing changes in between. An order with the same owner and choice, for the quoted quantity at the quote's worst price, fills completely.
11. **An owner's list is exactly its orders that have something remaining.**
12. **A book's memory stays in proportion to its orders,** however often they're amended or reinstated.
13. **The book never acts on a price or quantity other than the one that the caller gave.**

## Other rules
These are the rules that neither SPEC.md nor README.md gives.
- A request makes one trade with each order that it meets, however many of an iceberg's slices that covers.
- An iceberg that arrives, or is amended or reinstated, trades with its whole size.
- An order that demands a complete fill counts hidden quantity, and gets an id even if it's killed.
- What an amendment adds counts toward the order's quantity. What it takes away counts as canceled, but isn't listed in its receipt.
- A reinstatement can bring back any canceled quantity, whether it was canceled by request, taken away by an amendment, killed, or canceled to keep an owner from trading with itself.
- Canceling a finished order does nothing, and returns 0.
- A quote for more than the book has is for all that it has. A price at which an owner's quote gets nothing is never its worst price.
- A depth of fewer than 1 price is empty.
- A small trade takes no time for the orders that it doesn't meet. An owned order or quote takes time for the orders that it meets, and not for those behind, except that an order that demands a complete fill may take a step for each price within its limit, even if it's killed.
- In C++, a book that has been moved from is like a new one, and a list is empty.
- In C++, a number wider than 64 bits doesn't build. An enum or a class that converts to a whole number counts as that number.
- A request is refused for the first reason in this table that applies to it. In C++, a number that's too large to be a price, quantity or peak throws before any refusal, and for a peak it's `iceberg` that throws.

  | Refusal | Calls | Reason |
  |-|-|-|
  | `unknown_order` | `amend`, `cancel`, `reinstate` | No order has that id. |
  | `order_finished` | `amend` | Nothing remains of the order. |
  | `order_resting` | `reinstate` | Something remains of the order. |
  | `quantity_not_positive` | `submit`, `amend`, `reinstate`, `quote` | The quantity is less than 1. |
  | `peak_not_positive` | `submit` | The peak is less than 1. |
  | `more_than_canceled` | `reinstate` | The quantity is more than the order has canceled. |
  | `less_than_whole` | `reinstate` | The quantity is less than the whole of an order that demands a complete fill. |
  | `too_large` | `submit`, `amend`, `reinstate`, `quote` | The order's quantity, the total that would rest at its price, or the quote's cost wouldn't fit in 64 bits. An order that demands a complete fill never rests, so it isn't refused for that total. |
