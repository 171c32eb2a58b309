# Notes
## Open questions about the spec
- **Does an order that demands a complete fill wait for one?** Here it doesn't: it fills at once or is canceled ("fill or kill"). One that waited would have to be passed over by smaller orders, against price and queue order.
- **Does the cost of a proposed purchase count hidden quantity?** The caller chooses. With it, the answer is what the purchase would really cost. Without it, the answer gives away nothing that the depth doesn't.
- **May a whole-number price be zero or negative?** Here it may, as on markets for power and spreads. A quantity has to be at least 1.

## Rules that must always hold
1. **No quantity is lost or made up.** Every order's quantity is exactly what has filled, plus what was canceled, plus what remains, and each trade fills both of its orders by the same amount.
2. **Better prices trade first,** and nobody trades at a worse price than they named.
3. **Nobody jumps the queue.** Equal prices trade in queue order, and increasing an order's size sends it to the back.
4. **Orders that meet always trade,** so the best bid is always below the best offer.
5. **An order that demands a complete fill gets all of it or none.**
6. **What's hidden stays hidden.** Depth and queue positions count only the quantity that orders show, and a plain order shows all that remains of it, however large.
7. **A refused request changes nothing.**
8. **A quote is what the trades would come to,** if it counts hidden quantity and nothing changes in between.
9. **A book's memory stays in proportion to its orders,** however often they're amended.

## Other rules
- A book numbers the orders that it accepts from 1. It knows nothing of traders, so a trader can trade with itself.
- A request makes one trade with each order that it meets, however many of an iceberg's slices that covers.
- When an iceberg's slice has traded, it goes to the back of its queue and shows the next: its peak, or all that remains if that's less. So hidden quantity trades after what's shown at its price, and before any worse price.
- An iceberg that arrives or is amended trades with its whole size, and shows a full slice of what's left.
- An order that demands a complete fill counts hidden quantity. If it can't fill, it still gets an id, and all of it counts as canceled.
- An amendment names what should remain, and not the order's total. What it takes away counts as canceled, and comes from the hidden part first. What it adds counts toward the order's quantity. It can't change the side or the peak.
- Canceling a finished order does nothing, and returns 0.
- A quote for more than the book has is for all that it has.
- In C++, a book that has been moved from is like a new one, and a list of trades or prices is empty.
- A depth of fewer than 1 price is empty.
- A request is refused if its quantity or peak is less than 1, if it amends or cancels an id that was never given, or if it amends a finished order.
- A request is also refused if an order's quantity, the total that would rest at one price, or a quote's cost wouldn't fit in 64 bits.
- A refusal names the first of these that applies: an unknown id, a finished order, the quantity, the peak, and a total that's too large.
