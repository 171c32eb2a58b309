# Notes
## Open questions about the spec
- **Does an order that demands a complete fill wait for one?** Here it doesn't: it fills at once or is canceled ("fill or kill"). One that waited would have to be passed over by smaller orders, against price and queue order.
- **Does the cost of a proposed purchase count hidden quantity?** The caller chooses. With it, the answer is what the purchase would really cost. Without it, the answer gives away nothing that the depth doesn't.
- **May a whole-number price be zero or negative?** Here it may, as on markets for power and spreads. A quantity has to be at least 1.

## Rules that must always hold
1. **No quantity is lost or made up.** Every order's quantity is exactly what has filled, plus what was canceled, plus what remains, and each trade fills both of its orders by the same amount.
2. **Better prices trade first,** and nobody trades at a worse price than they named.
3. **Nobody jumps the queue.** Equal prices trade in queue order, and increasing an order's size sends it to the back.
4. **Orders that meet always trade,** so the best bid is always below the best offer.
5. **An order that demands a complete fill gets all of it or none.**
6. **What's hidden stays hidden.** Depth and queue positions count only the quantity that orders show.
7. **A refused request changes nothing.**
