# Reviews
## 2027-01-07, at b0b497a (after reinstating was added)
**No bug was found.**

### What was tried
All of it called a release build through the C++ class.
- About 1.2 million random requests, under sanitizers, against a new model that trades one slice at a time. They mixed every call, all three terms and both choices, on crowded books, on hundreds of prices and at the edges of 64 bits, and moved the book now and then. Every receipt, refusal, status, depth, queue position and owner's list agreed, and so did a quote after each request.
- Books of 100,000 to 8 million orders, canceled and reinstated in rising, falling and random order, with and without owners. Those requests averaged under 3 µs, and none of the patterns was quadratic.
- Memory, as a million prices or owned orders thin out. It stays in proportion.
- README.md's example, which prints what it says, and also links into a shared library.

### For the owner to decide
None of these counts as a bug, but each could hurt a user.
1. **Reinstating part of a fill-or-kill order is accepted, and can never trade.** This is the open question in NOTES.md. Sell 3 at 100, and buy 10 at 100 demanding a complete fill (#2), which is killed. `reinstate(2, 3)` makes no trade and leaves 10 canceled, though a new such order for 3 fills. The receipt looks just as if there had been too little on offer, so a trader may retry for ever. Should it trade, or be refused?
2. **An order can be reinstated at far more than it ever had out.** Sell 10 at 100, amend it to 1 and back to 10 a hundred times, and cancel it, which returns 10. Its status has 910 canceled, and reinstating that rests 910. The ticket allows this. A simulator should pass what `cancel` returned, and README.md doesn't warn against passing the status's `canceled`.
3. **Killing an owned fill-or-kill order can take time for the whole of the other side.** With one offer at each of a million prices, the best of them owner 1's, owner 1 buys more than there is, at the highest price, with cancel incoming. That takes 8.5 ms, where a plain order takes 0.4 µs. NOTES.md says that an owned order takes no time for those behind, but the ticket for owners let failed complete fills keep their steps. Likewise, with cancel resting, a fill-or-kill order for 1 against a million of its owner's own offers takes 18 ms each time, as README.md allows.

### What's called proved
`Book.cancel` doesn't claim that the order keeps its terms and choice, which matters now that it can be reinstated. In a scratch copy, `cancel` was made to forget the choice and the demand for a complete fill. `stet prove` still passed, and 14 tests failed. The committed code is right, since its one step, `Engine.cancel`, is proved to keep them. README.md now names the gap.
