# Reviews
## 2027-01-07, at b0b497a (after reinstating was added)
**No bug was found.**

### What was tried
All of it called a release build through the C++ class.
- About 1.2 million random requests, under sanitizers, against a new model that trades one slice at a time. They mixed every call, all three terms and both choices, on crowded books, on hundreds of prices and at the edges of 64 bits, and moved the book now and then. Every receipt, refusal, status, depth, queue position and owner's list agreed, and so did a quote after each request.
- Books of 100,000 to 8 million orders, canceled and reinstated in rising, falling and random order, with and without owners. Those requests averaged under 3 µs, and none of the patterns was quadratic.
- Memory, as a million prices or owned orders thin out. It stays in proportion.
- README.md's example, which prints what it says, and also links into a shared library.

### For the owner to decide
None of these counts as a bug, but each could hurt a user.
1. **Reinstating part of a fill-or-kill order is accepted, and can never trade.** This is the open question in NOTES.md. Sell 3 at 100, and buy 10 at 100 demanding a complete fill (#2), which is killed. `reinstate(2, 3)` makes no trade and leaves 10 canceled, though a new such order for 3 fills. The receipt looks just as if there had been too little on offer, so a trader may retry for ever. Should it trade, or be refused?
2. **An order can be reinstated at far more than it ever had out.** Sell 10 at 100, amend it to 1 and back to 10 a hundred times, and cancel it, which returns 10. Its status has 910 canceled, and reinstating that rests 910. The ticket allows this. A simulator should pass what `cancel` returned, and README.md doesn't warn against passing the status's `canceled`.
3. **Killing an owned fill-or-kill order can take time for the whole of the other side.** With one offer at each of a million prices, the best of them owner 1's, owner 1 buys more than there is, at the highest price, with cancel incoming. That takes 8.5 ms, where a plain order takes 0.4 µs. NOTES.md says that an owned order takes no time for those behind, but the ticket for owners let failed complete fills keep their steps. Likewise, with cancel resting, a fill-or-kill order for 1 against a million of its owner's own offers takes 18 ms each time, as README.md allows.

### What's called proved
`Book.cancel` doesn't claim that the order keeps its terms and choice, which matters now that it can be reinstated. In a scratch copy, `cancel` was made to forget the choice and the demand for a complete fill. `stet prove` still passed, and 14 tests failed. The committed code is right, since its one step, `Engine.cancel`, is proved to keep them. README.md now names the gap.

## 2027-01-07, at 0e93f0b (a second look, where the first didn't)
**No bug was found.**

### What was tried
All of it called a release build through the C++ class.
- **Older callers.** Five million mixed requests got the same answers from today's library as from those before owners (db65e89) and before reinstating (e809c63). The simulators and C++ tests of those days still build, and print the same. Reinstating added 0.1% to a caller's instructions, or 1% with owners.
- **Answers known beforehand.** For 300,000 queues of icebergs, the number of rounds (up to 2^58) and the stopping place were chosen first, and the purchase was worked out from them. A third were all ties, and many held the buyer's own orders. Every fill, place and slice was right.
- **The sorted maps, which the proofs trust.** On each side, 400,000 orders were amended, canceled and reinstated over the whole range of prices, with owners at the edges of 64 bits. Depth and owners' lists agreed with `std::map` after each of 24 passes.
- **The host.** Eight threads with a book each, books and receipts passed between threads, writers and readers under a lock, global and thread-local books, and a book moved into itself. ThreadSanitizer, AddressSanitizer and Valgrind found nothing. It also works on a 32 KB fiber and after `fork`, and the C++ tests pass as C++20 and C++23, and with `-O0`, `-flto` and `-static`.
- **Size and time.** A day of 140 million orders, 100,000 small books (1.6 KB each), moving a million orders to new prices, and opening and closing a price at either end of a million.
- **The gap that README.md names.** An iceberg that's canceled twice and reinstated keeps its peak and its choice.

### For the owner to decide
None of these counts as a bug, but each could hurt a user. The last review's three are still open.
1. **Running out of memory aborts the simulator, and even an empty book can get there.** With an allocator that refuses blocks over 64 MB, submitting and canceling one order over and over ends in `orderbook: Memory` and SIGABRT, with no `std::bad_alloc` to catch. README.md says so. But the 140 million orders above took 21 seconds and left nothing resting, and the book had reserved 17 GB for them. Only a new book frees that. Should a long run be able to forget finished orders?
2. **A trade is made even if its value doesn't fit in 64 bits.** Sell 10^9 at 10^10. A quote for it is refused as too large, but a purchase trades it all. The sample simulator's `trade.quantity * trade.price` would overflow on that, and README.md's "No price, quantity or cost overflows" could be read as covering it. Prices in units of 10^-8 make this 10^9 shares at 100.
3. **One huge iceberg can shut everyone else out of its price.** Owner 1 sells 2^63 - 1 at 100, showing 10, as a way to say "without limit". Depth shows 10, and owner 2's sale of 1 at 100 is refused as too large. NOTES.md allows that, but the refusal also gives away what's hidden.
4. **One iceberg makes a large sweep up to 20 times slower.** Queue a million sales of 100 at one price, cancel and reinstate them in random order, and buy them all. That takes 0.24 s, but 4.9 s if just one of them shows 99. With 10,000 orders it's 0.4 ms against 3.4 ms. README.md's costs don't mention this.
5. **A price with a fraction is cut off silently.** `submit(Side::sell, 100.75, 5)` and then `submit(Side::buy, 100.25, 5)` trade at 100, with no warning under `-Wall -Wextra`. Likewise `depth(side, SIZE_MAX)` is empty. These are C++'s usual conversions, but the class could refuse to compile them.
6. **One kind of older caller no longer compiles.** `auto [id, status, trades] = book.submit(…)` worked before owners, whose ticket said that such callers work unchanged. A receipt now has a fourth member, which that ticket also asked for.
