# orderbook
A limit order book for a trading simulator in C++, written in Stet. SPEC.md says what it's for, and NOTES.md lists its rules.
