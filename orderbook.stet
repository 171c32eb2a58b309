// A limit order book, for a trading simulator in C++.
