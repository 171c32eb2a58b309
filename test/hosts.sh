#!/bin/sh
# Builds the library, and runs the C++ programs that call it. It runs in the package's folder.
set -eu

stet build --lib c orderbook.stet -o dist/c

# Builds a source file as a program of the same name in dist/, with any other flags that it's given.
compile() {
  source=$1
  shift
  c++ -std=c++17 -O2 -Wall -Wextra -Werror -Idist/c -Ihosts/cpp "$source" "$@" \
    dist/c/liborderbook.a -pthread -o "dist/$(basename "$source" .cpp)"
}

# The sanitizers catch a list or a book that's leaked, freed twice or used after it's freed.
cc -O2 -fsanitize=address,undefined -c dist/c/orderbook_rt.c -o dist/sanitized_rt.o
sanitized="-fsanitize=address,undefined -fno-sanitize-recover=all dist/sanitized_rt.o"
compile test/cpp/tests.cpp $sanitized
dist/tests

# A whole number of any type has to build with no warning. Optimizing this one would only be slow.
compile test/cpp/numbers.cpp -O0 -Wconversion -Wsign-conversion -Wpedantic $sanitized
dist/numbers

# This one replaces the allocator, which takes the runtime.
cc -O2 -c dist/c/orderbook_rt.c -o dist/rt.o
compile test/cpp/memory.cpp dist/rt.o
dist/memory

compile hosts/cpp/simulator.cpp
dist/simulator > dist/simulator.txt
cat dist/simulator.txt
grep -q '^0 of [1-9][0-9]* trades had the same trader' dist/simulator.txt

# Where a trade's value doesn't fit in 64 bits, the simulator has to stop, and not overflow.
c++ -std=c++17 -fsanitize=undefined -fno-sanitize-recover=all -DOPENING_PRICE='(INT64_MAX / 2)' \
  -Idist/c hosts/cpp/simulator.cpp dist/c/liborderbook.a -pthread -o dist/costly
dist/costly 2>&1 | grep "cash wouldn't fit in 64 bits"

compile test/cpp/growth.cpp
dist/growth

compile test/cpp/sweeps.cpp
dist/sweeps

compile test/cpp/load.cpp
dist/load
