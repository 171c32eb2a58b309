// How the C++ tests time the book.
#pragma once

#include <algorithm>
#include <chrono>
#include <limits>
#include <utility>

// This is the wall clock, since on some machines processor time is too coarse for a short sweep.
template <class Work>
double seconds_for(Work work) {
  auto start = std::chrono::steady_clock::now();
  work();
  return std::chrono::duration<double>(std::chrono::steady_clock::now() - start).count();
}

// Returns the best time of each of two trials, which set themselves up and return their own times.
// They take turns, and only their best tries count, so that a busy machine can pass.
template <class First, class Second>
std::pair<double, double> best_times(int tries, First first, Second second) {
  double best_first = std::numeric_limits<double>::infinity(), best_second = best_first;
  for (int attempt = 0; attempt < tries; attempt++) {
    best_first = std::min(best_first, first());
    best_second = std::min(best_second, second());
  }
  return {best_first, best_second};
}
