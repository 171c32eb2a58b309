// Compares the book with the plain model where the numbers are large.

import ./pair { Pair, Request }

test "the book agrees with the model on any 64-bit numbers" (requests: List<Request>) {
  var pair = Pair {}
  for request in requests { pair.send_and_compare(request) }
}
