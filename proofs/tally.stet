// Why a Fenwick tree's sums are right.

part of tally

spec fn sum_of_nodes(nodes: [Int], n: Int) -> Int {
  decreases max(n, 0)

  if n <= 0 or n > min(nodes.size, 1 << 58) { return 0 }
  nodes[n - 1] + sum_of_nodes(nodes, n - lowest_bit(n))
}

// Returns true if `nodes[n - 1]` includes this place.
spec fn holds_place(n: Int, place: Int) -> Bool {
  0 < n <= 1 << 58 and n - lowest_bit(n) <= place < n
}

// Adding a node's lowest bit leads to the next node that holds the same place.
proof fn next_holder(n: Int, place: Int) {
  require holds_place(n, place) and n <= 1 << 56
  claim holds_place(n + lowest_bit(n), place)
  claim every between in n + 1..n + lowest_bit(n) { not holds_place(between, place) }
}

// Of the nodes that make up a sum, just one holds each place before its end.
proof fn sum_after_adding(before: [Int], after: [Int], place: Int, amount: Int, n: Int) {
  require before.size == after.size and 0 <= n <= after.size <= 1 << 56 and 0 <= place
  require every i, node in after {
    node == before[i] + if holds_place(i + 1, place) { amount } else { 0 }
  }

  claim sum_of_nodes(after, n) == sum_of_nodes(before, n) + if place < n { amount } else { 0 }
  decreases n

  if n > 0 {
    sum_after_adding(before, after, place, amount, n - lowest_bit(n))
  }
}

proof fn sum_of_zeros(nodes: [Int], n: Int) {
  require 0 <= n <= min(nodes.size, 1 << 56) and every node in nodes { node == 0 }
  claim sum_of_nodes(nodes, n) == 0
  decreases n

  if n > 0 { sum_of_zeros(nodes, n - lowest_bit(n)) }
}
