// A row of totals that can quickly add up any number of its first places (a Fenwick tree). A
// scheduler that goes by deadlines gives every task its own priority, so the row can be long.

part proofs/tally

// `nodes[n - 1]` is the sum of the `lowest_bit(n)` places that end at place `n - 1`.
pub type Tally { nodes: List<Int> }

pub spec fn Tally.size(self) -> Int { @nodes.size }

// What `sum_before` returns. The claims on `new` and `add` say all that a caller needs of it.
pub spec fn Tally.total_before(self, place: Int) -> Int { sum_of_nodes(@nodes, place) }

pub fn Tally.new(size: Size) -> Tally {
  claim result.size() == size
  claim every place in 0..=size { result.total_before(place) == 0 } by {
    sum_of_zeros(result.nodes, place)
  }

  Tally { nodes: List.filled(size, 0) }
}

pub fn Tally.add(edit self, place: Size, amount: Int) {
  require place < @nodes.size
  claim @size() == (old self).size()
  claim every end in 0..=@size() {
    @total_before(end) == (old self).total_before(end) + if place < end { amount } else { 0 }
  } by {
    sum_after_adding(old @nodes, @nodes, place, amount, end)
  }

  var n = place + 1
  while n <= @nodes.size {
    // The amount is in each node before this one that holds the place, and in no other.
    invariant every i, node in @nodes {
      node == (old @nodes)[i] + if i + 1 < n and holds_place(i + 1, place) { amount } else { 0 }
    }

    proof next_holder(n, place)
    @nodes[n - 1] += amount
    n += lowest_bit(n)
  }
}

// Returns the sum of the places before this one.
pub fn Tally.sum_before(self, place: Size) -> Int {
  require place <= @nodes.size
  claim result == @total_before(place)

  var total = 0, n: Int = place
  while n > 0 {
    total += @nodes[n - 1]
    n -= lowest_bit(n)
  }

  total
}

fn lowest_bit(n: Int) -> Int {
  require n > 0
  claim never panics
  claim 0 < result <= n

  n & -n
}
