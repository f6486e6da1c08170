// A row of totals that can quickly add up any number of its first places (a Fenwick tree). A
// scheduler that goes by deadlines gives every task its own priority, so the row can be long.

// `nodes[n - 1]` is the sum of the `lowest_bit(n)` places that end at place `n - 1`.
pub type Tally { nodes: List<Int> }

pub fn Tally.new(size: Size) -> Tally { Tally { nodes: List.filled(size, 0) } }

pub fn Tally.add(edit self, place: Size, amount: Int) {
  require place < @nodes.size

  var n = place + 1
  while n <= @nodes.size {
    @nodes[n - 1] += amount
    n += lowest_bit(n)
  }
}

// Returns the sum of the places before this one.
pub fn Tally.sum_before(self, place: Size) -> Int {
  require place <= @nodes.size

  var total = 0, n: Int = place
  while n > 0 {
    total += @nodes[n - 1]
    n -= lowest_bit(n)
  }

  total
}

fn lowest_bit(n: Int) -> Int { n & -n }
