test "a tally agrees with a plain list" (size: u8, additions: List<(u8, u16)>) {
  var tally = Tally(size), plain = List.filled(size, 0)
  for (place, amount) in additions {
    if place >= size { continue }
    tally.add(place, amount)
    plain[place] += amount
  }

  for place in 0..=plain.size { expect tally.sum_before(place) == plain[..place].sum() }
}
