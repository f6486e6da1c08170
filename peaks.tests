import big { Integer }

test "the worst is the highest peak, and just those over the limit are returned" (
  sixths: List<u8>,
  limit: u8?,
) {
  allowed: Ticks? = limit.map(ticks => Ticks(ticks % 40))
  var peaks = Peaks(allowed, proof_only(TickParts { per_tick: 6 }))

  // Each comes twice, in different units.
  for at, parts in sixths + sixths {
    peak = Ratio(Integer.from_int(parts * (at + 1)), Integer.from_int(6 * (at + 1)))
    kept = peaks.add(peak, proof_only(Height { parts }))
    is_over = allowed is some(ticks) and parts > 6 * ticks
    expect kept?.value == if is_over { some(Fraction(parts, 6)) } else { none }
  }

  expect peaks.worst() == Fraction(sixths.max() else 0, 6)
}
