import big { Integer }

test "the worst is the highest peak, and just those over the limit are returned" (
  sixths: List<u8>,
  limit: u8?,
) {
  allowed: Ticks? = limit.map(ticks => Ticks(ticks % 40))
  tick: ProofOnly<TickParts> = proof_only(TickParts { per_tick: 6 })
  var gauge = Gauge(allowed, 0, tick)

  // Each comes twice, in different units.
  for at, parts in sixths + sixths {
    (count, units) = (Integer.from_int(parts * (at + 1)), Integer.from_int(6 * (at + 1)))
    peak = RawPeak(count, units, at, proof_only(PeakInParts { amount: parts, at }), tick)
    found = gauge.measure(peak)
    is_over = allowed is some(ticks) and parts > 6 * ticks
    expect found?.value == if is_over { some(Fraction(parts, 6)) } else { none }
  }

  expect gauge.worst() == Fraction(sixths.max() else 0, 6)
}
