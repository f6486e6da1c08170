// How units are related to parts.

part of balance

proof fn worth_keeps_order(a: Int, a_parts: Int, b: Int, b_parts: Int, units: Int, per_tick: Int) {
  require units > 0 and per_tick > 0
  require is_worth(a, units, a_parts, per_tick) and is_worth(b, units, b_parts, per_tick)
  claim (a > b) == (a_parts > b_parts)
}

// Whether an amount exceeds some steps of `gain / total` of a tick is the same in units and in
// parts.
proof fn worth_keeps_steps(
  count: Int,
  parts: Int,
  units: Int,
  per_tick: Int,
  gain: Int,
  total: Int,
  steps: Int,
) {
  require units > 0 and per_tick > 0 and total > 0 and per_tick / total * total == per_tick
  require is_worth(count, units, parts, per_tick)
  claim (count * total > steps * (units * gain)) == (parts > steps * (per_tick / total * gain))
}
