import random
import ./tests/helpers { trace_of }
import ./trace { Client }

test "a phase's roll has all who were sharing, and not many more" (seed: u32) {
  var rng = random.new(seed), script = List<Text>()
  clients = List.filled_by(60, i => Client { name: "c{i}", priority: rng.below(2) })
  for now in 0..40 {
    state = if rng.below(2) == 0 { "ready" } else { "blocked" }
    for _ in 0..1 << rng.below(8) { script.push("{now} c{rng.below(60)} {state}") }
  }

  schedule = Schedule(trace_of(clients, script.join(", ")))
  priorities = Priorities(schedule)
  sharers = Sharers(schedule, priorities)
  for at, phase in schedule.phases {
    own = List.filled_by(60, client => priorities.of(client, phase.span.start))
    top = own.filter_map(priority => priority).max() else continue
    roll = sharers.rolls[sharers.roll_of_phase[at]]
    for client, priority in own { expect priority != top or roll.has(client) }
    expect roll.size <= 3 * own.count(priority => priority == top) + 4 * free_moves
  }

  expect sharers.rolls.sum(roll => roll.size) <= 4 * script.size
}
