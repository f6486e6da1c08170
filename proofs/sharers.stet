// The invariants of a register and its rolls.

part of sharers

spec fn are_rolls_of(schedule: Schedule, rolls: [List<Size>], roll_of_phase: [Size]) -> Bool {
  roll_of_phase.size <= schedule.phases.size and every at, roll in roll_of_phase {
    roll < rolls.size and has_sharers(rolls[roll], schedule.trace, schedule.phases[at].span.start)
  }
}

spec fn are_below(rolls: [List<Size>], client_count: Int) -> Bool {
  every roll in rolls {
    every client in roll { client < client_count }
  }
}

// Returns true if no roll has lost a client.
spec fn have_grown(before: [List<Size>], after: [List<Size>]) -> Bool {
  before.size <= after.size and every at, roll in before {
    every client in roll { after[at].has(client) }
  }
}

spec fn is_highest(top: Int, priorities: [Int?]) -> Bool {
  every own in priorities {
    if own is some(priority) { priority <= top }
  }
}

spec fn Level.is_right(self, priority: Int, priorities: [Int?], rolls: [List<Size>]) -> Bool {
  not @members.is_empty() and (@roll else -1) < rolls.size and every client in @members {
    client < priorities.size
      and priorities[client] == priority
      and if @roll is some(roll) { rolls[roll].has(client) }
  }
}

spec fn Register.is_right_at(self, trace: Trace, tick: Int) -> Bool {
  @priorities.size == trace.clients.size
    and every client, priority in @priorities { priority == priority_at(trace, client, tick) }
}
