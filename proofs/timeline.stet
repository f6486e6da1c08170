// The invariant and the lemma that the proofs about explanations use.

part of timeline

spec fn turn_start(trace: Trace, turns: [Turn], index: Int) -> Int {
  turns.get(index - 1)?.end else start_of(trace)
}

// Returns true if the turns are in order, and say who ran in each tick before `now`.
spec fn are_turns_until(trace: Trace, turns: [Turn], now: Int) -> Bool {
  turn_start(trace, turns, turns.size) == now and every i, turn in turns {
    turn_start(trace, turns, i) < turn.end and every tick in turn_start(trace, turns, i)..turn.end {
      running_at(trace, tick) == turn.task
    }
  }
}

spec fn Timeline.name_in_turn(self, index: Int) -> Text? {
  @trace.tasks.get(@turns.get(index)?.task else -1)?.name
}

proof fn turns_differ(timeline: Timeline, index: Int) {
  require 0 <= index < timeline.turns.size
  claim index == 0 or timeline.name_in_turn(index - 1) != timeline.name_in_turn(index)

  spec (trace, turns) = (timeline.trace, timeline.turns)
  if index > 0 {
    prove running_at(trace, turns[index - 1].end - 1) == turns[index - 1].task
  }
}
