// The invariant that the proofs about explanations use.

part of timeline

spec fn turn_start(trace: Trace, turns: [Turn], index: Int) -> Int {
  turns.get(index - 1)?.end else start_of(trace)
}

// Returns true if the turns are in order, and say who ran in each tick before `now`.
spec fn are_turns_until(trace: Trace, turns: [Turn], now: Int) -> Bool {
  turn_start(trace, turns, turns.size) == now and every i, turn in turns {
    turn_start(trace, turns, i) < turn.end and every tick in turn_start(trace, turns, i)..turn.end {
      running_at(trace, tick) == turn.task
    }
  }
}
