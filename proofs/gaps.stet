// The invariant and the lemma that the proof about idle gaps uses.

part of gaps

// Returns true if the idling before `now` is in `gaps`, except for a gap that's open since `since`.
spec fn has_gaps_until(trace: Trace, gaps: [Span], since: Int?, now: Int) -> Bool {
  open = since else now
  start_of(trace) <= open <= now
    and (since is none or open < now)
    and not is_idling(trace, open - 1)
    and (every tick in open..now { is_idling(trace, tick) })
    and (every gap in gaps { is_idle_gap(trace, gap) and gap.end < open })
    and (every i in 1..gaps.size { gaps[i - 1].end < gaps[i].start })
    and every tick in start_of(trace)..open {
      if is_idling(trace, tick) {
        any gap in gaps { gap.start <= tick < gap.end }
      }
    }
}

spec fn count_with_work(states: [State]) -> Int {
  states.count(state => state is :ready | :running)
}

proof fn work_adds_up(changes: [Change], before: [State], count: Int) {
  require is_difference(changes, before, changed(before, changes)) and 0 <= count <= changes.size
  claim count_with_work(changed(before, changes[..count]))
    == count_with_work(before) + changes[..count].sum(work_added)

  if count > 0 { work_adds_up(changes, before, count - 1) }
}

proof fn idles_throughout(trace: Trace, phase: Phase) {
  require phase.follows(trace)
  require start_of(trace) <= phase.span.start and phase.span.end <= end_of(trace)

  spec states = states_at(trace, phase.span.start)
  claim every tick in phase.span.start..phase.span.end {
    is_idling(trace, tick) == (count_with_work(states) > 0 and phase.running is none)
  }
}
