// Replays one stretch of a schedule, to find who got more or less than their entitlement in it.

part proofs/stretch

import ./fraction { Fraction }
import ./ideal { parts_per_tick, priority_at, top_of }
import ./ledger { Ledger, TotalWeight }
import ./meaning {
  end_of, is_valid_roster, owner_of, running_at, start_of, states_at, total_weight,
}
import ./moves { Move }
import ./payout { has_priorities, pays_the_ideal, serves_the_ideal }
import ./places { are_in_order, place_of, sum_of_some }
import ./priorities { Priorities }
import ./schedule { Schedule, job_is_task, phases_are_in_order, runs_throughout }
import ./sharers { Sharers, has_sharers }
import ./shortfall { excess, is_busy, lag_after_steady, owed }
import ./span { Span }
import ./trace { Trace }

// Some clients, in the trace's order, and each one's lead: its service less its entitlement.
pub data Leads { clients: List<Size>, amounts: List<Fraction> }

// Returns true if these are the leads in a stretch, and every other client's is 0.
pub spec fn Leads.are_of(self, trace: Trace, stretch: Span) -> Bool {
  are_in_order(@clients, trace)
    and @amounts.size == @clients.size
    and (every i, client in @clients {
      @amounts[i].is_ratio(
        -excess(trace, client, stretch.start, stretch.end),
        parts_per_tick(trace),
      )
    })
    and every client in 0..trace.clients.size {
      @clients.has(client) or excess(trace, client, stretch.start, stretch.end) == 0
    }
}

pub fn Leads.of(self, client: Size, trace: ProofOnly<Trace>, stretch: ProofOnly<Span>) -> Fraction {
  proved require @are_of(trace, stretch) and client < trace.clients.size
  claim result.is_ratio(-excess(trace, client, stretch.start, stretch.end), parts_per_tick(trace))

  place = place_of(client, @clients) else return Fraction(0)
  @amounts[place]
}

// Only the stretch is replayed, in a new ledger of the clients that took part in it. So a short one
// has small fractions, and costs nothing for the other clients.
pub fn find_leads(
  schedule: Schedule,
  priorities: Priorities,
  sharers: Sharers,
  stretch: Span,
) -> Leads {
  spec trace = schedule.trace
  proved require priorities.are_of(trace) and sharers.are_of(schedule)
  proved require start_of(trace) <= stretch.start < stretch.end <= end_of(trace)
  claim result.are_of(trace, stretch)

  proof phases_are_in_order(schedule)
  first = schedule.phases.partition_point(phase => phase.span.end <= stretch.start)
  clients = participants(schedule, sharers, first, stretch.end)
  var ledger = open_ledger(schedule, priorities, clients, stretch.start)
  var now = stretch.start, next = first, moves = List<Move>()
  while now < stretch.end {
    decreases schedule.phases.size - next
    invariant first <= next and stretch.start <= now <= stretch.end
    invariant has_excesses(ledger, clients, trace, stretch.start, now)
    invariant has_priorities(ledger, trace, max(now - 1, stretch.start), among: clients)
    invariant now == stretch.end or is_next(schedule, next, stretch.start, now)

    phase = schedule.phases[next]
    proof runs_throughout(schedule, next)
    prove phase.follows(trace) and has_participants(clients, trace, now)
    if now > stretch.start {
      priorities.look_up_moves(schedule, phase, edit moves, among: clients)
      ledger.make_moves(moves)
    }

    span = Span { start: now, end: min(phase.span.end, stretch.end) }
    spec before = ledger
    if phase.running is some(task) {
      proof job_is_task(schedule, task)
      served =
        place_of(schedule.job(task).client, clients) else panic("a client that ran took part")
      proof pays_the_ideal(trace, ledger, now, among: clients)
      ledger.serve(served, span)
      proof excesses_after_span(trace, before, ledger, clients, served, stretch.start, span)
    } else {
      proof excesses_after_span(trace, before, ledger, clients, 0, stretch.start, span)
    }

    now = span.end
    next += 1
  }

  spec replayed = ledger
  var amounts = List<Fraction>()
  for place in 0..clients.size {
    invariant ledger.stands_as(replayed) and amounts.size == place
    invariant every i, lead in amounts {
      lead.is_ratio(-replayed.standing(i).lag, parts_per_tick(trace))
    }

    amounts.push(ledger.settle(place).neg())
  }

  Leads { clients, amounts }
}

// Returns all the clients that earned or ran from the phase `first` until `end`, and a few others.
fn participants(schedule: Schedule, sharers: Sharers, first: Size, end: Int) -> List<Size> {
  spec trace = schedule.trace
  proved require sharers.are_of(schedule)
  claim are_in_order(result, trace)
  claim every at in first..schedule.phases.size {
    start = schedule.phases[at].span.start
    if start < end { has_participants(result, trace, start) }
  }

  var clients = Set<Size>(), rolls = Set<Size>()
  for at in first..schedule.phases.size {
    invariant every client in clients { client < trace.clients.size }
    invariant every roll in rolls {
      roll < sharers.rolls.size and every client in sharers.rolls[roll] { clients.has(client) }
    }

    invariant every done in first..at {
      if schedule.phases[done].running is some(task) {
        clients.has(owner_of(trace, task)) and rolls.has(sharers.roll_of_phase[done])
      }
    }

    phase = schedule.phases[at]
    if phase.span.start >= end { break }
    proof runs_throughout(schedule, at)
    task = phase.running else continue
    proof job_is_task(schedule, task)
    clients.add(schedule.job(task).client)
    roll = sharers.roll_of_phase[at]
    if rolls.add(roll) { clients.extend(sharers.rolls[roll]) }
  }

  proof phases_are_in_order(schedule)
  in_order = clients.keys().sorted()
  prove every client in clients { in_order.has(client) }
  prove every at in first..schedule.phases.size {
    start = schedule.phases[at].span.start
    if start < end { has_participants(in_order, trace, start) }
  } by {
    runs_throughout(schedule, at)
    spec phase = schedule.phases[at]
    if phase.span.start < end and phase.running is some(task) {
      spec roll = sharers.roll_of_phase[at]
      prove rolls.has(roll) and in_order.has(owner_of(trace, task))
      prove every client in sharers.rolls[roll] { in_order.has(client) }
      prove has_sharers(sharers.rolls[roll], trace, phase.span.start)
    }
  }

  in_order
}

// Returns a ledger of these clients with no lags, in which each has its priority at this time.
fn open_ledger(schedule: Schedule, priorities: Priorities, clients: [Size], now: Int) -> Ledger {
  spec trace = schedule.trace
  proved require priorities.are_of(trace) and start_of(trace) <= now < end_of(trace)
  proved require are_in_order(clients, trace)
  claim has_priorities(result, trace, now, among: clients)
    and has_excesses(result, clients, trace, now, now)

  weights = clients.map(client => schedule.roster.weights[client])
  proof weight_of_some(trace, clients, weights)
  var ledger =
    Ledger.among(weights, now, proof_only(TotalWeight { value: total_weight(trace.clients) }))
  spec empty = ledger
  for place, client in clients {
    invariant ledger.stands_as(empty)
    invariant every i in 0..place { ledger.priority(i) == priority_at(trace, clients[i], now) }

    ledger.set_priority(place, priorities.of(client, now))
  }

  ledger
}
