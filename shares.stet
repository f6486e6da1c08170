// Runs a schedule through the ledger.

part proofs/shares

import ./backlog { Backlogs }
import ./ideal {
  Side, distance_at, entitlement_at, is_served, lag_at, parts_per_tick, peak_time, service_at,
  stake, steady_peak, steady_stretch, top_of, total_stake,
}
import ./ledger { Ledger, Share, Standing }
import ./meaning { end_of, owner_of, running_at, start_of, states_at }
import ./moves { Move }
import ./payout { has_all_priorities, pays_the_ideal }
import ./peak { Peak, PeakInParts }
import ./schedule { Schedule, phase_is_inside, reached, runs_throughout }
import ./span { Span }
import ./trace { Trace }

// Returns true if these are the client's amounts at the end of the trace.
pub spec fn is_share_of(share: Share, trace: Trace, client: Int) -> Bool {
  (end, parts) = (end_of(trace), parts_per_tick(trace))
  share.service == service_at(trace, client, end)
    and share.entitlement.is_ratio(entitlement_at(trace, client, end), parts)
    and share.lag.is_ratio(lag_at(trace, client, end), parts)
    and is_peak_of(share.worst_lag, trace, client, :behind)
    and is_peak_of(share.worst_lead, trace, client, :ahead)
}

// Returns true if this is the furthest that the client ever was on this side, and the first time.
pub spec fn is_peak_of(peak: Peak, trace: Trace, client: Int, side: Side) -> Bool {
  peak.at == peak_time(trace, client, side, end_of(trace))
    and peak.amount.is_ratio(distance_at(trace, client, side, peak.at), parts_per_tick(trace))
}

// Returns each client's share, in the roster's order.
pub fn find_shares(schedule: Schedule) -> List<Share> {
  spec trace = schedule.trace
  claim result.size == trace.clients.size
  claim every client, share in result { is_share_of(share, trace, client) }

  var ledger = Ledger(schedule.roster.weights, schedule.span.start)
  var backlogs = Backlogs(schedule), moves = List<Move>()
  for at, phase in schedule.phases {
    spec now = reached(schedule.phases, at, schedule.span.start)

    invariant backlogs.are_at(trace, now - 1) and has_all_priorities(ledger, trace, now - 1)
    invariant is_up_to_date(ledger, trace, now)

    prove phase.follows(trace)
    backlogs.enter(schedule, phase, edit moves)
    ledger.make_moves(moves)
    prove has_all_priorities(ledger, trace, now)
    spec earlier = ledger
    spec top = top_of(trace, states_at(trace, now))
    proof runs_throughout(schedule, at)
    if phase.running is some(task) {
      proof pays_the_ideal(trace, ledger, now, among: none)
      ledger.serve(schedule.job(task).client, phase.span)
      prove ledger.has_served(earlier, owner_of(trace, task), phase.span, top)
    }

    proof ledger_after_phase(schedule, at, earlier, ledger, top)
  }

  ledger.close()
}
