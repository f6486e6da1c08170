// Runs a schedule through the ledger.

part proofs/shares

import ./backlog { Backlog, backlog_size, backlogs_after_change }
import ./balance { Peak, PeakInParts }
import ./ideal {
  Side, distance_at, peak_time, steady_peak, entitlement_at, is_served, is_sharing, lag_at,
  parts_per_tick, service_at, stake, steady_stretch, tick_divides, top_of, total_stake,
}
import ./ledger { Ledger, Share, Standing, weight_of_first }
import ./meaning { end_of, has_work_in, owner_of, priority_of, running_at, start_of, states_at }
import ./schedule {
  Change, Schedule, changed, has_work, job_is_task, phase_is_inside, reached, runs_throughout,
}
import ./span { Span }
import ./trace { State, Trace }

// Returns true if these are the client's amounts at the end of the trace.
pub spec fn is_share_of(share: Share, trace: Trace, client: Int) -> Bool {
  (end, parts) = (end_of(trace), parts_per_tick(trace))
  share.service == service_at(trace, client, end)
    and share.entitlement.is_ratio(entitlement_at(trace, client, end), parts)
    and share.lag.is_ratio(lag_at(trace, client, end), parts)
    and is_peak_of(share.worst_lag, trace, client, :behind)
    and is_peak_of(share.worst_lead, trace, client, :ahead)
}

// Returns true if this is the furthest that the client ever was on this side, and the first time.
pub spec fn is_peak_of(peak: Peak, trace: Trace, client: Int, side: Side) -> Bool {
  peak.at == peak_time(trace, client, side, end_of(trace))
    and peak.amount.is_ratio(distance_at(trace, client, side, peak.at), parts_per_tick(trace))
}

// Returns each client's share, in the roster's order.
pub fn find_shares(schedule: Schedule) -> List<Share> {
  spec trace = schedule.trace
  claim result.size == trace.clients.size
  claim every client, share in result { is_share_of(share, trace, client) }

  weights = schedule.roster.weights
  var ledger = Ledger(weights, schedule.span.start)
  var backlogs = List.filled_by(weights.size, _ => Backlog())

  for at, phase in schedule.phases {
    spec now = reached(schedule.phases, at, schedule.span.start)
    spec before = states_at(trace, now - 1)

    invariant knows_work(trace, before, backlogs, ledger) and is_up_to_date(ledger, trace, now)

    prove phase.follows(trace)
    for done, change in phase.changes {
      spec states = changed(before, phase.changes[..done])

      invariant knows_work(trace, states, backlogs, ledger) and is_up_to_date(ledger, trace, now)

      proof job_is_task(schedule, change.task)
      proof backlogs_after_change(trace, states, change)
      if has_work(change.from) == has_work(change.to) { continue }
      job = schedule.job(change.task)
      edit backlog = backlogs[job.client]
      if has_work(change.to) { backlog.add(job.priority) } else { backlog.remove(job.priority) }
      ledger.set_priority(job.client, backlog.top_priority())
    }

    spec earlier = ledger
    spec top = top_of(trace, states_at(trace, now))
    proof runs_throughout(schedule, at)
    if phase.running is some(task) {
      proof top_is_sharing(schedule, states_at(trace, now), backlogs, ledger, task)
      ledger.serve(schedule.job(task).client, phase.span)
      prove ledger.has_served(earlier, owner_of(trace, task), phase.span, top)
    }

    proof ledger_after_phase(schedule, at, earlier, ledger, top)
  }

  ledger.close()
}
