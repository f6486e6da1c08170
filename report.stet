// What an audit found.

part proofs/report

import ./causes { Cause, ticks_of }
import ./fraction { Fraction }
import ./gaps { find_idle_gaps, find_starvation }
import ./ideal {
  distance_at, entitlement_at, entitlements_add_up, lag_at, parts_per_tick, service_at,
}
import ./meaning {
  are_idle_gaps, end_of, is_longest_starvation, is_valid_roster, start_of, task_named,
}
import ./peak { Peak }
import ./roster { Roster }
import ./rounding { round_to_total, total_is_reachable }
import ./schedule { Schedule }
import ./shares { find_shares, is_peak_of }
import ./span { Span, Ticks }
import ./timeline { Delay, Timeline, covers, ticks_blamed }
import ./trace { Trace }
import ./waits { Wait, are_waits, find_waits }

pub data ClientReport {
  name: Text,
  weight: Int,

  // The time that its tasks ran for.
  service: Ticks,

  // The time that the ideal would have given it.
  entitlement: Fraction,

  // Its entitlement less its service, at the end of the trace. A negative lag is a lead.
  lag: Fraction,

  // The furthest that it was ever behind and ahead. If it never was, that's 0 at the trace's start.
  worst_lag: Peak,
  worst_lead: Peak,

  // The longest stretch in which it had a task ready and got no service, whatever the reason. A
  // client that more urgent work shuts out has no lag, so this is where that shows.
  longest_starvation: Span?,
}

// What a client was owed and what it got, in whole ticks.
pub data StatementLine {
  name: Text,

  // Its entitlement, rounded as `Report.statement` says.
  share: Ticks,
  service: Ticks,

  // Its share less its service, which is negative if it got more than its share.
  balance: Int,
}

// Returns true if these are the trace's clients, with the amounts that the ideal gives at its end.
pub spec fn are_clients(trace: Trace, clients: [ClientReport]) -> Bool {
  (end, parts) = (end_of(trace), parts_per_tick(trace))
  clients.size == trace.clients.size and every i, client in clients {
    client.name == trace.clients[i].name
      and client.weight == trace.clients[i].weight
      and client.service == service_at(trace, i, end)
      and client.entitlement.is_ratio(entitlement_at(trace, i, end), parts)
      and client.lag.is_ratio(lag_at(trace, i, end), parts)
      and is_peak_of(client.worst_lag, trace, i, :behind)
      and is_peak_of(client.worst_lead, trace, i, :ahead)
      and is_longest_starvation(trace, i, client.longest_starvation, end)
  }
}

// Returns true if the entitlements, over the common denominator `parts`, add up to the service.
pub spec fn adds_up(clients: [ClientReport], parts: Int) -> Bool {
  parts > 0
    and (every client in clients {
      client.entitlement.is_ratio(client.entitlement.in_parts(parts), parts)
    })
    and clients.sum(client => client.entitlement.in_parts(parts))
      == clients.sum(client => client.service) * parts
}

pub type Report {
  // The time that the trace covers.
  pub readonly span: Span,

  // The clients, in the trace's order.
  pub readonly clients: List<ClientReport>,

  // The stretches in which the worker was idle while a task was ready, in order of time.
  pub readonly idle_gaps: List<Span>,

  // Every wait, in the order that they began, and then in the order of the trace's tasks.
  pub readonly waits: List<Wait>,

  // A promise is checked by replaying this, so an audit does none of that work.
  internal readonly schedule: Frozen<Schedule>,

  total_service: Ticks,
  timeline: Timeline,
}
  claim are_clients(@timeline.trace, @clients)
  claim are_waits(@timeline.trace, @waits)
  claim are_idle_gaps(@timeline.trace, @idle_gaps)
  claim @schedule.trace == @timeline.trace
  claim @total_service == @clients.sum(client => client.service)

// The trace that was audited. A report only keeps it for proofs.
pub spec fn Report.trace(self) -> Trace { @timeline.trace }

// `explain` was given a wait that isn't one of its report's.
pub data UnknownWait { task: Text, span: Span }

UnknownWait is Shown {
  fn text(self) -> Text { "the wait of {@task} at {@span} is from another report" }
}

internal fn Report.new(take schedule: Schedule) -> Report {
  claim result.trace() == (old schedule).trace and result.span == (old schedule).span
  claim adds_up(result.clients, parts_per_tick(result.trace())) by {
    clients_add_up(result.trace(), result.clients)
  }

  clients = client_reports(schedule)
  Report {
    span: schedule.span,
    total_service: clients.sum(client => client.service),
    clients,
    idle_gaps: find_idle_gaps(schedule),
    waits: find_waits(schedule),
    timeline: Timeline(schedule),
    schedule: Frozen.of(schedule),
  }
}

// Returns the time that the worker spent running tasks, which the entitlements add up to.
pub fn Report.service(self) -> Ticks {
  claim result == @clients.sum(client => client.service)

  @total_service
}

pub fn Report.client(self, name: Str) -> read ClientReport? {
  claim (result is none) == every client in @clients { client.name != name }
  claim if result is some(found) { found.name == name and @clients.has(found) }

  @clients[try @timeline.roster.find_client(name)]
}

// Returns a line for each client, in the trace's order. A share is the client's entitlement,
// rounded to the nearest tick, and a half to the even one. But the shares always add up to the
// service, so where those wouldn't, as few as possible are rounded the other way.
pub fn Report.statement(self) -> List<StatementLine> {
  claim result.size == @clients.size
  claim every i, line in result {
    line.name == @clients[i].name
      and @clients[i].entitlement.is_near(line.share)
      and line.service == service_at(@trace(), i, end_of(@trace()))
      and line.balance == line.share - line.service
  }

  // No tick is lost or invented, so what some clients are owed is just what the others got extra.
  claim result.sum(line => line.share) == @service() and result.sum(line => line.balance) == 0

  // A share only differs from the nearest tick to make up the total, so none does if those add up.
  spec missing = @service() - @clients.sum(client => client.entitlement.nearest())
  claim every i, line in result {
    nearest = @clients[i].entitlement.nearest()
    line.share == nearest or line.share == nearest + missing.sign()
  }

  entitlements = @clients.map(client => client.entitlement)
  proof clients_add_up(@trace(), @clients)
  proof total_is_reachable(entitlements, @total_service, parts_per_tick(@trace()))
  shares = round_to_total(entitlements, @total_service)
  var lines = List<StatementLine>()
  for at, client in @clients {
    invariant lines.sum(line => line.balance)
      == shares[..at].sum() - @clients[..at].sum(done => done.service)

    (share, service) = (shares[at], client.service)
    lines.push(StatementLine { name: client.name, share, service, balance: share - service })
  }

  lines
}

// Returns the clients that ever fell behind, with the one that fell furthest first.
pub fn Report.worst_lags(self) -> List<ClientReport> {
  spec lagging = @clients.filter(client => client.worst_lag.amount.numerator.value() > 0)
  claim is_permutation(result, lagging)

  // The condition only leaves out fractions that are too large to multiply in memory.
  claim if every a in lagging {
    every b in lagging { a.worst_lag.amount.compare(b.worst_lag.amount) returns _ }
  } {
    result.sorted(fell_further) and keeps_ties(result, lagging, fell_further)
  }

  prove every i, client in @clients { client.worst_lag.amount.numerator.value() >= 0 } by {
    prove distance_at(@trace(), i, :behind, start_of(@trace())) == 0
    prove distance_at(@trace(), i, :behind, client.worst_lag.at) >= 0
  }

  var behind = @clients.filter(client => not client.worst_lag.amount.is_zero())
  proof lags_are_ordered(behind)
  behind.sort_with((a, b) => a.worst_lag.amount.compare(b.worst_lag.amount) > 0)
  behind
}

spec fn fell_further(a: ClientReport, b: ClientReport) -> Bool {
  a.worst_lag.amount.exceeds(b.worst_lag.amount)
}

// Returns the idle gaps, with the longest first.
pub fn Report.worst_idle_gaps(self) -> List<Span> {
  claim is_permutation(result, @idle_gaps)
  claim result.sorted(is_longer) and keeps_ties(result, @idle_gaps, is_longer)

  @idle_gaps.sorted_by(gap => -gap.length())
}

spec fn is_longer(a: Span, b: Span) -> Bool { a.end - a.start > b.end - b.start }

// Returns the waits in which less urgent work ran, with the one that lost most time to it first.
pub fn Report.worst_inversions(self) -> List<Wait> {
  spec inversions = @waits.filter(wait => wait.causes.lower_priority > 0)
  claim is_permutation(result, inversions)
  claim result.sorted(lost_more) and keeps_ties(result, inversions, lost_more)

  var inverted = @waits.filter(wait => wait.causes.lower_priority > 0)
  inverted.sort_by(wait => -wait.causes.lower_priority)
  inverted
}

spec fn lost_more(a: Wait, b: Wait) -> Bool { a.causes.lower_priority > b.causes.lower_priority }

// Lists what the worker did during one of this report's waits, in order of time. It fails for any
// other wait, since this report's timeline would blame the wrong tasks for it.
pub fn Report.explain(self, wait: Wait) -> List<Delay> fails UnknownWait {
  claim succeeds == @waits.has(wait)
  claim if succeeds { covers(result, wait.span.start, wait.span.end) }

  // The pieces agree with the trace, and with the wait's own causes.
  claim if succeeds {
    every delay in result { delay.is_true_of(@trace(), wait) }
  }

  claim if succeeds {
    every cause: Cause { ticks_blamed(result, cause) == ticks_of(wait.causes, cause) }
  }

  // A piece ends only where the worker switched.
  claim if succeeds {
    every i in 1..result.size { result[i - 1].behind != result[i].behind }
  }

  // No task is blamed for its own wait.
  claim if succeeds {
    every delay in result { delay.behind != wait.task }
  }

  if not @has_wait(wait) { fail UnknownWait { task: wait.task, span: wait.span } }
  @timeline.explain(wait)
}

// This is a binary search, since a caller may explain every wait of a long trace.
fn Report.has_wait(self, wait: Wait) -> Bool {
  claim result == @waits.has(wait)

  roster = @timeline.roster
  prove every other in @waits {
    sort_key(roster, other) == (other.span.start, task_named(@trace().tasks, other.task))
  }

  place = sort_key(roster, wait)
  @waits.get(@waits.partition_point(other => sort_key(roster, other) < place)) == wait
}

// A task that isn't listed can go anywhere, since no wait of the report is equal to its wait.
fn sort_key(roster: Roster, wait: Wait) -> (Int, Int) {
  (wait.span.start, roster.find_job(wait.task) else -1)
}

fn client_reports(schedule: Schedule) -> List<ClientReport> {
  claim are_clients(schedule.trace, result)

  starvation = find_starvation(schedule)
  var reports = List<ClientReport>()
  for client, share in find_shares(schedule) {
    reports.push(ClientReport {
      name: schedule.roster.client_names[client],
      weight: schedule.roster.weights[client],
      service: share.service,
      entitlement: share.entitlement,
      lag: share.lag,
      worst_lag: share.worst_lag,
      worst_lead: share.worst_lead,
      longest_starvation: starvation[client],
    })
  }

  reports
}
