// Checks the cost and the answers of three traces in which most clients have small fractions, but
// share the trace with others that have large ones or only wait.

import fairness { Fraction, Span }
import ./support/answers { audit_and_check, insist }
import ./support/budget { Budget }
import ./support/recorder { Recorder }

const modest = Budget { cpu: 20s, megabytes: 500 }

type Newcomers = visitors | turn_takers

fn Newcomers.record(self, edit recorder: Recorder) {
  match self {
    :visitors => recorder.visits(recorder.clients("new", 100_000))
    :turn_takers => recorder.turns(recorder.clients("new", 2), 100_000)
  }

  recorder.pause(10)
}

fn record_busy_period(edit recorder: Recorder) {
  recorder.busy_period(recorder.clients("busy", 30, max_weight: 10_000), 20_000)
  recorder.pause(10)
}

fn newcomers_beside_a_busy_period(newcomers: Newcomers, come_first: Bool) {
  var alone = Recorder(), both = Recorder()
  record_busy_period(edit alone)
  if come_first { newcomers.record(edit both) }
  record_busy_period(edit both)
  if not come_first { newcomers.record(edit both) }

  what = "{newcomers.name} {if come_first { "before" } else { "after" }} a busy period"
  (report, verdict) = modest.spend(what, () => audit_and_check(both.trace))
  (own_report, own_verdict) = audit_and_check(alone.trace)
  for at, client in report.clients {
    if own_report.client(client.name) is some(own) {
      insist(client.name, client.service == own.service and client.entitlement == own.entitlement)
      insist(client.name, own_verdict.worst_shortfalls.has(verdict.worst_shortfalls[at]))
    } else if newcomers is :visitors {
      insist(client.name, client.service == 1 and client.entitlement == Fraction(1))
      insist(client.name, client.worst_lag.amount.is_zero())
    } else {
      insist(client.name, client.entitlement == Fraction(50_000))
    }
  }
}

fn less_urgent_clients_beside_a_queue() {
  var alone = Recorder(), both = Recorder()
  alone.queue(alone.clients("queued", 20_000, max_weight: 1_000_000_000))
  queued = both.clients("queued", 20_000, max_weight: 1_000_000_000)
  both.set_all(both.clients("low", 100_000, priority: -1), :ready)
  both.queue(queued)

  (report, verdict) = modest.spend("less urgent clients", () => audit_and_check(both.trace))
  (own_report, own_verdict) = audit_and_check(alone.trace)
  insist("the queue", report.clients[..20_000] == own_report.clients)
  insist("the breaches", verdict.breaches == own_verdict.breaches)
  for client in report.clients[20_000..] {
    insist(client.name, client.service == 0 and client.entitlement.is_zero())
    insist(client.name, client.longest_starvation == Span { start: 0, end: 19_997 })
  }

  waits = report.waits.filter(wait => wait.priority == -1)
  insist("the waits", waits.size == 100_000)
  insist("their causes", waits.all(wait => wait.causes.higher_priority == 19_997))
}

fn one_client_throughout_a_queue(clients: Size, max_weight: Size) {
  var recorder = Recorder()
  recorder.set_all(recorder.clients("stays", 1), :ready)
  recorder.queue(recorder.clients("queued", clients, max_weight))
  (report, verdict) =
    modest.spend("one that stays for {clients}", () => audit_and_check(recorder.trace))
  insist("its shortfall", verdict.worst_shortfalls[0].amount == report.clients[0].entitlement)
}

fn main() {
  for newcomers in Newcomers.all {
    for come_first in [true, false] { newcomers_beside_a_busy_period(newcomers, come_first) }
  }

  one_client_throughout_a_queue(20_000, max_weight: 1_000_000_000)
  one_client_throughout_a_queue(50_000, max_weight: 10_000)
  less_urgent_clients_beside_a_queue()
}
