// Checks that work which should take time in proportion to a trace's size does.

import fairness { Client, Event, Report, Task, Trace, Wait }
import random
import ./support/answers { audit, check, insist, strictest }
import ./support/budget { Budget }

// Everything that a caller may ask a report again and again, once for each of its findings.
type Question = client | unlisted_client | service | explanation

fn ask(report: Report, question: Question, wait: Wait) -> Int {
  match question {
    :client => report.client(wait.client)?.weight else panic("a wait's client is listed")
    :unlisted_client => Int(report.client(wait.task) is none)
    :service => Int(report.service() > wait.causes.idle)
    :explanation => report.explain(wait).size catch _ { panic("a report explains its own waits") }
  }
}

// 200,000 tasks that each wait for one tick, behind a task that runs throughout. `at_once` of them
// begin to wait at each instant.
data Crowd { clients: Size, at_once: Size }

const crowds: List<Crowd> = [
  Crowd { clients: 1, at_once: 1 },
  Crowd { clients: 200_000, at_once: 1 },
  Crowd { clients: 200_000, at_once: 200_000 },
]

fn Crowd.trace(self) -> Trace {
  clients = List.filled_by(@clients, i => Client { name: "c{i}" })
  waiters = List.filled_by(200_000, i => Task { name: "t{i}", client: "c{i % @clients}" })
  var events: List<Event> = [
    Event { at: 0, task: "runner", state: :ready },
    Event { at: 0, task: "runner", state: :running },
  ]

  for at, group in waiters.chunks(@at_once).list() {
    for task in group { events.push(Event { at, task: task.name, state: :ready }) }
    for task in group {
      events.push(Event { at: at + 1, task: task.name, state: :finished })
    }
  }

  Trace { clients, tasks: waiters + [Task { name: "runner", client: "c0" }], events }
}

// A first-come, first-served queue, where a task runs when `depth` others have come after it. Each
// client meets few others, so its exact amounts are small, however many clients there are.
data Queue {
  clients: Size,
  max_weight: Size,
  depth: Size,
  visits: Size = 1,
  priorities: Size = 1,

  // Whether the clients come in a new order for each visit.
  is_shuffled: Bool = false,
}

fn random_queue(edit rng: random.Rng) -> Queue {
  Queue {
    clients: 20_000,
    max_weight: 1 << (16 + rng.below(30)),
    depth: rng.below(8),
    visits: 1 + rng.below(3),
    priorities: 1 << rng.below(4),
    is_shuffled: rng.below(2) == 0,
  }
}

fn Queue.trace(self, edit rng: random.Rng) -> Trace {
  clients = List.filled_by(@clients, i => {
    Client { name: "c{i}", weight: 1 + rng.below(@max_weight), priority: rng.below(@priorities) }
  })

  var order = clients.map(client => client.name), arrivals = List<Task>()
  for visit in 0..@visits {
    for client in order { arrivals.push(Task { name: "{client} {visit}", client }) }
    if @is_shuffled { rng.shuffle(edit order) }
  }

  var events = List<Event>()
  for at, task in arrivals {
    events.push(Event { at, task: task.name, state: :ready })
    first = arrivals.get(at - @depth) else continue
    events.push(Event { at, task: first.name, state: :running })
    events.push(Event { at: at + 1, task: first.name, state: :finished })
  }

  Trace { clients, tasks: arrivals, events }
}

fn audit_check_and_summarize(queue: Queue, edit rng: random.Rng) {
  trace = queue.trace(edit rng)
  _ = Budget.linear(trace.events.size).spend("{queue}", () => {
    report = audit(trace)
    fairness.summarize(report).size + fairness.summarize_verdict(check(report, strictest)).size
  })
}

fn draw_up_a_statement(queue: Queue, edit rng: random.Rng) {
  report = audit(queue.trace(edit rng))
  total = Budget.linear(queue.clients)
    .spend("statement of {queue}", () => { report.statement().sum(line => line.share) })

  insist("the shares", total == report.service())
}

fn main() {
  var rng = random.new(1)
  var queues: List<Queue> = [Queue { clients: 20_000, max_weight: 10_000, depth: 3 }]
  for _ in 0..10 { queues.push(random_queue(edit rng)) }
  for queue in queues { audit_check_and_summarize(queue, edit rng) }
  draw_up_a_statement(Queue { clients: 300_000, max_weight: 1_000_000_000, depth: 3 }, edit rng)

  for crowd in crowds {
    // Asking two copies in turn stops the optimizer from moving a call out of the loop.
    reports = List.filled(2, audit(crowd.trace()))
    waits = reports[0].waits
    for question in Question.all {
      _ = Budget.linear(waits.size).spend("{question.name} in {crowd}", () => {
        var total = 0
        for at, wait in waits { total += ask(reports[at % 2], question, wait) }
        total
      })
    }
  }
}
