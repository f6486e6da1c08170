// Checks that a short queue's audit, verdict and statement take time in proportion to its length.

import fairness { Trace }
import random
import ./support/answers { audit, check, insist, strictest }
import ./support/budget { Budget }
import ./support/recorder { Recorder }

// A first-come, first-served queue, where a task runs when `depth` others have come after it. Each
// client meets few others, so its exact amounts are small, however many clients there are.
data Queue {
  clients: Size,
  max_weight: Size,
  depth: Size,
  visits: Size = 1,
  priorities: Size = 1,

  // Whether the clients come in a new order for each visit.
  is_shuffled: Bool = false,
}

fn random_queue(edit rng: random.Rng) -> Queue {
  Queue {
    clients: 20_000,
    max_weight: 1 << (16 + rng.below(30)),
    depth: rng.below(8),
    visits: 1 + rng.below(3),
    priorities: 1 << rng.below(4),
    is_shuffled: rng.below(2) == 0,
  }
}

fn Queue.trace(self, edit rng: random.Rng) -> Trace {
  var recorder = Recorder(), arrivals = List<Text>()
  var order = recorder.clients("c", @clients, @max_weight, priorities: @priorities)
  for visit in 0..@visits {
    arrivals.append(recorder.tasks("visit{visit}.", @clients, order))
    if @is_shuffled { rng.shuffle(edit order) }
  }

  recorder.queue(arrivals, @depth + 1, then: :finished)
  recorder.trace
}

fn audit_check_and_summarize(queue: Queue, edit rng: random.Rng) {
  trace = queue.trace(edit rng)
  _ = Budget.linear(trace.events.size).spend("{queue}", () => {
    report = audit(trace)
    fairness.summarize(report).size + fairness.summarize_verdict(check(report, strictest)).size
  })
}

fn draw_up_a_statement(queue: Queue, edit rng: random.Rng) {
  report = audit(queue.trace(edit rng))
  total = Budget.linear(queue.clients)
    .spend("statement of {queue}", () => { report.statement().sum(line => line.share) })

  insist("the shares", total == report.service())
}

fn main() {
  var rng = random.new(1)
  var queues: List<Queue> = [Queue { clients: 20_000, max_weight: 10_000, depth: 3 }]
  for _ in 0..10 { queues.push(random_queue(edit rng)) }
  for queue in queues { audit_check_and_summarize(queue, edit rng) }
  draw_up_a_statement(Queue { clients: 300_000, max_weight: 1_000_000_000, depth: 3 }, edit rng)
}
