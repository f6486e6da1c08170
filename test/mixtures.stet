// Draws traces that mix a costly workload, a cheap one and some clients that wait beside that. A
// mixture has to take about the time of its parts, and memory in proportion to its events.

import fairness { Trace }
import random
import ./support/answers { audit_and_check }
import ./support/budget { Budget, timed }
import ./support/recorder { Recorder }

// These give a few clients large fractions.
type Costly = busy_period | shuffled_batches | wait_through_a_queue

// These have many clients or events, with small fractions.
type Cheap = visitors | turns | short_queue | returning_queue

type Waiters =
  | nobody
  | one_equal
  // One of the costly workload's clients.
  | one_veteran
  | less_urgent
  | each_less_urgent_than_the_last
  // They earn a little whenever the cheap workload has a break.
  | served_in_breaks

data Mixture { costly: Costly, cheap: Cheap, waiters: Waiters, max_weight: Size }

const crowd = 30_000

// Records the costly workload, and returns its clients.
fn Mixture.record_costly(self, edit recorder: Recorder) -> List<Text> {
  var names =
    recorder.clients("costly", if @costly is :wait_through_a_queue { 2 } else { 12 }, @max_weight)
  match @costly {
    :busy_period => recorder.busy_period(names, 5000)
    :shuffled_batches => {
      var rng = random.new(1)
      for _ in 0..200 {
        rng.shuffle(edit names)
        recorder.batch(names, rounds: 1)
      }
    }
    :wait_through_a_queue => {
      recorder.set_all(names, :ready)
      queued = recorder.clients("queued", 3000, @max_weight)
      recorder.queue(queued)
      recorder.set_all(queued, :blocked)
    }
  }

  recorder.set_all(names, :blocked)
  recorder.pause(10)
  names
}

// Records the cheap workload, and runs `background` in each of its breaks.
fn Mixture.record_cheap(self, edit recorder: Recorder, background: Str? = none) {
  (count, rounds) = match @cheap {
    :visitors | :short_queue => (crowd, 1)
    :turns => (3, crowd / 10)
    :returning_queue => (crowd / 2, 2)
  }

  names = recorder.clients("cheap", count, if @cheap is :visitors { 1 } else { @max_weight })
  for _ in 0..rounds {
    for group in names.chunks(50) {
      match @cheap {
        :visitors => recorder.visits(group)
        :turns => recorder.turns(group, 50)
        :short_queue | :returning_queue => recorder.queue(group)
      }

      recorder.set_all(group, :blocked)
      if background is some(name) { recorder.run(name, then: :ready) }
    }
  }
}

fn Mixture.record_waiters(self, edit recorder: Recorder, veterans: [Text]) {
  var names = List<Text>()
  match @waiters {
    :nobody => {}
    :one_equal => names = recorder.clients("waiter", 1)
    :one_veteran => names.extend(veterans.last_items(1))
    :less_urgent | :served_in_breaks => names = recorder.clients("waiter", crowd, priority: -1)
    :each_less_urgent_than_the_last => {
      for at in 0..crowd {
        names.append(recorder.clients("waiter{at}.", 1, priority: -1 - at))
      }
    }
  }

  recorder.set_all(names, :ready)
}

fn Mixture.parts(self) -> List<Trace> {
  var costly = Recorder(), cheap = Recorder(), waiters = Recorder()
  _ = @record_costly(edit costly)
  @record_cheap(edit cheap)
  @record_waiters(edit waiters, [])
  waiters.visits(waiters.clients("visitor", 1))
  [costly.trace, cheap.trace, waiters.trace]
}

fn Mixture.whole(self) -> Trace {
  var recorder = Recorder()
  veterans = @record_costly(edit recorder)
  @record_waiters(edit recorder, veterans)
  @record_cheap(edit recorder, if @waiters is :served_in_breaks { "waiter0" } else { none })
  recorder.trace
}

fn count_breaches(trace: Trace) -> Int { audit_and_check(trace).1.breaches.size }

fn main() {
  var rng = random.new(1)
  for waiters in Waiters.all {
    for cheap in Cheap.all {
      // An equal that waits beside a queue really meets each of its totals, so those are kept few.
      meets_all = waiters is :one_equal | :one_veteran and cheap is :short_queue | :returning_queue
      max_weight = 1 << if meets_all { 10 + rng.below(4) } else { 14 + rng.below(26) }
      mixture = Mixture { costly: Costly.all[rng.below(3)], cheap, waiters, max_weight }

      var apart = 0s
      for part in mixture.parts() { apart += timed(() => count_breaches(part)).1 }
      trace = mixture.whole()
      allowed = Budget { cpu: apart * 4 + 1s, megabytes: 20 + trace.events.size / 700 }
      _ = allowed.spend("{mixture}", () => count_breaches(trace))
    }
  }
}
