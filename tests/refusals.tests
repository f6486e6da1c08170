// Compares what `audit` refuses with a slow list of everything that's wrong with a trace.

import fairness { Event, Problem, State, Trace, audit }
import random
import ./helpers { among_equals }
import ./model { wide_trace }

fn roster_faults(trace: Trace) -> List<Problem> {
  var faults = List<Problem>(), total: i128 = 0
  for client in trace.clients {
    if trace.clients.count(other => other.name == client.name) > 1 {
      faults.push(:duplicate_client(client.name))
    }

    if client.weight < 1 { faults.push(:weight_not_positive(client.name)) }
    total += max(client.weight, 0)
  }

  if total > Int.max_value() { faults.push(:weights_too_large) }
  for task in trace.tasks {
    if trace.tasks.count(other => other.name == task.name) > 1 {
      faults.push(:duplicate_task(task.name))
    }

    if not trace.clients.any(client => client.name == task.client) {
      faults.push(:unknown_client(task.name))
    }
  }

  faults
}

fn time_faults(trace: Trace) -> List<Problem> {
  var faults = List<Problem>()
  times = trace.events.map(event => event.at)
  if times.is_empty() { return faults }
  for index in 1..times.size {
    if times[index] < times[index - 1] { return [:out_of_order(index)] }
  }

  last = times[times.size - 1]
  end = trace.end else last
  if end < last { faults.push(:ends_before_last_event) }
  if i128(end) - times[0] > Int.max_value() { faults.push(:too_long) }
  faults
}

// Only the first bad event is a fault, since what the later ones mean would be a guess.
fn event_faults(trace: Trace) -> List<Problem> {
  for index, event in trace.events {
    if not trace.tasks.any(task => task.name == event.task) { return [:unknown_task(index)] }
    said = trace.events[..index].last_where(other => other.task == event.task)?.state else :blocked
    if said == :finished { return [:after_finish(index)] }
    if said == :blocked and event.state == :running { return [:ran_while_blocked(index)] }
  }

  []
}

fn expect_refusal_just_if_faulty(trace: Trace) {
  faults = roster_faults(trace) + time_faults(trace) + event_faults(trace)
  _ = audit(trace) catch problem {
    expect faults.has(problem)
    return
  }

  expect faults == []
}

type Damage =
  | client_name
  | weight
  | task_name
  | owner
  | event_task
  | event_time
  | event_state
  | lost_event
  | repeated_event
  | end

// Returns a number that's near this one, or at an end of the range.
fn odd_number(edit rng: random.Rng, number: Int) -> Int {
  choices = [number -% 2, number -% 1, number +% 1, -1, 0, Int.min_value(), Int.max_value()]
  choices[rng.below(choices.size)]
}

// Changes one thing in a trace, which may or may not leave it well formed.
fn damage(edit trace: Trace, kind: Damage, edit rng: random.Rng) {
  client = rng.below(trace.clients.size)
  task = rng.below(trace.tasks.size)
  event = rng.below(trace.events.size)

  // Each of these is sometimes a name that isn't listed.
  client_name = "c{rng.below(trace.clients.size + 1)}"
  task_name = "t{rng.below(trace.tasks.size + 1)}"
  match kind {
    :client_name => trace.clients[client].name = client_name
    :weight => trace.clients[client].weight = odd_number(edit rng, trace.clients[client].weight)
    :task_name => trace.tasks[task].name = task_name
    :owner => trace.tasks[task].client = client_name
    :event_task => trace.events[event].task = task_name
    :event_time => trace.events[event].at = odd_number(edit rng, trace.events[event].at)
    :event_state => trace.events[event].state = State.all[rng.below(4)]
    :lost_event => _ = trace.events.remove(event)
    :repeated_event => trace.events.insert(rng.below(trace.events.size + 1), trace.events[event])
    :end => trace.end = odd_number(edit rng, trace.events[trace.events.size - 1].at)
  }
}

test "a damaged trace is refused just if it has a fault, and for a fault that it has" (seed: u32) {
  var rng = random.new(seed)
  sound = wide_trace(seed)
  for kind in Damage.all {
    var trace = copy sound
    damage(edit trace, kind, edit rng)
    expect_refusal_just_if_faulty(trace)
    damage(edit trace, Damage.all[rng.below(Damage.all.size)], edit rng)
    expect_refusal_just_if_faulty(trace)
  }
}

test "every history of four events is refused just if it has a fault" {
  // Each event is one of three tasks, of which z isn't listed, in one of four states.
  names: List<Text> = ["a", "b", "z"]
  empty = among_equals("")
  for history in 0..12.pow(4) {
    events = List.filled_by(4, index => {
      choice = history / 12.pow(index) % 12
      Event { at: index / 2, task: names[choice / 4], state: State.all[choice % 4] }
    })

    expect_refusal_just_if_faulty(Trace { ..empty, events })
  }
}

test "a refusal's message names its place" {
  messages: List<(Problem, Text)> = [
    (:duplicate_client("ann"), "two clients are named ann"),
    (:weight_not_positive("ann"), "client ann needs a weight of at least 1"),
    (:weights_too_large, "the weights add up to more than 9223372036854775807"),
    (:duplicate_task("mail"), "two tasks are named mail"),
    (:unknown_client("mail"), "task mail belongs to a client that isn't listed"),
    (:unknown_task(7), "events[7] is about a task that isn't listed"),
    (:out_of_order(7), "events[7] is earlier than the event before it"),
    (:ran_while_blocked(7), "events[7] runs a task that hasn't become ready"),
    (:after_finish(7), "events[7] is about a task that has already finished"),
    (:ends_before_last_event, "the trace's end is earlier than its last event"),
    (:too_long, "the trace lasts more than 9223372036854775807 ticks"),
  ]

  for (problem, message) in messages { expect "{problem}" == message }
}
