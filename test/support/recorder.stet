// Builds large traces out of workloads, one after another. Each client has one task, which has the
// client's own name.

import fairness { Client, Event, State, Task, Trace }
import random

pub type Recorder { pub readonly trace: Trace, now: Int, rng: random.Rng }

pub fn Recorder.new() -> Recorder {
  Recorder { trace: Trace { clients: [], tasks: [], events: [] }, now: 0, rng: random.new(1) }
}

// Adds clients with random weights, and returns their names, which are numbered from 0.
pub fn Recorder.clients(
  edit self,
  prefix: Str,
  count: Size,
  max_weight: Size = 1,
  priority: Int = 0,
) -> List<Text> {
  names = List.filled_by(count, i => "{prefix}{i}")
  for name in names {
    // Equals draw nothing, so they don't change the workloads that come after them.
    weight = if max_weight == 1 { 1 } else { 1 + @rng.below(max_weight) }
    @trace.clients.push(Client { name, weight, priority })
    @trace.tasks.push(Task { name, client: name })
  }

  names
}

pub fn Recorder.pause(edit self, ticks: Size) { @now += ticks }

pub fn Recorder.set_all(edit self, names: [Text], state: State) {
  for name in names { @set(name, state) }
}

// In each tick, a client at random becomes ready, runs or blocks. Then they all block.
pub fn Recorder.busy_period(edit self, names: [Text], ticks: Size) {
  var is_blocked = List.filled(names.size, true)
  for _ in 0..ticks {
    at = @rng.below(names.size)
    state: State = if is_blocked[at] {
      :ready
    } else if @rng.below(4) > 0 {
      :running
    } else {
      :blocked
    }

    is_blocked[at] = state is :blocked
    @set(names[at], state)
    @pause(1)
  }

  @set_all(names, :blocked)
}

// `depth` clients are ready at first. In each tick the oldest runs and blocks, and the next becomes
// ready. All but one of the last `depth` are left waiting.
pub fn Recorder.queue(edit self, names: [Text], depth: Size = 4) {
  for at, name in names {
    @set(name, :ready)
    if names.get(at + 1 - depth) is some(oldest) { @run(oldest, then: :blocked) }
  }
}

// Each client comes alone, and runs at once for a tick.
pub fn Recorder.visits(edit self, names: [Text]) { @queue(names, depth: 1) }

// The clients have work throughout, and run for a tick each in turn.
pub fn Recorder.turns(edit self, names: [Text], ticks: Size) {
  @set_all(names, :ready)
  for tick in 0..ticks {
    @set(names[tick % names.size], :running)
    @pause(1)
  }

  @set_all(names, :blocked)
}

// In each round, the clients all become ready, and then each in order runs for a tick and blocks.
pub fn Recorder.batch(edit self, names: [Text], rounds: Size) {
  for _ in 0..rounds {
    @set_all(names, :ready)
    for name in names { @run(name, then: :blocked) }
    @pause(10)
  }
}

// Runs a client that's ready for one tick.
pub fn Recorder.run(edit self, name: Str, then: State) {
  @set(name, :running)
  @pause(1)
  @set(name, then)
}

fn Recorder.set(edit self, task: Str, state: State) {
  @trace.events.push(Event { at: @now, task, state })
}
