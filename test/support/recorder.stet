// Builds large traces out of workloads, one after another. Each client comes with one task, which
// has the client's own name, and a workload is given the names of its tasks.

import fairness { Client, Event, State, Task, Trace }
import random

pub type Recorder { pub readonly trace: Trace, now: Int, rng: random.Rng }

// The least and the most time between two events of a random workload.
pub data Pace { shortest: Size = 1, longest: Size = 1 }

pub fn Recorder.new(seed: u32 = 1) -> Recorder {
  Recorder { trace: Trace { clients: [], tasks: [], events: [] }, now: 0, rng: random.new(seed) }
}

// Adds clients with random weights, and returns their names, which are numbered from 0. Each has
// one of this many `priorities`, counting up from `priority`.
pub fn Recorder.clients(
  edit self,
  prefix: Str,
  count: Size,
  max_weight: Size = 1,
  priority: Int = 0,
  priorities: Size = 1,
) -> List<Text> {
  names = List.filled_by(count, i => "{prefix}{i}")
  for name in names {
    weight = 1 + @draw(max_weight)
    @trace.clients.push(Client { name, weight, priority: priority + @draw(priorities) })
    @trace.tasks.push(Task { name, client: name })
  }

  names
}

// Deals more tasks to these clients in turn, and returns their names. If `priorities` is given,
// each task has one of that many, in place of its client's.
pub fn Recorder.tasks(
  edit self,
  prefix: Str,
  count: Size,
  clients: [Text],
  priorities: Size? = none,
) -> List<Text> {
  names = List.filled_by(count, i => "{prefix}{i}")
  for at, name in names {
    priority = priorities.map(choices => @draw(choices))
    @trace.tasks.push(Task { name, client: clients[at % clients.size], priority })
  }

  names
}

pub fn Recorder.pause(edit self, ticks: Size) { @now += ticks }

pub fn Recorder.set_all(edit self, names: [Text], state: State) {
  for name in names { @set(name, state) }
}

// In each step, a task at random becomes ready, runs or blocks. Then they all block.
pub fn Recorder.busy_period(
  edit self,
  names: [Text],
  steps: Size,
  pace: Pace = Pace {},
  blocks_one_in: Size = 4,
) {
  var has_work = List.filled(names.size, false)
  for _ in 0..steps {
    at = @rng.below(names.size)
    wants_work = not has_work[at] or @rng.below(blocks_one_in) > 0
    @step(names[at], edit has_work[at], wants_work, pace)
  }

  @set_all(names, :blocked)
}

// The same, but the share of the tasks that have work drifts from all of them to none and back, in
// each 20,000 steps.
pub fn Recorder.tides(edit self, names: [Text], steps: Size, pace: Pace) {
  var has_work = List.filled(names.size, false), done = 0
  while done < steps {
    at = @rng.below(names.size)
    wants_work = @rng.below(100) <= (done / 100 % 200 - 100).abs()
    if not wants_work and not has_work[at] { continue }
    @step(names[at], edit has_work[at], wants_work, pace)
    done += 1
  }

  @set_all(names, :blocked)
}

// `depth` tasks are ready at first. In each tick the oldest runs and stops, and the next becomes
// ready. All but one of the last `depth` are left waiting.
pub fn Recorder.queue(edit self, names: [Text], depth: Size = 4, then: State = :blocked) {
  for at, name in names {
    @set(name, :ready)
    if names.get(at + 1 - depth) is some(oldest) { @run(oldest, then) }
  }
}

// Each client comes alone, and runs at once for a tick.
pub fn Recorder.visits(edit self, names: [Text]) { @queue(names, depth: 1) }

// The clients have work throughout, and take this many turns in all.
pub fn Recorder.turns(edit self, names: [Text], count: Size, ticks_each: Size = 1) {
  @set_all(names, :ready)
  for turn in 0..count {
    @set(names[turn % names.size], :running)
    @pause(ticks_each)
  }

  @set_all(names, :blocked)
}

// In each round, the clients all become ready, and then each in order runs for a tick and blocks.
pub fn Recorder.batch(edit self, names: [Text], rounds: Size) {
  for _ in 0..rounds {
    @set_all(names, :ready)
    for name in names { @run(name, then: :blocked) }
    @pause(10)
  }
}

// Runs a client that's ready for one tick.
pub fn Recorder.run(edit self, name: Str, then: State) {
  @set(name, :running)
  @pause(1)
  @set(name, then)
}

fn Recorder.set(edit self, task: Str, state: State) {
  @trace.events.push(Event { at: @now, task, state })
}

// A task that wants work becomes ready, or runs if it already has some. Any other blocks.
fn Recorder.step(edit self, name: Str, edit has_work: Bool, wants_work: Bool, pace: Pace) {
  @set(name, if not wants_work { :blocked } else if has_work { :running } else { :ready })
  has_work = wants_work
  @pause(pace.shortest + @draw(pace.longest - pace.shortest + 1))
}

// Returns a random number below `choices`. A single choice draws nothing, so that adding equals
// doesn't change the workloads that come after them.
fn Recorder.draw(edit self, choices: Size) -> Int {
  if choices == 1 { 0 } else { @rng.below(choices) }
}
