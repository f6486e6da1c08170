// Compares the package with a slow model that walks through a trace one tick at a time. The model
// is written from the spec's words, and does none of its work with the package's code.

import fairness { Causes, Client, Event, Fraction, Span, State, Task, Trace, audit }
import random

// The weights add up to at most 36, and this is a multiple of every number up to that.
const parts_per_tick = 144_403_552_893_600

data Move { pause: Int, task: Int, state: State }

// A client is its weight and priority, and a task is its client's index and its own priority.
data Plan {
  clients: List<(Int, Int)>,
  tasks: List<(Int, Int?)>,
  start: Int,
  moves: List<Move>,
  last_pause: Int,
}

type SmallWeight = Int where 1 <= it <= 4
type SmallPriority = Int where -1 <= it <= 1
type ClientIndex = Int where 0 <= it < 3
type TaskIndex = Int where 0 <= it < 5
type Pause = Int where 0 <= it <= 3

// A plan with so few choices that its tasks often meet and tie.
data SmallPlan {
  clients: [(SmallWeight, SmallPriority); 3],
  tasks: [(ClientIndex, SmallPriority?); 5],
  start: i8,
  moves: List<(Pause, TaskIndex, State)>,
  last_pause: Pause,
}

fn SmallPlan.plan(self) -> Plan {
  Plan {
    clients: @clients.map(((weight, priority)) => (Int(weight), Int(priority))),
    tasks: @tasks.map(((client, priority)) => (Int(client), priority.map(own => Int(own)))),
    start: @start,
    moves: @moves.map(((pause, task, state)) => Move { pause, task, state }),
    last_pause: @last_pause,
  }
}

// Generated plans are short, and their tasks finish early. These moves keep the tasks competing.
fn busy_moves(edit rng: random.Rng, task_count: Int) -> List<Move> {
  common: List<State> = [:ready, :ready, :running, :running, :blocked]
  List.filled_by(80, _ => {
    Move { pause: rng.below(4), task: rng.below(task_count), state: common[rng.below(5)] }
  })
}

// Returns a busy plan with up to 7 clients, and up to 20 tasks that may each have its own priority.
fn wide_plan(seed: u32) -> Plan {
  var rng = random.new(seed)
  client_count = 1 + rng.below(7)
  task_count = 1 + rng.below(20)
  priorities = 1 << rng.below(8)
  clients = List.filled_by(client_count, _ => {
    (1 + rng.below(36 / client_count), rng.below(priorities) - priorities / 2)
  })

  tasks = List.filled_by(task_count, _ => {
    own = rng.below(priorities) - priorities / 2
    (Int(rng.below(client_count)), if rng.below(4) == 0 { none } else { some(own) })
  })

  moves = busy_moves(edit rng, task_count)
  Plan { clients, tasks, start: rng.below(100) - 50, moves, last_pause: rng.below(4) }
}

// A trace, and every task's state in each of its ticks.
data World { plan: Plan, trace: Trace, ticks: List<List<State>>, final_states: List<State> }

// Makes a plan's moves, leaving out those that no trace may have.
fn World.new(take plan: Plan) -> World {
  var states = List.filled(plan.tasks.size, State.blocked)
  var ticks = List<List<State>>(), events = List<Event>()
  for move in plan.moves {
    if states[move.task] == :finished { continue }
    if states[move.task] == :blocked and move.state == :running { continue }
    if not events.is_empty() { ticks.grow_by(move.pause, states) }
    if move.state == :running and states.find(:running) is some(other) { states[other] = :ready }
    states[move.task] = move.state
    events.push(Event { at: plan.start + ticks.size, task: "t{move.task}", state: move.state })
  }

  if not events.is_empty() { ticks.grow_by(plan.last_pause, states) }
  trace = Trace {
    clients: List.filled_by(plan.clients.size, i => {
      Client { name: "c{i}", weight: plan.clients[i].0, priority: plan.clients[i].1 }
    }),
    tasks: List.filled_by(plan.tasks.size, i => {
      Task { name: "t{i}", client: "c{plan.tasks[i].0}", priority: plan.tasks[i].1 }
    }),
    events,
    end: plan.start + ticks.size,
  }

  World { plan, trace, ticks, final_states: states }
}

// Returns a well-formed trace with many findings of each kind, and many ties among them.
pub fn wide_trace(seed: u32) -> Trace { World(wide_plan(seed)).trace }

fn World.owner(self, task: Int) -> Int { @plan.tasks[task].0 }

fn World.priority(self, task: Int) -> Int { @plan.tasks[task].1 else @plan.clients[@owner(task)].1 }

fn World.is_served(self, client: Int, states: [State]) -> Bool {
  states.find(:running) is some(task) and @owner(task) == client
}

fn tasks_with_work(states: [State]) -> List<Int> {
  List.filled_by(states.size, task => task).filter(task => states[task] is :ready | :running)
}

// Returns the parts of one tick that the ideal gives to a client.
fn World.earned(self, client: Int, states: [State]) -> Int {
  if not states.has(:running) { return 0 }
  tasks = tasks_with_work(states)
  urgent = tasks.filter(task => tasks.all(other => @priority(other) <= @priority(task)))
  sharers = Set.of(urgent.map(task => @owner(task))).keys()
  if not sharers.has(client) { return 0 }
  parts_per_tick * @plan.clients[client].0 / sharers.sum(sharer => @plan.clients[sharer].0)
}

// Returns an amount in parts, which has to be a whole number of them.
fn parts(amount: Fraction) -> Int {
  numerator = amount.numerator.to_int() else panic("a small numerator")
  denominator = amount.denominator.to_int() else panic("a small denominator")
  expect parts_per_tick % denominator == 0
  numerator * (parts_per_tick / denominator)
}

fn World.expect_shares(self, report: fairness.Report) {
  for client, found in report.clients {
    service = @ticks.count(states => @is_served(client, states))
    earned = @ticks.sum(states => @earned(client, states))
    expect found.service == service
    expect parts(found.entitlement) == earned
    expect parts(found.lag) == earned - service * parts_per_tick
  }

  given = @ticks.count(states => states.has(:running))
  expect report.service() == given
  expect report.clients.sum(found => parts(found.entitlement)) == given * parts_per_tick
}

fn World.expect_peaks(self, report: fairness.Report) {
  for client, found in report.clients {
    var lag = 0, behind = (0, @plan.start), ahead = (0, @plan.start)
    for tick, states in @ticks {
      lag += @earned(client, states) - if @is_served(client, states) { parts_per_tick } else { 0 }
      if lag > behind.0 { behind = (lag, @plan.start + tick + 1) }
      if -lag > ahead.0 { ahead = (-lag, @plan.start + tick + 1) }
    }

    expect (parts(found.worst_lag.amount), found.worst_lag.at) == behind
    expect (parts(found.worst_lead.amount), found.worst_lead.at) == ahead
  }
}

// Returns the unbroken runs of ticks that pass a test.
fn World.spans_where(self, holds: fn([State]) -> Bool) -> List<Span> {
  var spans = List<Span>()
  for tick, states in @ticks {
    if not holds(states) { continue }
    now = @plan.start + tick
    if spans.last()?.end == now {
      spans[spans.size - 1].end += 1
    } else {
      spans.push(Span { start: now, end: now + 1 })
    }
  }

  spans
}

fn World.expect_gaps(self, report: fairness.Report) {
  expect report.idle_gaps == @spans_where(states => states.has(:ready) and not states.has(:running))
  for client, found in report.clients {
    starved = @spans_where(states => {
      tasks_with_work(states).any(task => @owner(task) == client) and not @is_served(client, states)
    })

    expect found.longest_starvation == starved.sorted_by(span => span.start - span.end).first()
  }
}

fn World.causes(self, task: Int, span: Span) -> Causes {
  var causes = Causes {}
  for states in @ticks[span.start - @plan.start..span.end - @plan.start] {
    match states.find(:running) {
      none => causes.idle += 1
      some(other) if @priority(other) < @priority(task) => causes.lower_priority += 1
      some(other) if @priority(other) > @priority(task) => causes.higher_priority += 1
      some(other) if @owner(other) == @owner(task) => causes.own_client += 1
      some(_) => causes.other_client += 1
    }
  }

  causes
}

fn World.expect_waits(self, report: fairness.Report) {
  for task in 0..@plan.tasks.size {
    waits = report.waits.filter(wait => wait.task == "t{task}")
    expect waits.map(wait => wait.span) == @spans_where(states => states[task] == :ready)
    for wait in waits {
      expect wait.client == "c{@owner(task)}" and wait.priority == @priority(task)
      expect wait.causes == @causes(task, wait.span)
      expect wait.outcome == (@ticks.get(wait.span.end - @plan.start) else @final_states)[task]
      @expect_explanation(task, wait, report.explain(wait))
    }
  }

  order = report.waits.map(wait => {
    task = @trace.tasks.find_where(task => task.name == wait.task) else panic("a listed task")
    (wait.span.start, task)
  })

  expect order.is_sorted()
}

fn World.expect_explanation(self, task: Int, wait: fairness.Wait, delays: [fairness.Delay]) {
  var now = wait.span.start
  for delay in delays {
    expect delay.span.start == now and delay.span.length() > 0
    now = delay.span.end
    for states in @ticks[delay.span.start - @plan.start..now - @plan.start] {
      expect delay.behind == states.find(:running).map(other => "t{other}")
    }

    ticks = delay.span.length()
    expect @causes(task, delay.span) == match delay.cause {
      :idle => Causes { idle: ticks }
      :lower_priority => Causes { lower_priority: ticks }
      :other_client => Causes { other_client: ticks }
      :own_client => Causes { own_client: ticks }
      :higher_priority => Causes { higher_priority: ticks }
    }
  }

  expect now == wait.span.end
}

fn expect_agreement(plan: Plan) {
  world = World(plan)
  report = audit(world.trace)
  expect (report.span.start, report.span.length()) == (plan.start, world.ticks.size)
  expect report.clients.map(found => (found.name, found.weight))
    == world.trace.clients.map(client => (client.name, client.weight))
  world.expect_shares(report)
  world.expect_peaks(report)
  world.expect_gaps(report)
  world.expect_waits(report)
}

test "a report agrees with the model" (small: SmallPlan) { expect_agreement(small.plan()) }

test "a report on a long, busy trace agrees with the model" (small: SmallPlan, seed: u32) {
  var rng = random.new(seed)
  plan = small.plan()
  expect_agreement(Plan { ..plan, moves: busy_moves(edit rng, plan.tasks.size) + plan.moves })
}

test "a report on many clients and priorities agrees with the model" (seed: u32) {
  expect_agreement(wide_plan(seed))
}
