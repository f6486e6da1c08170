// Compares the package with a slow model that walks through a trace one tick at a time. The model
// is written from the spec's words, and does none of its work with the package's code.

import fairness {
  Causes, Client, ClientLimit, Event, Fraction, Promise, Span, State, Task, Trace, audit, check,
}
import random

// The weights add up to at most 36, and this is a multiple of every number up to that.
const parts_per_tick = 144_403_552_893_600

data Move { pause: Int, task: Int, state: State }

// A client is its weight and priority, and a task is its client's index and its own priority.
data Plan {
  clients: List<(Int, Int)>,
  tasks: List<(Int, Int?)>,
  start: Int,
  moves: List<Move>,
  last_pause: Int,
}

type SmallWeight = Int where 1 <= it <= 4
type SmallPriority = Int where -1 <= it <= 1
type ClientIndex = Int where 0 <= it < 3
type TaskIndex = Int where 0 <= it < 5
type Pause = Int where 0 <= it <= 3

// A plan with so few choices that its tasks often meet and tie.
data SmallPlan {
  clients: [(SmallWeight, SmallPriority); 3],
  tasks: [(ClientIndex, SmallPriority?); 5],
  start: i8,
  moves: List<(Pause, TaskIndex, State)>,
  last_pause: Pause,
}

fn SmallPlan.plan(self) -> Plan {
  Plan {
    clients: @clients.map(((weight, priority)) => (Int(weight), Int(priority))),
    tasks: @tasks.map(((client, priority)) => (Int(client), priority.map(own => Int(own)))),
    start: @start,
    moves: @moves.map(((pause, task, state)) => Move { pause, task, state }),
    last_pause: @last_pause,
  }
}

// Generated plans are short, and their tasks finish early. These moves keep the tasks competing.
fn busy_moves(edit rng: random.Rng, task_count: Int) -> List<Move> {
  common: List<State> = [:ready, :ready, :running, :running, :blocked]
  List.filled_by(80, _ => {
    Move { pause: rng.below(4), task: rng.below(task_count), state: common[rng.below(5)] }
  })
}

// Returns a busy plan with up to 7 clients, and up to 20 tasks that may each have its own priority.
fn wide_plan(seed: u32) -> Plan {
  var rng = random.new(seed)
  client_count = 1 + rng.below(7)
  task_count = 1 + rng.below(20)
  priorities = 1 << rng.below(8)
  clients = List.filled_by(client_count, _ => {
    (1 + rng.below(36 / client_count), rng.below(priorities) - priorities / 2)
  })

  tasks = List.filled_by(task_count, _ => {
    own = rng.below(priorities) - priorities / 2
    (Int(rng.below(client_count)), if rng.below(4) == 0 { none } else { some(own) })
  })

  moves = busy_moves(edit rng, task_count)
  Plan { clients, tasks, start: rng.below(100) - 50, moves, last_pause: rng.below(4) }
}

// A trace, and every task's state in each of its ticks.
data World { plan: Plan, trace: Trace, ticks: List<List<State>>, final_states: List<State> }

// Makes a plan's moves, leaving out those that no trace may have.
fn World.new(take plan: Plan) -> World {
  var states = List.filled(plan.tasks.size, State.blocked)
  var ticks = List<List<State>>(), events = List<Event>()
  for move in plan.moves {
    if states[move.task] == :finished { continue }
    if states[move.task] == :blocked and move.state == :running { continue }
    if not events.is_empty() { ticks.grow_by(move.pause, states) }
    if move.state == :running and states.find(:running) is some(other) { states[other] = :ready }
    states[move.task] = move.state
    events.push(Event { at: plan.start + ticks.size, task: "t{move.task}", state: move.state })
  }

  if not events.is_empty() { ticks.grow_by(plan.last_pause, states) }
  trace = Trace {
    clients: List.filled_by(plan.clients.size, i => {
      Client { name: "c{i}", weight: plan.clients[i].0, priority: plan.clients[i].1 }
    }),
    tasks: List.filled_by(plan.tasks.size, i => {
      Task { name: "t{i}", client: "c{plan.tasks[i].0}", priority: plan.tasks[i].1 }
    }),
    events,
    end: plan.start + ticks.size,
  }

  World { plan, trace, ticks, final_states: states }
}

// Returns a well-formed trace with many findings of each kind, and many ties among them.
pub fn wide_trace(seed: u32) -> Trace { World(wide_plan(seed)).trace }

fn World.owner(self, task: Int) -> Int { @plan.tasks[task].0 }

fn World.priority(self, task: Int) -> Int { @plan.tasks[task].1 else @plan.clients[@owner(task)].1 }

fn World.is_served(self, client: Int, states: [State]) -> Bool {
  states.find(:running) is some(task) and @owner(task) == client
}

fn tasks_with_work(states: [State]) -> List<Int> {
  List.filled_by(states.size, task => task).filter(task => states[task] is :ready | :running)
}

// Returns the parts of one tick that the ideal gives to a client.
fn World.earned(self, client: Int, states: [State]) -> Int {
  if not states.has(:running) { return 0 }
  tasks = tasks_with_work(states)
  urgent = tasks.filter(task => tasks.all(other => @priority(other) <= @priority(task)))
  sharers = Set.of(urgent.map(task => @owner(task))).keys()
  if not sharers.has(client) { return 0 }
  parts_per_tick * @plan.clients[client].0 / sharers.sum(sharer => @plan.clients[sharer].0)
}

// Returns an amount in parts, which has to be a whole number of them.
fn parts(amount: Fraction) -> Int {
  numerator = amount.numerator.to_int() else panic("a small numerator")
  denominator = amount.denominator.to_int() else panic("a small denominator")
  expect parts_per_tick % denominator == 0
  numerator * (parts_per_tick / denominator)
}

fn World.expect_shares(self, report: fairness.Report) {
  for client, found in report.clients {
    service = @ticks.count(states => @is_served(client, states))
    earned = @ticks.sum(states => @earned(client, states))
    expect found.service == service
    expect parts(found.entitlement) == earned
    expect parts(found.lag) == earned - service * parts_per_tick
  }

  given = @ticks.count(states => states.has(:running))
  expect report.service() == given
  expect report.clients.sum(found => parts(found.entitlement)) == given * parts_per_tick
}

// Rounds each client's earnings, and then moves one share at a time until they add up.
fn World.whole_shares(self) -> List<Int> {
  clients = List.filled_by(@plan.clients.size, client => client)
  earned = clients.map(client => @ticks.sum(states => @earned(client, states)))
  var shares = earned.map(amount => {
    (below, twice_rest) = (amount / parts_per_tick, 2 * (amount % parts_per_tick))
    below + Int(twice_rest > parts_per_tick or (twice_rest == parts_per_tick and below % 2 == 1))
  })

  given = @ticks.count(states => states.has(:running))
  while shares.sum() != given {
    step = if shares.sum() < given { 1 } else { -1 }
    errors = clients.map(client => (shares[client] + step) * parts_per_tick - earned[client])
    closest = errors.find_min_by(error => error.abs()) else panic("someone was served")
    shares[closest] += step
  }

  shares
}

fn World.expect_statement(self, report: fairness.Report) {
  shares = @whole_shares()
  expect report.statement() == List.filled_by(shares.size, client => {
    (share, service) = (shares[client], @ticks.count(states => @is_served(client, states)))
    fairness.StatementLine { name: "c{client}", share, service, balance: share - service }
  })
}

fn World.expect_peaks(self, report: fairness.Report) {
  for client, found in report.clients {
    var lag = 0, behind = (0, @plan.start), ahead = (0, @plan.start)
    for tick, states in @ticks {
      lag += @earned(client, states) - if @is_served(client, states) { parts_per_tick } else { 0 }
      if lag > behind.0 { behind = (lag, @plan.start + tick + 1) }
      if -lag > ahead.0 { ahead = (-lag, @plan.start + tick + 1) }
    }

    expect (parts(found.worst_lag.amount), found.worst_lag.at) == behind
    expect (parts(found.worst_lead.amount), found.worst_lead.at) == ahead
  }
}

// Returns the unbroken runs of ticks that pass a test.
fn World.spans_where(self, holds: fn([State]) -> Bool) -> List<Span> {
  var spans = List<Span>()
  for tick, states in @ticks {
    if not holds(states) { continue }
    now = @plan.start + tick
    if spans.last()?.end == now {
      spans[spans.size - 1].end += 1
    } else {
      spans.push(Span { start: now, end: now + 1 })
    }
  }

  spans
}

fn World.expect_gaps(self, report: fairness.Report) {
  expect report.idle_gaps == @spans_where(states => states.has(:ready) and not states.has(:running))
  for client, found in report.clients {
    starved = @spans_where(states => {
      tasks_with_work(states).any(task => @owner(task) == client) and not @is_served(client, states)
    })

    expect found.longest_starvation == starved.sorted_by(span => span.start - span.end).first()
  }
}

fn World.causes(self, task: Int, span: Span) -> Causes {
  var causes = Causes {}
  for states in @ticks[span.start - @plan.start..span.end - @plan.start] {
    match states.find(:running) {
      none => causes.idle += 1
      some(other) if @priority(other) < @priority(task) => causes.lower_priority += 1
      some(other) if @priority(other) > @priority(task) => causes.higher_priority += 1
      some(other) if @owner(other) == @owner(task) => causes.own_client += 1
      some(_) => causes.other_client += 1
    }
  }

  causes
}

fn World.expect_waits(self, report: fairness.Report) {
  for task in 0..@plan.tasks.size {
    waits = report.waits.filter(wait => wait.task == "t{task}")
    expect waits.map(wait => wait.span) == @spans_where(states => states[task] == :ready)
    for wait in waits {
      expect wait.client == "c{@owner(task)}" and wait.priority == @priority(task)
      expect wait.causes == @causes(task, wait.span)
      expect wait.outcome == (@ticks.get(wait.span.end - @plan.start) else @final_states)[task]
      @expect_explanation(task, wait, report.explain(wait))
    }
  }

  order = report.waits.map(wait => {
    task = @trace.tasks.find_where(task => task.name == wait.task) else panic("a listed task")
    (wait.span.start, task)
  })

  expect order.is_sorted()
}

fn World.expect_explanation(self, task: Int, wait: fairness.Wait, delays: [fairness.Delay]) {
  var now = wait.span.start
  for delay in delays {
    expect delay.span.start == now and delay.span.length() > 0
    now = delay.span.end
    for states in @ticks[delay.span.start - @plan.start..now - @plan.start] {
      expect delay.behind == states.find(:running).map(other => "t{other}")
    }

    ticks = delay.span.length()
    expect @causes(task, delay.span) == match delay.cause {
      :idle => Causes { idle: ticks }
      :lower_priority => Causes { lower_priority: ticks }
      :other_client => Causes { other_client: ticks }
      :own_client => Causes { own_client: ticks }
      :higher_priority => Causes { higher_priority: ticks }
    }
  }

  expect now == wait.span.end
}

// Returns the parts that a client earned in a tick, less those that it was served.
fn World.owed(self, client: Int, states: [State]) -> Int {
  @earned(client, states) - if @is_served(client, states) { parts_per_tick } else { 0 }
}

fn World.has_work(self, client: Int, states: [State]) -> Bool {
  tasks_with_work(states).any(task => @owner(task) == client)
}

// Each client's `owed` in each tick, or none if it had no work then.
fn World.debts(self) -> List<List<Int?>> {
  List.filled_by(@plan.clients.size, client => {
    @ticks.map(states => if @has_work(client, states) { some(@owed(client, states)) } else { none })
  })
}

// Tries every stretch throughout which the client had work, and keeps no running shortfall.
fn worst_stretch(debts: [Int?]) -> Int {
  var worst = 0
  for start in 0..debts.size {
    var total = 0
    for debt in debts[start..] {
      owed = debt else break
      total += owed
      worst = max(worst, total)
    }
  }

  worst
}

data PlainSpell { client: Int, span: Span, peak: Int, caught_up: Int? = none }

fn World.spells(self, client: Int, debts: [Int?]) -> List<PlainSpell> {
  var spells = List<PlainSpell>(), shortfall = 0
  for tick, debt in debts {
    now = @plan.start + tick
    next = debt.map(owed => max(shortfall + owed, 0)) else 0
    if shortfall == 0 and next > 0 {
      spells.push(PlainSpell { client, span: Span { start: now, end: now }, peak: 0 })
    }

    if shortfall > 0 or next > 0 {
      edit spell = spells[spells.size - 1]
      if next > spell.peak {
        spell.peak = next
        spell.span.end = now + 1
      }

      if next == 0 and debt is not none { spell.caught_up = now + 1 }
    }

    shortfall = next
  }

  spells
}

// Returns a promise with small limits, any of which may be missing.
pub fn random_promise(edit rng: random.Rng, trace: Trace) -> Promise {
  limits = List.filled_by(3, _ => if rng.below(4) == 0 { none } else { some(Int(rng.below(4))) })
  var clients = List<ClientLimit>()
  for client in trace.clients {
    if rng.below(3) == 0 {
      clients.push(ClientLimit { client: client.name, shortfall: rng.below(4) })
    }
  }

  rng.shuffle(edit clients)
  Promise { shortfall: limits[0], clients, idle_gap: limits[1], lower_priority: limits[2] }
}

fn limit_of(promise: Promise, client: Int) -> Int? {
  promise.clients.first_where(own => own.client == "c{client}")?.shortfall else promise.shortfall
}

fn is_over(amount: Int, limit: Int?) -> Bool { limit is some(allowed) and amount > allowed }

fn World.expect_verdict(self, report: fairness.Report, promise: Promise) {
  verdict = check(report, promise)
  debts = @debts()
  expect verdict.worst_shortfalls.map(worst => (worst.client, parts(worst.amount)))
    == List.filled_by(debts.size, client => ("c{client}", worst_stretch(debts[client])))

  var broken = List<(Int, PlainSpell)>()
  for client in 0..debts.size {
    limit = limit_of(promise, client) else continue
    for spell in @spells(client, debts[client]) {
      if spell.peak > limit * parts_per_tick { broken.push((limit, spell)) }
    }
  }

  broken.sort_by(
    ((limit, spell)) => (limit * parts_per_tick - spell.peak, spell.span.start, spell.client)
  )
  expect verdict.breaches.size == broken.size
  unlimited = check(report, Promise {})
  for at, (limit, spell) in broken {
    breach = verdict.breaches[at]
    expect breach.client == "c{spell.client}" and breach.limit == limit
    expect parts(breach.peak) == spell.peak and breach.span == spell.span
    expect breach.caught_up == spell.caught_up
    @expect_gains(debts, spell, verdict.explain(breach))
    expect unlimited.explain(breach) == verdict.explain(breach)
  }

  // A report's own gaps and waits are checked above, and their rankings in rankings.tests.
  gaps = report.idle_gaps.filter(gap => is_over(gap.end - gap.start, promise.idle_gap))
  waits = report.waits.filter(wait => is_over(wait.causes.lower_priority, promise.lower_priority))
  expect verdict.idle_gaps == gaps.sorted_by(gap => gap.start - gap.end)
  expect verdict.inversions == waits.sorted_by(wait => -wait.causes.lower_priority)
  expect verdict.is_kept() == (broken.size + gaps.size + waits.size == 0)
}

fn World.expect_gains(self, debts: [List<Int?>], spell: PlainSpell, gains: [fairness.Gain]) {
  var expected = List<(Text, Int)>()
  for other, own_debts in debts {
    stretch = own_debts[spell.span.start - @plan.start..spell.span.end - @plan.start]
    gain = -stretch.sum(debt => debt else 0)
    if other != spell.client and gain != 0 { expected.push(("c{other}", gain)) }
  }

  expect gains.map(gain => (gain.client, parts(gain.amount)))
    == expected.sorted_by(((_, gain)) => -gain)
  expect gains.sum(gain => parts(gain.amount)) == spell.peak
}

fn expect_agreement(plan: Plan) {
  world = World(plan)
  report = audit(world.trace)
  expect (report.span.start, report.span.length()) == (plan.start, world.ticks.size)
  expect report.clients.map(found => (found.name, found.weight))
    == world.trace.clients.map(client => (client.name, client.weight))
  world.expect_shares(report)
  world.expect_statement(report)
  world.expect_peaks(report)
  world.expect_gaps(report)
  world.expect_waits(report)
  world.expect_verdict(report, Promise { shortfall: 0, idle_gap: 0, lower_priority: 0 })
  var rng = random.new(u32(world.ticks.size))
  world.expect_verdict(report, random_promise(edit rng, world.trace))
}

test "a report agrees with the model" (small: SmallPlan) { expect_agreement(small.plan()) }

test "a report on a long, busy trace agrees with the model" (small: SmallPlan, seed: u32) {
  var rng = random.new(seed)
  plan = small.plan()
  expect_agreement(Plan { ..plan, moves: busy_moves(edit rng, plan.tasks.size) + plan.moves })
}

test "a report on many clients and priorities agrees with the model" (seed: u32) {
  expect_agreement(wide_plan(seed))
}
