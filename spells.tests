import random
import ./tests/helpers { among_equals, trace_of }
import ./trace { Client, Trace }

// Returns each client's spells, with a limit of 0 so that each is a breach and has its peak.
fn all_spells(trace: Trace) -> List<List<Spell>> {
  schedule = Schedule(trace)
  limits: List<Ticks?> = List.filled(trace.clients.size, 0)
  find_spells(schedule, Priorities(schedule), limits).spells
}

data PlainSpell { rise: Span, peak: Fraction, end: Int, has_caught_up: Bool }

fn Spell.plain(self) -> PlainSpell {
  peak = @breach_peak else panic("every peak is over 0")
  PlainSpell { rise: @rise, peak: peak.value, end: @end, has_caught_up: @has_caught_up }
}

fn spells_of_b(trace: Trace) -> List<Text> {
  all_spells(trace)[1].map(spell => {
    ending = if spell.has_caught_up { "caught up at" } else { "until" }
    "{spell.rise} {spell.plain().peak} {ending} {spell.end}"
  })
}

test "a spell lasts until the client catches up, has no work, or the trace ends" {
  behind = "0 a ready, 0 b ready, 0 a running, 3 b running"
  expect spells_of_b(among_equals(behind, end: 20)) == ["0..3 3/2 caught up at 6"]
  expect spells_of_b(among_equals("{behind}, 5 b blocked", end: 20)) == ["0..3 3/2 until 5"]
  expect spells_of_b(among_equals(behind, end: 5)) == ["0..3 3/2 until 5"]
}

test "a client has caught up even if its work or the trace ends just then" {
  script = "0 a ready, 0 b ready, 0 a running, 3 b running, 6 b finished"
  expect spells_of_b(among_equals(script, end: each(6, 7))) == ["0..3 3/2 caught up at 6"]
}

test "being ahead earlier excuses nothing" {
  script = "0 a ready, 0 b ready, 0 b running, 100 a running"
  expect spells_of_b(among_equals(script, end: 104)) == ["100..104 2 until 104"]
}

test "a client that had the worker to itself can fall behind later" {
  script = "0 b ready, 0 b running, 5 a ready, 5 a running"
  expect spells_of_b(among_equals(script, end: 6)) == ["5..6 1/2 until 6"]
}

test "idling and more urgent work don't start a spell, end one or move its peak" {
  clients = [Client { name: "a" }, Client { name: "b" }, Client { name: "top", priority: 1 }]
  first = "0 a ready, 0 b ready, 2 top ready, 2 top running, 4 top blocked, 4 a running"
  second = "6 a ready, 8 top ready, 8 top running"
  expect spells_of_b(trace_of(clients, "{first}, {second}", end: 10)) == ["4..6 1 until 10"]
}

test "a peak that's reached twice is dated to the first time" {
  script = "0 a ready, 0 b ready, 0 a running, 4 b running, 5 a running"
  expect spells_of_b(among_equals(script, end: 6)) == ["0..4 2 until 6"]
}

test "only a whole tick without work clears a shortfall" {
  blocked = "0 a ready, 0 b ready, 0 a running, 4 b blocked"
  expect spells_of_b(among_equals("{blocked}, 4 b ready", end: 8)) == ["0..8 4 until 8"]
  expect spells_of_b(among_equals("{blocked}, 5 b ready", end: 8))
    == ["0..4 2 until 4", "5..8 3/2 until 8"]
}

// Returns a client's spells, by adding up reduced fractions one tick at a time. In each tick, the
// first of `ticks`' clients is served, and they all have work.
fn plain_spells(client: Int, weights: [Int], ticks: [List<Int>]) -> List<PlainSpell> {
  var spells = List<PlainSpell>(), shortfall = Fraction(0)
  for now, busy in ticks {
    total = busy.sum(other => weights[other])
    owed = Fraction(weights[client] - if busy[0] == client { total } else { 0 }, total)
    was_behind = not shortfall.is_zero()
    shortfall = shortfall.add(owed)
    if not busy.has(client) or shortfall.compare(Fraction(0)) < 0 { shortfall = Fraction(0) }
    if not busy.has(client) or (not was_behind and shortfall.is_zero()) { continue }

    if not was_behind {
      rise = Span { start: now, end: now + 1 }
      spells.push(PlainSpell { rise, peak: shortfall, end: now, has_caught_up: false })
    }

    edit spell = spells[spells.size - 1]
    spell.end = now + 1
    spell.has_caught_up = shortfall.is_zero()
    if shortfall.compare(spell.peak) > 0 {
      spell.peak = shortfall
      spell.rise.end = now + 1
    }
  }

  spells
}

// The weights in tests/model.tests are too small for the ledger to restart its scale. These give it
// a new total in most ticks.
test "heavy clients have the spells that plain fractions give" (seed: u32) {
  var rng = random.new(seed)
  weights = List.filled_by(10, _ => Int(1 + rng.below(1 << 40)))
  var ticks = List<List<Int>>(), script = List<Text>()
  for now in 0..200 {
    var busy = List.filled_by(10, client => Int(client))
    rng.shuffle(edit busy)
    busy.truncate(6 + rng.below(5))
    for client in 0..10 {
      script.push("{now} c{client} {if busy.has(client) { "ready" } else { "blocked" }}")
    }

    script.push("{now} c{busy[0]} running")
    ticks.push(busy)
  }

  clients = List.filled_by(10, i => Client { name: "c{i}", weight: weights[i] })
  found = all_spells(trace_of(clients, script.join(", "), end: 200))
  expect found.map(own => own.map(spell => spell.plain()))
    == List.filled_by(10, client => plain_spells(client, weights, ticks))
}
