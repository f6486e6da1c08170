// Finds the spells in which a client had a shortfall.
//
// A shortfall is a lag in a ledger that forgives a client whenever it catches up or has no work.
// Only the client that's served can catch up, so a phase doesn't have to visit the others.

import ./fraction { Fraction }
import ./ledger { Ledger }
import ./priorities { Priorities }
import ./schedule { Phase, Schedule }
import ./span { Span }

// `rise` is from the spell's start to the first time of its peak.
pub data Spell { rise: Span, peak: Fraction, end: Int, has_caught_up: Bool }

pub fn Spell.caught_up(self) -> Int? {
  if @has_caught_up { @end } else { none }
}

// Returns each client's spells, in order of time.
pub fn find_spells(schedule: Schedule, priorities: Priorities) -> List<List<Spell>> {
  weights = schedule.roster.weights
  var watch = Watch {
    ledger: Ledger(weights, schedule.span.start),
    histories: List.filled(weights.size, History {}),
    even: Map(),
  }

  for phase in schedule.phases {
    watch.enter(schedule, priorities, phase)
    task = phase.running else continue
    served = schedule.job(task).client
    watch.start_spells(priorities, served, phase.span.start)
    watch.serve(priorities, served, phase.span)
  }

  var spells = List<List<Spell>>()
  for client in 0..weights.size {
    watch.clear(client, schedule.span.end)
    spells.push(replace(edit watch.histories[client].ended, []))
  }

  spells
}

// `since` is the start of the spell that the client is in, if any.
type History { since: Int? = none, ended: List<Spell> = [] }

type Watch {
  ledger: Ledger,
  histories: List<History>,

  // The clients that have work and no shortfall, by priority. One that has moved on may still be
  // listed.
  even: Map<Int, List<Size>>,
}

// Makes a phase's changes, which clears the shortfall of any client that they leave without work.
fn Watch.enter(edit self, schedule: Schedule, priorities: Priorities, phase: Phase) {
  priorities.enter(schedule, phase, edit @ledger)
  for change in phase.changes {
    client = schedule.job(change.task).client
    match priorities.of(client, phase.span.start) {
      some(priority) => @list_if_even(client, priority)
      none => @clear(client, phase.span.start)
    }
  }
}

// Starts a spell for each client that isn't in one, and is about to earn without being served.
fn Watch.start_spells(edit self, priorities: Priorities, served: Size, now: Int) {
  top = @ledger.top()
  listed = @even.swap_remove(top) else return
  for client in listed {
    if client == served or priorities.of(client, now) != top { continue }
    edit history = @histories[client]
    history.since = history.since else now
  }
}

fn Watch.serve(edit self, priorities: Priorities, client: Size, span: Span) {
  caught_up = @ledger.catch_up_time(client, span)
  @ledger.serve(client, span)
  if caught_up is some(end) { @forgive(client, end, has_caught_up: true) }
  priority = priorities.of(client, span.start) else panic("a client that's served has work")
  @list_if_even(client, priority)
}

fn Watch.list_if_even(edit self, client: Size, priority: Int) {
  if @histories[client].since is none { @even.get_or_insert(priority, []).push(client) }
}

fn Watch.clear(edit self, client: Size, now: Int) {
  if @histories[client].since is not none { @forgive(client, now, has_caught_up: false) }
}

// Brings the client's lag to 0, and ends its spell if it's in one.
fn Watch.forgive(edit self, client: Size, end: Int, has_caught_up: Bool) {
  worst = @ledger.forgive(client, end)
  edit history = @histories[client]
  start = history.since.take() else return
  rise = Span { start, end: worst.at }
  history.ended.push(Spell { rise, peak: worst.amount, end, has_caught_up })
}
