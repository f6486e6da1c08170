// Keeps who was sharing in each phase, so that a replay can leave out the other clients.
//
// A list for each phase could take memory in proportion to the square of the trace's size. So
// phases share a roll, which has the clients that were at one priority when it was drawn up, and
// those that have come since. It's replaced before many of them have come or gone.

part proofs/sharers

import sorted { SortedMap }
import ./ideal { is_sharing, priority_at }
import ./meaning { states_at }
import ./moves { Move, priority_after }
import ./priorities { Priorities, top_priority_shares }
import ./schedule { Schedule, reached }
import ./trace { Trace }

// A roll lasts for this many moves, and one more for every two clients that it begins with.
const free_moves = 4

// A phase's roll may have repeats and other clients, but is at most a few times as long as it need
// be.
pub data Sharers { rolls: List<List<Size>>, roll_of_phase: List<Size> }

// Returns true if each phase's roll has all of the clients that were sharing in it.
pub spec fn Sharers.are_of(self, schedule: Schedule) -> Bool {
  @roll_of_phase.size == schedule.phases.size
    and are_rolls_of(schedule, @rolls, @roll_of_phase)
    and are_below(@rolls, schedule.trace.clients.size)
}

pub spec fn has_sharers(clients: [Size], trace: Trace, tick: Int) -> Bool {
  every client in 0..trace.clients.size {
    if is_sharing(trace, states_at(trace, tick), client) { clients.has(client) }
  }
}

pub fn Sharers.new(schedule: Schedule, priorities: Priorities) -> Sharers {
  spec trace = schedule.trace
  proved require priorities.are_of(trace)
  claim result.are_of(schedule)

  var register = Register(schedule.roster.weights.size), roll_of_phase = List<Size>()
  var moves = List<Move>()
  for at, phase in schedule.phases {
    spec now = reached(schedule.phases, at, schedule.span.start)

    invariant register.is_right_at(trace, now - 1)
    invariant roll_of_phase.size == at and are_rolls_of(schedule, register.rolls, roll_of_phase)

    priorities.look_up_moves(schedule, phase, edit moves)
    for done, move in moves {
      invariant are_rolls_of(schedule, register.rolls, roll_of_phase)
      invariant register.priorities.size == trace.clients.size
      invariant every client, priority in register.priorities {
        priority == priority_after(moves[..done], client, priority_at(trace, client, now - 1))
      }

      register.set_priority(move.client, move.priority)
    }

    proof top_priority_shares(trace, now)
    roll_of_phase.push(register.top_roll())
  }

  Sharers { rolls: register.rolls, roll_of_phase }
}

// The clients at one priority, and their roll if they have one, which lasts for `moves_left` more.
type Level { members: Set<Size> = Set(), roll: Size? = none, moves_left: Size = 0 }

fn Level.count_move(edit self) {
  if @moves_left == 0 { @roll = none } else { @moves_left -= 1 }
}

// Who is at each priority, as a schedule is replayed. The first roll is for when nobody has work.
type Register { priorities: List<Int?>, levels: SortedMap<Int, Level>, rolls: List<List<Size>> }
  claim @levels.is_valid() and @rolls.size > 0 and are_below(@rolls, @priorities.size)
  claim every client, own in @priorities {
    if own is some(priority) {
      @levels.get(priority) is some(level) and level.members.has(client)
    }
  }
  claim every priority: Int {
    if @levels.get(priority) is some(level) { level.is_right(priority, @priorities, @rolls) }
  }

fn Register.new(client_count: Size) -> Register {
  Register { priorities: List.filled(client_count, none), levels: SortedMap.new(), rolls: [[]] }
}

fn Register.set_priority(edit self, client: Size, priority: Int?) {
  claim @priorities == (old @priorities).with_item_at(client, priority)
  claim have_grown(old @rolls, @rolls)

  if @priorities[client] == priority { return }
  @leave(client)
  if priority is some(joined) { @join(client, joined) }
}

fn Register.leave(edit self, client: Size) {
  claim @priorities == (old @priorities).with_item_at(client, none) and @rolls == old @rolls

  priority = @priorities[client].take() else return
  edit level = @levels.get(priority) else panic("a client with work is at some level")
  _ = level.members.swap_remove(client)
  level.count_move()
  if level.members.is_empty() { _ = @levels.remove(priority) }
}

fn Register.join(edit self, client: Size, priority: Int) {
  proved require client < @priorities.size and @priorities[client] is none
  claim @priorities == (old @priorities).with_item_at(client, priority)
  claim have_grown(old @rolls, @rolls)

  @priorities[client] = priority
  edit level = @levels.get_or_insert(priority, Level {})
  level.members.add(client)
  level.count_move()
  if level.roll is some(roll) { @rolls[roll].push(client) }
}

// Returns the roll of the highest priority at which a client has work.
fn Register.top_roll(edit self) -> Size {
  claim @priorities == old @priorities and have_grown(old @rolls, @rolls) and result < @rolls.size
  claim every client, own in @priorities {
    if own is some(priority) and is_highest(priority, @priorities) { @rolls[result].has(client) }
  }

  top = @levels.last()?.key else return 0
  edit level = @levels.get(top) else panic("the last key has a level")
  if level.roll is some(roll) { return roll }

  level.roll = @rolls.size
  level.moves_left = free_moves + level.members.size / 2
  @rolls.push(level.members.keys())
  @rolls.size - 1
}
