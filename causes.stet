// What a task can lose time to.

import ./span { Ticks }

// What the worker did while a task waited. Priorities are compared with the waiting task's.
pub data Causes {
  // It ran nothing.
  idle: Ticks = 0,

  // It ran a less urgent task, of any client.
  lower_priority: Ticks = 0,

  // It ran another client's task of the same priority.
  other_client: Ticks = 0,

  // It ran another of this client's tasks of the same priority.
  own_client: Ticks = 0,

  // It ran a more urgent task, of any client.
  higher_priority: Ticks = 0,
}

// The fields of `Causes`, one at a time.
pub type Cause = idle | lower_priority | other_client | own_client | higher_priority

pub spec fn ticks_of(causes: Causes, cause: Cause) -> Int {
  match cause {
    :idle => causes.idle
    :lower_priority => causes.lower_priority
    :other_client => causes.other_client
    :own_client => causes.own_client
    :higher_priority => causes.higher_priority
  }
}
