// Finds the priority that a client competes at, as its tasks come and go.

part proofs/backlog

import sorted { SortedMap }
import ./meaning { has_work_in, owner_of, priority_of }
import ./schedule { Change, has_work }
import ./trace { State, Trace }

// How many of one client's tasks have work, at each priority.
pub type Backlog { counts: SortedMap<Int, Int> }
  claim @counts.is_valid()
  claim every priority: Int {
    if @counts.get(priority) is some(count) { count > 0 }
  }

pub spec fn Backlog.count(self, priority: Int) -> Int { @counts.get(priority) else 0 }

pub fn Backlog.new() -> Backlog {
  claim every priority: Int { result.count(priority) == 0 }

  Backlog { counts: SortedMap.new() }
}

pub fn Backlog.add(edit self, priority: Int) {
  claim every other: Int {
    @count(other) == (old self).count(other) + Int(other == priority)
  }

  @counts.get_or_insert(priority, 0) += 1
}

pub fn Backlog.remove(edit self, priority: Int) {
  claim every other: Int {
    @count(other) == (old self).count(other) - Int(other == priority)
  }

  edit count = @counts.get(priority) else panic("a task is added before it's removed")
  count -= 1
  if count == 0 { _ = @counts.remove(priority) }
}

pub fn Backlog.top_priority(self) -> Int? {
  claim @has_top(result)

  @counts.last()?.key
}
