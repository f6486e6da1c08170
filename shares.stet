// Runs a schedule through the ledger.

import sorted { SortedMap }
import ./ledger { Ledger, Share }
import ./schedule { Schedule, has_work }

// Returns each client's share, in the roster's order.
pub fn find_shares(schedule: Schedule) -> List<Share> {
  weights = schedule.roster.weights
  var ledger = Ledger(weights, schedule.span.start)
  var backlogs = List.filled_by(weights.size, _ => Backlog { counts: SortedMap.new() })

  for phase in schedule.phases {
    for change in phase.changes {
      if has_work(change.from) == has_work(change.to) { continue }
      job = schedule.job(change.task)
      edit backlog = backlogs[job.client]
      if has_work(change.to) { backlog.add(job.priority) } else { backlog.remove(job.priority) }
      ledger.set_priority(job.client, backlog.top_priority())
    }

    if phase.running is some(task) { ledger.serve(schedule.job(task).client, phase.span) }
  }

  List.filled_by(weights.size, client => ledger.share(client))
}

// How many of one client's tasks have work, at each priority.
type Backlog { counts: SortedMap<Int, Int> }

fn Backlog.add(edit self, priority: Int) { @counts.get_or_insert(priority, 0) += 1 }

fn Backlog.remove(edit self, priority: Int) {
  edit count = @counts.get(priority) else panic("a task is added before it's removed")
  count -= 1
  if count == 0 { _ = @counts.remove(priority) }
}

fn Backlog.top_priority(self) -> Int? { @counts.last()?.key }
