test "a task has its client's priority unless it gives its own" {
  roster = Roster(
    [Client { name: "ann" }, Client { name: "bob", priority: 4 }],
    [Task { name: "a", client: "bob" }, Task { name: "b", client: "bob", priority: -1 }],
  )

  expect roster.jobs.map(job => (job.client, job.priority)) == [(1, 4), (1, -1)]
  expect roster.find_job("b") == 1
  expect roster.find_job("ann") is none
}

test "names have to be unique, and a task's client has to be listed" {
  ann = Client { name: "ann" }
  task = Task { name: "a", client: "ann" }
  expect Roster([ann, ann], []) fails :duplicate_client("ann")
  expect Roster([ann], [task, task]) fails :duplicate_task("a")
  expect Roster([], [task]) fails :unknown_client("a")
}

test "a weight has to be positive" {
  ann = Client { name: "ann", weight: each(0, -1, Int.min_value()) }
  expect Roster([ann], []) fails :weight_not_positive("ann")
}

test "the weights may add up to the largest Int, and no more" {
  ann = Client { name: "ann", weight: Int.max_value() - 1 }
  expect Roster([ann, Client { name: "bob" }], []).weights.size == 2
  expect Roster([ann, Client { name: "bob", weight: 2 }], []) fails :weights_too_large
}
