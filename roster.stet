// Checks a trace's clients and tasks, and numbers them so that nothing later looks up a name.

import ./trace { Client, Problem, Task }

pub type Weight = Int where it >= 1

// A task with its client's index, and the priority that applies to it.
pub data Job { name: Text, client: Size, priority: Int }

pub type Roster {
  pub readonly client_names: List<Text>,
  pub readonly weights: List<Weight>,
  pub readonly jobs: List<Job>,
  job_indexes: Map<Text, Size>,
}

pub fn Roster.new(clients: [Client], tasks: [Task]) -> Roster {
  weights = checked_weights(clients)

  var client_indexes = Map<Text, Size>()
  for index, client in clients {
    if client_indexes.has(client.name) { fail Problem.duplicate_client(client.name) }
    client_indexes[client.name] = index
  }

  var jobs = List<Job>(), job_indexes = Map<Text, Size>()
  for index, task in tasks {
    if job_indexes.has(task.name) { fail Problem.duplicate_task(task.name) }
    client = client_indexes.get(task.client) else fail Problem.unknown_client(task.name)
    job_indexes[task.name] = index
    jobs.push(Job {
      name: task.name,
      client,
      priority: task.priority else clients[client].priority,
    })
  }

  Roster { client_names: clients.map(client => client.name), weights, jobs, job_indexes }
}

// Returns the index in `jobs` of the task with this name.
pub fn Roster.find_job(self, name: Str) -> Size? { @job_indexes.get(name) }

// The total has to fit an Int, since the ideal divides by the weight of any group of clients.
fn checked_weights(clients: [Client]) -> List<Weight> {
  var weights = List<Weight>(), total = 0
  for client in clients {
    weight = Weight.of(client.weight) else fail Problem.weight_not_positive(client.name)
    total = total.checked_add(weight) else fail Problem.weights_too_large
    weights.push(weight)
  }

  weights
}
