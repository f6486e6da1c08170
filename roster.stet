// Checks a trace's clients and tasks, and numbers them so that nothing later looks up a name.

import ./meaning { client_named, is_valid_roster, roster_has_problem, total_weight }
import ./trace { Client, Problem, Task }

pub type Weight = Int where it >= 1

// A task with its client's index, and the priority that applies to it.
pub data Job { name: Text, client: Size, priority: Int }

pub type Roster {
  pub readonly client_names: List<Text>,
  pub readonly weights: List<Weight>,
  pub readonly jobs: List<Job>,
  client_indexes: Map<Text, Size>,
  job_indexes: Map<Text, Size>,
}

// Returns true if this roster has just these clients and tasks, in their order.
pub spec fn Roster.lists(self, clients: [Client], tasks: [Task]) -> Bool {
  @client_names.size == clients.size
    and @weights.size == clients.size
    and @jobs.size == tasks.size
    and (every i, client in clients {
      @client_names[i] == client.name and @weights[i] == client.weight
    })
    and (every i, task in tasks { is_job_of(@jobs[i], task, clients) })
    and is_client_index(@client_indexes, clients)
    and is_task_index(@job_indexes, tasks)
}

spec fn is_job_of(job: Job, task: Task, clients: [Client]) -> Bool {
  job.name == task.name
    and job.client == client_named(clients, task.client)
    and job.client < clients.size
    and job.priority == (task.priority else clients[job.client].priority)
}

spec fn is_client_index(indexes: Map<Text, Size>, clients: [Client]) -> Bool {
  (every i, client in clients { indexes.get(client.name) == i })
    and every name, i in indexes { i < clients.size and clients[i].name == name }
}

spec fn is_task_index(indexes: Map<Text, Size>, tasks: [Task]) -> Bool {
  (every i, task in tasks { indexes.get(task.name) == i })
    and every name, i in indexes { i < tasks.size and tasks[i].name == name }
}

pub fn Roster.new(clients: [Client], tasks: [Task]) -> Roster {
  claim if succeeds {
    is_valid_roster(clients, tasks) and result.lists(clients, tasks)
  }

  claim if fails problem { roster_has_problem(clients, tasks, problem) }

  weights = checked_weights(clients)

  var client_indexes = Map<Text, Size>()
  for index, client in clients {
    invariant every i in 0..index { client_indexes.get(clients[i].name) == i }
    invariant every name, i in client_indexes { i < index and clients[i].name == name }

    if client_indexes.has(client.name) { fail Problem.duplicate_client(client.name) }
    client_indexes[client.name] = index
  }

  var jobs = List<Job>(), job_indexes = Map<Text, Size>()
  for index, task in tasks {
    invariant jobs.size == index and every i, job in jobs { is_job_of(job, tasks[i], clients) }
    invariant every i in 0..index { job_indexes.get(tasks[i].name) == i }
    invariant every name, i in job_indexes { i < index and tasks[i].name == name }

    if job_indexes.has(task.name) { fail Problem.duplicate_task(task.name) }
    client = client_indexes.get(task.client) else fail Problem.unknown_client(task.name)
    job_indexes[task.name] = index
    jobs.push(Job {
      name: task.name,
      client,
      priority: task.priority else clients[client].priority,
    })
  }

  client_names = clients.map(client => client.name)
  Roster { client_names, weights, jobs, client_indexes, job_indexes }
}

// Returns the index of the client with this name.
pub fn Roster.find_client(self, name: Str) -> Size? { @client_indexes.get(name) }

// Returns the index in `jobs` of the task with this name.
pub fn Roster.find_job(self, name: Str) -> Size? { @job_indexes.get(name) }

// The total has to fit an Int, since the ideal divides by the weight of any group of clients.
fn checked_weights(clients: [Client]) -> List<Weight> {
  claim if succeeds {
    result.size == clients.size
      and total_weight(clients) <= Int.max_value()
      and every i, client in clients { result[i] == client.weight }
  }

  claim if fails problem { roster_has_problem(clients, [], problem) }

  var weights = List<Weight>(), total = 0
  for client in clients {
    weight = Weight.of(client.weight) else fail Problem.weight_not_positive(client.name)
    total = total.checked_add(weight) else fail Problem.weights_too_large
    weights.push(weight)
  }

  weights
}
