// What a caller supplies: a recorded schedule, and the reasons that one can be refused.

// Someone who is owed a share of the worker. A larger priority is more urgent.
pub data Client { name: Text, weight: Int = 1, priority: Int = 0 }

// A piece of a client's work. It has its client's priority, unless it gives its own.
pub data Task { name: Text, client: Text, priority: Int? = none }

// What a task is doing. A `ready` task is waiting for the worker. Every task starts out `blocked`.
pub type State = ready | running | blocked | finished

// From the time `at`, the task is in this state. Times are whole ticks, of any unit and origin.
pub data Event { at: Int, task: Text, state: State }

// The events are in order of time. The recording stops at `end`, or else at the last event.
pub data Trace { clients: List<Client>, tasks: List<Task>, events: List<Event>, end: Int? = none }

// Why a trace can't be audited. An `event` is an index into the trace's events.
pub type Problem =
  | duplicate_client(client: Text)
  | weight_not_positive(client: Text)
  | weights_too_large
  | duplicate_task(task: Text)
  | unknown_client(task: Text)
  | unknown_task(event: Int)
  | out_of_order(event: Int)
  | ran_while_blocked(event: Int)
  | after_finish(event: Int)
  | ends_before_last_event
  | too_long

Problem is Shown {
  fn text(self) -> Text {
    match self {
      :duplicate_client(client) => "two clients are named {client}"
      :weight_not_positive(client) => "client {client} needs a weight of at least 1"
      :weights_too_large => "the weights add up to more than {Int.max_value()}"
      :duplicate_task(task) => "two tasks are named {task}"
      :unknown_client(task) => "task {task} belongs to a client that isn't listed"
      :unknown_task(event) => "events[{event}] is about a task that isn't listed"
      :out_of_order(event) => "events[{event}] is earlier than the event before it"
      :ran_while_blocked(event) => "events[{event}] runs a task that hasn't become ready"
      :after_finish(event) => "events[{event}] is about a task that has already finished"
      :ends_before_last_event => "the trace's end is earlier than its last event"
      :too_long => "the trace lasts more than {Int.max_value()} ticks"
    }
  }
}
