// Asks a report about each of its many waits, which has to take time in proportion to their number.

import fairness { Report, Trace, Wait }
import ./support/answers { audit, insist }
import ./support/budget { Budget }
import ./support/recorder { Recorder }

const crowd_size = 200_000

// Everything that a caller may ask a report again and again, once for each of its findings.
type Question = client | unlisted_client | service | explanation

// Tasks that each wait for one tick, behind a task that runs throughout unless the worker idles.
// `at_once` of them begin to wait at each instant, and `explain` has to find each among those.
data Crowd { clients: Size, at_once: Size, is_worker_idle: Bool = false }

const crowds: List<Crowd> = [
  Crowd { clients: 1, at_once: 1 },
  Crowd { clients: 1, at_once: crowd_size, is_worker_idle: true },
  Crowd { clients: crowd_size, at_once: 1 },
  Crowd { clients: crowd_size, at_once: crowd_size },
]

fn Crowd.trace(self) -> Trace {
  var recorder = Recorder()
  clients = recorder.clients("c", @clients)
  waiters = recorder.tasks("t", crowd_size, clients)
  if not @is_worker_idle {
    recorder.set_all(clients[..1], :ready)
    recorder.set_all(clients[..1], :running)
  }

  for group in waiters.chunks(@at_once) {
    recorder.set_all(group, :ready)
    recorder.pause(1)
    recorder.set_all(group, :finished)
  }

  recorder.trace
}

fn Crowd.is_answered_right(self, report: Report, question: Question, wait: Wait) -> Bool {
  match question {
    :client => report.client(wait.client)?.weight == 1
    :unlisted_client => report.client(wait.task) is none
    :service => report.service() == if @is_worker_idle { 0 } else { crowd_size / @at_once }
    :explanation => (report.explain(wait).size catch unknown { panic("{unknown}") }) == 1
  }
}

fn main() {
  for crowd in crowds {
    // Asking two copies in turn stops the optimizer from moving a call out of the loop.
    reports = List.filled(2, audit(crowd.trace()))
    waits = reports[0].waits
    insist("the waits of {crowd}", waits.size == crowd_size)
    for question in Question.all {
      what = "{question.name} in {crowd}"
      Budget.linear(waits.size).spend(what, () => {
        for at, wait in waits {
          insist(what, crowd.is_answered_right(reports[at % 2], question, wait))
        }
      })
    }
  }
}
