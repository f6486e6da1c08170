// Audits a recorded schedule against an ideal weighted sharing of the same work.

pub module

import ./breaches { are_breaches, are_ranked }
import ./causes
import ./explanation
import ./fraction
import ./ideal { parts_per_tick }
import ./meaning { are_idle_gaps, end_of, has_problem, is_earliest, is_well_formed, start_of }
import ./peak
import ./promise
import ./report { adds_up, are_clients }
import ./schedule { Schedule }
import ./span
import ./summary
import ./timeline
import ./trace
import ./verdict { are_worst_shortfalls, keeps }
import ./waits { are_waits }

// What goes in.
pub type Trace = trace.Trace
pub type Client = trace.Client
pub type Task = trace.Task
pub type Event = trace.Event
pub type State = trace.State
pub type Promise = promise.Promise
pub type ClientLimit = promise.ClientLimit

// What comes out.
pub type Problem = trace.Problem
pub type UnknownWait = report.UnknownWait
pub type Report = report.Report
pub type ClientReport = report.ClientReport
pub type StatementLine = report.StatementLine
pub type Peak = peak.Peak
pub type Wait = waits.Wait
pub type Causes = causes.Causes
pub type Delay = timeline.Delay
pub type Cause = causes.Cause
pub type Fraction = fraction.Fraction
pub type Span = span.Span
pub type Ticks = span.Ticks
pub type BadPromise = promise.BadPromise
pub type Verdict = verdict.Verdict
pub type Shortfall = verdict.Shortfall
pub type Breach = breaches.Breach
pub type Gain = explanation.Gain
pub type UnknownBreach = explanation.UnknownBreach

// Compares a trace with the ideal. It fails only if the trace is malformed, and an unfair schedule
// gets a report like any other.
pub fn audit(recorded: Trace) -> Report fails Problem {
  // A trace is refused just if it's malformed, and what the refusal says of it is true.
  claim succeeds == is_well_formed(recorded)
  claim if fails problem {
    has_problem(recorded, problem) and is_earliest(recorded, problem)
  }

  claim if succeeds {
    result.trace() == recorded
      and result.span.start == start_of(recorded)
      and result.span.end == end_of(recorded)
  }

  // Each client's amounts are those of the ideal, and the entitlements add up to the service.
  claim if succeeds { are_clients(recorded, result.clients) }
  claim if succeeds { adds_up(result.clients, parts_per_tick(recorded)) }

  // Every wait and idle gap is reported, once, and each tick of a wait has its true cause.
  claim if succeeds { are_waits(recorded, result.waits) }
  claim if succeeds { are_idle_gaps(recorded, result.idle_gaps) }

  Report(Schedule(recorded))
}

// Returns a report as text: its worst lags, starvation, idle gaps and waits behind lower-priority
// work, with at most `rows` of each.
pub fn summarize(found: Report, rows: Size = 5) -> Text { summary.summarize(found, rows) }

// Checks an audited trace against a promise. It fails only if the promise is malformed, and a
// broken one gets a verdict like any other.
pub fn check(found: Report, promised: Promise) -> Verdict fails BadPromise {
  spec recorded = found.trace()

  // A promise is refused just if it's malformed, and what the refusal says of it is true.
  claim succeeds == promised.is_well_formed(recorded.clients)
  claim if fails fault { promised.has_fault(recorded.clients, fault) }

  claim if succeeds {
    result.trace() == recorded and are_worst_shortfalls(recorded, result.worst_shortfalls)
  }

  // It's kept just if nothing breaks it, and everything that does is listed once.
  claim if succeeds { result.is_kept() == keeps(found, promised) }
  claim if succeeds {
    are_breaches(recorded, promised, result.breaches) and result.has_delays_of(found, promised)
  }

  claim if succeeds { are_ranked(recorded, result.breaches) }

  Verdict(found, promised)
}

// Returns a verdict as text: whether the promise was kept, the worst shortfalls, and the breaches,
// idle gaps and waits that broke it, with at most `rows` of each.
pub fn summarize_verdict(given: Verdict, rows: Size = 5) -> Text {
  summary.summarize_verdict(given, rows)
}
