// Audits and checks traces within limits on CPU time and memory.

import fairness { Breach, Gain, Promise, Report, Trace, Verdict }
import tasks

pub data Budget { cpu: Duration, megabytes: Size }

// Returns what `work` does, and panics if that takes more than the budget.
pub fn Budget.spend<T: Copy + Owned>(self, what: Str, work: concurrent fn() -> T) -> T {
  limits = tasks.Limits { cpu: :total(@cpu), memory: @megabytes << 20 }
  start = Clock.monotonic()
  done = tasks.isolated(limits, work) catch tasks.StopReport(stop) { panic("{what}: {stop}") }
  Console.print("{what}: {Clock.monotonic() - start} of {@cpu}")
  done
}

pub fn audit(trace: Trace) -> Report {
  fairness.audit(trace) catch problem { panic("{problem}") }
}

pub fn check(report: Report, promise: Promise) -> Verdict {
  fairness.check(report, promise) catch refusal { panic("{refusal}") }
}

pub fn explain(verdict: Verdict, breach: Breach) -> List<Gain> {
  verdict.explain(breach) catch unknown { panic("{unknown}") }
}

// Returns a trace's report, and its verdict for a shortfall limit of 0.
pub fn audit_and_check(trace: Trace) -> (Report, Verdict) {
  report = audit(trace)
  verdict = check(report, Promise { shortfall: 0 })
  (report, verdict)
}

pub fn insist(what: Str, is_right: Bool) {
  if not is_right { panic("wrong answer for {what}") }
}

// Returns what `work` does, and how long it took.
pub fn timed<T: Owned>(work: fn() -> T) -> (T, Duration) {
  start = Clock.monotonic()
  done = work()
  (done, Clock.monotonic() - start)
}
