// Asks the package for answers, and panics if it refuses or one is wrong.

import fairness { Breach, Fraction, Gain, Promise, Report, Trace, Verdict }

pub const strictest = Promise { shortfall: 0, idle_gap: 0, lower_priority: 0 }

pub fn audit(trace: Trace) -> Report {
  fairness.audit(trace) catch problem { panic("{problem}") }
}

pub fn check(report: Report, promise: Promise) -> Verdict {
  fairness.check(report, promise) catch refusal { panic("{refusal}") }
}

pub fn explain(verdict: Verdict, breach: Breach) -> List<Gain> {
  verdict.explain(breach) catch unknown { panic("{unknown}") }
}

// Returns a trace's report, and its verdict for a shortfall limit of 0.
pub fn audit_and_check(trace: Trace) -> (Report, Verdict) {
  report = audit(trace)
  verdict = check(report, Promise { shortfall: 0 })
  (report, verdict)
}

pub fn insist(what: Str, is_right: Bool) {
  if not is_right { panic("wrong answer for {what}") }
}

pub fn insist_on_explanation(verdict: Verdict, breach: Breach) {
  var total = Fraction(0)
  for gain in explain(verdict, breach) { total = total.add(gain.amount) }
  insist("the breach of {breach.client} at {breach.span}", total == breach.peak)
}
