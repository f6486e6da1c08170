// Compares the rankings and the summary with plain versions of them. These start from a report's
// own lists, which model.tests checks.

import fairness {
  ClientReport, Fraction, Report, Span, Verdict, Wait, audit, check, summarize, summarize_verdict,
}
import random
import ./model { random_promise, wide_trace }

// Returns the items whose score is above 0, by picking the first of the highest again and again.
fn ranked<T: Copy + Owned>(items: [T], score: fn(T) -> Fraction) -> List<T> {
  var left = items.filter(item => score(item).compare(Fraction(0)) > 0), picked = List<T>()
  while not left.is_empty() {
    var best = 0
    for at, item in left {
      if score(item).compare(score(left[best])) > 0 { best = at }
    }

    picked.push(left.remove(best))
  }

  picked
}

fn by_lag(report: Report) -> List<ClientReport> {
  ranked(report.clients, client => client.worst_lag.amount)
}

fn by_starvation(report: Report) -> List<ClientReport> {
  ranked(report.clients, client => Fraction(client.longest_starvation?.length() else 0))
}

fn by_length(report: Report) -> List<Span> {
  ranked(report.idle_gaps, gap => Fraction(gap.end - gap.start))
}

fn by_inversion(report: Report) -> List<Wait> {
  ranked(report.waits, wait => Fraction(wait.causes.lower_priority))
}

test "a ranking has every finding, worst first, with ties in the report's order" (seed: u32) {
  report = audit(wide_trace(seed))
  expect report.worst_lags() == by_lag(report)
  expect report.worst_idle_gaps() == by_length(report)
  expect report.worst_inversions() == by_inversion(report)
}

fn table_lines(title: Str, headings: Str, rows: [Text], limit: Int) -> List<Text> {
  if rows.is_empty() { return ["{title}: none"] }
  var lines: List<Text> = [
    if limit < rows.size { "{title} ({limit} of {rows.size})" } else { "{title}" },
    headings,
  ]

  lines.extend(rows[..min(limit, rows.size)])
  lines
}

fn gap_line(gap: Span) -> Text { "{gap.start}..{gap.end} {gap.end - gap.start}" }

fn inversion_line(wait: Wait) -> Text {
  causes = wait.causes
  others = "{causes.idle} {causes.other_client} {causes.own_client} {causes.higher_priority}"
  "{wait.task} {wait.span.start}..{wait.span.end} {causes.lower_priority} {others}"
}

// Returns the summary's lines that aren't blank, with one space between columns.
fn expected_summary(report: Report, limit: Int) -> List<Text> {
  lags = by_lag(report).map(client => {
    worst = "{client.worst_lag.amount.to_fixed(2)} {client.worst_lag.at}"
    "{client.name} {worst} {client.weight} {client.entitlement.to_fixed(2)} {client.service}"
  })

  starved = by_starvation(report).map(client => {
    span = client.longest_starvation else panic("only starved clients are ranked")
    "{client.name} {span.end - span.start} {span.start}..{span.end}"
  })

  gaps = by_length(report).map(gap_line)
  inversions = by_inversion(report).map(inversion_line)

  service = report.clients.sum(client => client.service)
  unit = if service == 1 { "tick" } else { "ticks" }
  heading: List<Text> = ["Trace {report.span}, with {service} {unit} of service"]
  heading
    + table_lines("Worst lags", "client worst lag at weight entitled served", lags, limit)
    + table_lines("Longest starvation", "client ticks when", starved, limit)
    + table_lines("Idle gaps", "when ticks", gaps, limit)
    + table_lines(
      "Waits behind lower-priority work",
      "task when lower idle other client own client higher",
      inversions,
      limit,
    )
}

fn unpadded(text: Str) -> List<Text> {
  text.lines().filter(line => not line.is_blank()).map(line => line.words().list().join(" "))
}

test "a summary has the five worst rows of each table" (seed: u32) {
  report = audit(wide_trace(seed))
  expect unpadded(summarize(report)) == expected_summary(report, 5)
}

test "a summary has as many rows as it's asked for" (seed: u32) {
  report = audit(wide_trace(seed))
  for rows in [0, 1, 2, 4, 6, 1000] {
    expect unpadded(summarize(report, rows)) == expected_summary(report, rows)
  }
}

fn rounded_up(amount: Fraction) -> Text {
  numerator = amount.numerator.to_int() else panic("a small numerator")
  denominator = amount.denominator.to_int() else panic("a small denominator")
  hundredths = numerator.mul_div(100, denominator, :ceiling) else panic("a small amount")
  "{hundredths / 100}.{(hundredths % 100).zero_pad(2)}"
}

fn expected_text(verdict: Verdict, limit: Int) -> List<Text> {
  shortfalls = ranked(verdict.worst_shortfalls, worst => worst.amount)
    .map(worst => { "{worst.client} {rounded_up(worst.amount)}" })

  breaches = verdict.breaches.map(breach => {
    ending = if breach.caught_up is some(at) { "{at}" } else { "never" }
    "{breach.client} {rounded_up(breach.peak)} {breach.limit} {breach.span} {ending}"
  })

  heading: List<Text> = [if verdict.is_kept() { "Promise kept" } else { "Promise broken" }]
  heading
    + table_lines("Worst shortfalls", "client worst shortfall", shortfalls, limit)
    + table_lines("Shortfalls over the limit", "client peak limit when caught up", breaches, limit)
    + table_lines("Idle gaps over the limit", "when ticks", verdict.idle_gaps.map(gap_line), limit)
    + table_lines(
      "Waits behind lower-priority work over the limit",
      "task when lower idle other client own client higher",
      verdict.inversions.map(inversion_line),
      limit,
    )
}

test "a verdict's text has five rows of each table, or as many as it's asked for" (seed: u32) {
  var rng = random.new(seed)
  trace = wide_trace(seed)
  verdict = check(audit(trace), random_promise(edit rng, trace))
  expect unpadded(summarize_verdict(verdict)) == expected_text(verdict, 5)
  for rows in [0, 1, 1000] {
    expect unpadded(summarize_verdict(verdict, rows)) == expected_text(verdict, rows)
  }
}
