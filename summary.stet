// Writes a report or a verdict as text, for a person to read.

import unicode { Align, format_table }
import ./breaches { Breach }
import ./report { ClientReport, Report }
import ./span { Span }
import ./verdict { Verdict }
import ./waits { Wait }

const gap_headings: List<Text> = ["when", "ticks"]

const inversion_headings: List<Text> = [
  "task", "when", "lower", "idle", "other client", "own client", "higher",
]

// Returns tables of the worst lags, starvation, idle gaps and waits behind lower-priority work,
// with at most `rows` of each. Fractions are rounded to two places.
pub fn summarize(report: Report, rows: Size) -> Text {
  sections = [
    "Trace {report.span}, with {report.service().with_noun("tick", "ticks")} of service\n",
    section(
      "Worst lags",
      ["client", "worst lag", "at", "weight", "entitled", "served"],
      report.worst_lags().map(lag_row),
      rows,
    ),
    section("Longest starvation", ["client", "ticks", "when"], starvation_rows(report), rows),
    section("Idle gaps", gap_headings, report.worst_idle_gaps().map(gap_row), rows),
    section(
      "Waits behind lower-priority work",
      inversion_headings,
      report.worst_inversions().map(inversion_row),
      rows,
    ),
  ]

  sections.join("\n")
}

// Returns whether the promise was kept, and tables of the worst shortfalls and of what broke it,
// with at most `rows` of each. Shortfalls are rounded up, so that no breach looks equal to its
// limit.
pub fn summarize_verdict(verdict: Verdict, rows: Size) -> Text {
  sections: List<Text> = [
    if verdict.is_kept() { "Promise kept\n" } else { "Promise broken\n" },
    section("Worst shortfalls", ["client", "worst shortfall"], shortfall_rows(verdict), rows),
    section(
      "Shortfalls over the limit",
      ["client", "peak", "limit", "when", "caught up"],
      verdict.breaches.map(breach_row),
      rows,
    ),
    section("Idle gaps over the limit", gap_headings, verdict.idle_gaps.map(gap_row), rows),
    section(
      "Waits behind lower-priority work over the limit",
      inversion_headings,
      verdict.inversions.map(inversion_row),
      rows,
    ),
  ]

  sections.join("\n")
}

fn section(title: Str, headings: [Text], rows: [List<Text>], limit: Size) -> Text {
  if rows.is_empty() { return "{title}: none\n" }

  shown = rows.first_items(limit)
  count = if shown.size < rows.size { " ({shown.size} of {rows.size})" } else { "" }
  var cells: List<List<Text>> = [copy headings]
  cells.extend(shown)
  alignments = List.filled_by(headings.size, i => if i == 0 { Align.left } else { Align.right })
  "{title}{count}\n{format_table(cells, alignments)}"
}

fn lag_row(client: ClientReport) -> List<Text> {
  [
    client.name,
    client.worst_lag.amount.to_fixed(2),
    "{client.worst_lag.at}",
    "{client.weight}",
    client.entitlement.to_fixed(2),
    "{client.service}",
  ]
}

fn starvation_rows(report: Report) -> List<List<Text>> {
  var starved = List<(Text, Span)>()
  for client in report.clients {
    if client.longest_starvation is some(span) { starved.push((client.name, span)) }
  }

  starved.sort_by(((_, span)) => -span.length())
  starved.map(((name, span)) => [name, "{span.length()}", "{span}"])
}

fn shortfall_rows(verdict: Verdict) -> List<List<Text>> {
  var behind = verdict.worst_shortfalls.filter(worst => not worst.amount.is_zero())
  behind.sort_with((a, b) => a.amount.compare(b.amount) > 0)
  behind.map(worst => [worst.client, worst.amount.to_fixed(2, :ceiling)])
}

fn breach_row(breach: Breach) -> List<Text> {
  [
    breach.client,
    breach.peak.to_fixed(2, :ceiling),
    "{breach.limit}",
    "{breach.span}",
    breach.caught_up.map(at => "{at}") else "never",
  ]
}

fn gap_row(gap: Span) -> List<Text> { ["{gap}", "{gap.length()}"] }

fn inversion_row(wait: Wait) -> List<Text> {
  causes = wait.causes
  [
    wait.task,
    "{wait.span}",
    "{causes.lower_priority}",
    "{causes.idle}",
    "{causes.other_client}",
    "{causes.own_client}",
    "{causes.higher_priority}",
  ]
}
