// Writes a report as text, for a person to read.

import unicode { Align, format_table }
import ./report { ClientReport, Report }
import ./span { Span }
import ./waits { Wait }

// Returns tables of the worst lags, starvation, idle gaps and waits behind lower-priority work,
// with at most `rows` of each. Fractions are rounded to two places.
pub fn summarize(report: Report, rows: Size) -> Text {
  sections = [
    "Trace {report.span}, with {report.service().with_noun("tick", "ticks")} of service\n",
    section(
      "Worst lags",
      ["client", "worst lag", "at", "weight", "entitled", "served"],
      report.worst_lags().map(lag_row),
      rows,
    ),
    section("Longest starvation", ["client", "ticks", "when"], starvation_rows(report), rows),
    section("Idle gaps", ["when", "ticks"], report.worst_idle_gaps().map(gap_row), rows),
    section(
      "Waits behind lower-priority work",
      ["task", "when", "lower", "idle", "other client", "own client", "higher"],
      report.worst_inversions().map(inversion_row),
      rows,
    ),
  ]

  sections.join("\n")
}

fn section(title: Str, headings: [Text], rows: [List<Text>], limit: Size) -> Text {
  if rows.is_empty() { return "{title}: none\n" }

  shown = rows.first_items(limit)
  count = if shown.size < rows.size { " ({shown.size} of {rows.size})" } else { "" }
  var cells: List<List<Text>> = [copy headings]
  cells.extend(shown)
  alignments = List.filled_by(headings.size, i => if i == 0 { Align.left } else { Align.right })
  "{title}{count}\n{format_table(cells, alignments)}"
}

fn lag_row(client: ClientReport) -> List<Text> {
  [
    client.name,
    client.worst_lag.amount.to_fixed(2),
    "{client.worst_lag.at}",
    "{client.weight}",
    client.entitlement.to_fixed(2),
    "{client.service}",
  ]
}

fn starvation_rows(report: Report) -> List<List<Text>> {
  var starved = List<(Text, Span)>()
  for client in report.clients {
    if client.longest_starvation is some(span) { starved.push((client.name, span)) }
  }

  starved.sort_by(((_, span)) => -span.length())
  starved.map(((name, span)) => [name, "{span.length()}", "{span}"])
}

fn gap_row(gap: Span) -> List<Text> { ["{gap}", "{gap.length()}"] }

fn inversion_row(wait: Wait) -> List<Text> {
  causes = wait.causes
  [
    wait.task,
    "{wait.span}",
    "{causes.lower_priority}",
    "{causes.idle}",
    "{causes.other_client}",
    "{causes.own_client}",
    "{causes.higher_priority}",
  ]
}
