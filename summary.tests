import ./schedule { Schedule }
import ./tests/helpers { among_equals }

test "a schedule with nothing wrong says so" {
  report = Report(Schedule(among_equals("0 a ready, 0 a running, 1 a finished")))
  expect summarize(report, 5).lines().filter(line => not line.is_blank()) == [
    "Trace 0..1, with 1 tick of service",
    "Worst lags: none",
    "Longest starvation: none",
    "Idle gaps: none",
    "Waits behind lower-priority work: none",
  ]
}

test "a table that's cut short keeps the worst rows, and says how many there are" {
  report = Report(Schedule(among_equals("0 a ready, 1 a running, 2 a ready", end: 9)))
  expect summarize(report, 1).contains("Idle gaps (1 of 2)\nwhen  ticks\n2..9      7\n\n")
}
