import system { FakeLog, FakeStdout }

test "the demo finds a lag, an idle gap and an inversion" {
  var stdout = FakeStdout.new()
  code = with Console = edit stdout, Log = FakeLog.new() { main() }
  expect code == 0
  expect stdout.out.utf8_lossy() == """
    Trace 0..100, with 95 ticks of service

    Worst lags
    client  worst lag  at  weight  entitled  served
    shop        26.67  40       2     48.00      28
    alerts      15.00  55       1     17.00       2

    Longest starvation
    client  ticks    when
    shop       62   0..62
    blog       20  70..90
    alerts     20  40..60

    Idle gaps
    when    ticks
    55..60      5

    Waits behind lower-priority work
    task            when  lower  idle  other client  own client  higher
    page-on-call  40..60     15     5             0           0       0

    shop was owed 48
    blog was owed 30
    alerts was owed 17
    page-on-call waited 40..55 behind thumbnails
    page-on-call waited 55..60 behind an idle worker

    """
}
