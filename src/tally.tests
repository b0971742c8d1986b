test "the report adds up the pauses, and keeps the largest overshoot" {
  start = Clock.monotonic()
  var tally = Tally.new(1000, start)
  steps: List<(Duration, ByteCount, Bool)> = [
    (1s, 900, true),
    (2s, 3048, true),
    (3.5s, 400, false),
    (7s, 1200, true),
    (10s, 1100, false),
  ]
  for (time, backlog, is_stopped) in steps {
    tally.note_backlog(backlog)
    tally.note_flow(Flow { produced: 5, drained: 2 })
    tally.note_state(start + time, is_stopped)
  }

  expect tally.report() == [
    "time lost: 5.50 s of 10.00 s, in 2 pauses",
    "largest overshoot: 2048 bytes (2.0 KiB)",
    "peak backlog: 3048 bytes (2.9 KiB)",
    "final backlog: 1100 bytes (1.0 KiB)",
    "produced: 25 bytes (25 B)",
    "drained: 10 bytes (10 B)",
  ]
}
