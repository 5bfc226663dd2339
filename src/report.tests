import time
import ./answer { Answer }
import ./latencies { nearest_rank }
import ./ledger { Deadline }
import ./timetable_file

// A hundred requests are due a second apart. Request n takes n + 1 ms, unless it's never answered.
fn finished_run(answered: Int) -> Ledger {
  var ledger = Ledger.new(timetable_file.parse("100s 1"), 1, 500ms)
  for number in 0..100 {
    _ = ledger.next(number * 1s + 25us)
    if number < answered {
      ledger.settle(
        number,
        Answer { status: if number < 3 { 503 } else { 200 } },
        number * 1s + (number + 1) * 1ms,
      )
    } else {
      ledger.settle(number, none, number * 1s + 500ms)
    }
  }

  ledger
}

test "the report has counts, percentiles and statuses" {
  expect text(finished_run(answered: 90)) == """
    Outcome    requests
    completed        90
    dropped           0
    expired          10
    canceled          0
    all due         100

    Response time  of completed  of all due
    p50               45.000 ms   50.000 ms
    p90               81.000 ms   90.000 ms
    p99               90.000 ms           -
    p99.9             90.000 ms           -
    max               90.000 ms           -

    Status  responses
    200            87
    503             3

    The driver was at most 0.025 ms behind the timetable.

    """
}

test "with no responses there are no times or statuses" {
  report = text(finished_run(answered: 0))
  expect report.contains("p50                       -           -\n")
  expect not report.contains("Status")
}

test "failed attempts are counted by their reason" {
  var ledger = finished_run(answered: 0)
  for reason in ["reset", "refused", "reset"] { ledger.note_failure(reason) }
  expect text(ledger).contains("""
    Failed connection  attempts
    refused                   1
    reset                     2
    """)
}

test "responses that were too large come between the statuses and the failed connections" {
  var ledger = finished_run(answered: 90)
  ledger.note_failure("reset")
  for status in [u16(503), 200, 503] { ledger.note_too_large(status) }
  expect text(ledger).contains("""
    Status  responses
    200            87
    503             3

    Too large to read  responses
    200                        1
    503                        2

    Failed connection  attempts
    """)
}

test "busy responses come just after the statuses, or where those would be" {
  answered = each(0, 90)
  var ledger = finished_run(answered)
  expect not text(ledger).contains("Busy")
  ledger.note_too_large(200)
  for status in [u16(503), 429, 503] { ledger.note_busy(status) }
  [.., before, busy, too_large, _] = text(ledger).split_text("\n\n").list() else panic("too short")
  expect before.starts_with(if answered > 0 { "Status" } else { "Response time" })
  expect too_large.starts_with("Too large to read")
  expect busy == """
    Busy  responses
    429           1
    503           2
    """
}

test "responses that were broken off come just after the busy ones, or where those would be" {
  var ledger = Ledger.new(timetable_file.parse("1s 1"), 1, 1s)
  _ = ledger.next(0s)
  ledger.settle(0, Answer { status: 200, is_broken_off: true }, 1ms)
  ledger.note_too_large(200)
  was_busy = each(false, true)
  if was_busy { ledger.note_busy(503) }
  [.., before, broken, too_large, _] =
    text(ledger).split_text("\n\n").list() else panic("too short")
  expect before.starts_with(if was_busy { "Busy" } else { "Status" })
  expect too_large.starts_with("Too large to read")
  expect broken == """
    Broken off  responses
    200                 1
    """
}

test "a run that's interrupted before anything is due still has a report" {
  var ledger = Ledger.new(timetable_file.parse("5s 0\n1s 7"), 1, 1s)
  ledger.stop(2s)
  expect text(ledger) == """
    Interrupted at 2000.000 ms, before 7 more came due.

    Outcome    requests
    completed         0
    dropped           0
    expired           0
    canceled          0
    all due           0

    The driver was at most 0.000 ms behind the timetable.

    """
}

// Of 2000 requests, 1990 are answered. They take 1 to 1990 ms, with the slowest first.
test "each percentile has its own rank, and all that weren't completed rank last" {
  var ledger = Ledger.new(timetable_file.parse("20000s 0.1"), 1, 1h)
  for number in 0..1990 {
    _ = ledger.next(number * 10s)
    ledger.settle(number, Answer { status: 200 }, number * 10s + (1990 - number) * 1ms)
  }

  _ = ledger.next(19_900s)
  _ = ledger.next(19_920s)
  ledger.settle(1990, none, 19_900s + 1h)
  ledger.stop(19_950s + 1h)
  expect text(ledger).contains("""
    completed      1990
    dropped           2
    expired           4
    canceled          4
    all due        2000

    Response time  of completed   of all due
    p50              995.000 ms  1000.000 ms
    p90             1791.000 ms  1800.000 ms
    p99             1971.000 ms  1980.000 ms
    p99.9           1989.000 ms            -
    max             1990.000 ms            -
    """)
}

test "a time is printed to the microsecond" (taken: Deadline) {
  expect time.parse_duration(milliseconds(taken).replace(" ", "")) == taken
}

expect Percentile.all.map(it => nearest_rank(it.share, 2000)) == [1000, 1800, 1980, 1998, 2000]
expect Percentile.all.all(it => nearest_rank(it.share, 1) == 1)
