import ./slice { Share, Target }
import ./timetable_file

fn ledger_for(text: Str, cap: Cap = 100, deadline: Deadline = 1s) -> Ledger {
  Ledger.new(timetable_file.parse(text), cap, deadline)
}

test "a request is sent when it's due, whether or not the last one was answered" {
  var ledger = ledger_for("1s 2")
  expect ledger.next(0s) == :send(Request { number: 0, due: 0s, expires: 1s })
  expect ledger.next(499_999us) == :wait_until(500ms)
  expect ledger.next(500ms) == :send(Request { number: 1, due: 500ms, expires: 1500ms })
  expect ledger.next(500ms) == :finished
}

test "a request that's sent late is still timed from when it was due" {
  var ledger = ledger_for("1s 1")
  expect ledger.next(300ms) == :send(Request { number: 0, due: 0s, expires: 1s })
  ledger.settle(0, Answer { status: 503 }, 310ms)
  expect ledger.completed == 1 and ledger.responses.completed.by_status.get(503) == 1
  expect ledger.latencies.slowest == 310ms and ledger.worst_lag == 300ms
}

test "the worst lag is kept when the driver catches up" {
  var ledger = ledger_for("3s 1")
  for now in [300ms, 1010ms] { expect ledger.next(now) is :send(_) }
  ledger.stop(2020ms)
  expect ledger.worst_lag == 300ms
}

test "requests are dropped while the cap is reached, and sent again once there's room" {
  var ledger = ledger_for("1s 10", cap: 1)
  expect ledger.next(0s) is :send(_)
  expect ledger.next(250ms) == :wait_until(300ms) and ledger.dropped == 2
  ledger.settle(0, Answer { status: 200 }, 260ms)
  expect ledger.next(300ms) is :send(Request { number: 3, .. })
}

test "a request waits for the place of one that's out of time" {
  var ledger = ledger_for("1s 10", cap: 1, deadline: 100ms)
  expect ledger.next(0s) is :send(_)
  expect ledger.next(100ms) == :wait_for_room and ledger.dropped == 0
  ledger.settle(0, none, 101ms)
  expect ledger.next(101ms) == :send(Request { number: 1, due: 100ms, expires: 200ms })
}

test "a response at its deadline is completed, and one just after it is expired" {
  var ledger = ledger_for("1s 1")
  _ = ledger.next(0s)
  is_late = each(false, true)
  ledger.settle(0, Answer { status: 200 }, if is_late { 1s + 1us } else { 1s })
  expect (ledger.completed, ledger.expired) == if is_late { (0, 1) } else { (1, 0) }
  expect ledger.latencies.size == ledger.completed
  expect ledger.responses.completed.by_status.get(200) == if is_late { none } else { 1 }
}

test "after a long stall, what's past its deadline is expired without being sent" {
  var ledger = ledger_for("2h 1000000")
  expect ledger.next(1h + 1s) is :send(Request { number: 3_600_000_001, .. })
  expect ledger.expired == 3_600_000_001 and ledger.worst_lag == 1h + 1s
}

test "a stop accounts for what's due but unsent, and for nothing later" {
  var ledger = ledger_for("10s 10")
  expect ledger.next(0s) is :send(_)
  ledger.stop(1500ms)
  expect (ledger.due, ledger.expired, ledger.canceled) == (16, 5, 10)
  expect ledger.next(5s) == :finished and ledger.due == 16
}

test "after a stop, a request in flight can still be completed or expire" {
  var ledger = ledger_for("300ms 10")
  while ledger.next(200ms) is :send(_) {}
  ledger.stop(250ms)
  ledger.settle(2, Answer { status: 200 }, 300ms)
  ledger.settle(1, none, 1s)
  ledger.settle(0, none, 1s)
  expect (ledger.completed, ledger.expired, ledger.canceled) == (1, 1, 1)
}

test "an attempt may begin until the deadline or a stop" {
  var ledger = ledger_for("1s 1")
  :send(request) = ledger.next(0s) else panic("the first request is due at once")
  expect ledger.may_send(request, 1s - 1us) and not ledger.may_send(request, 1s)
  ledger.stop(500ms)
  expect not ledger.may_send(request, 500ms)
}

test "a busy response that's noted leaves its request in flight" {
  var ledger = Ledger.new(timetable_file.parse("1s 1"), 1, 1s, retries: 2)
  expect ledger.next(0s) is :send(Request { retries: 2, .. })
  ledger.note_busy(503)
  expect ledger.responses.busy.by_status.get(503) == 1
    and ledger.responses.completed.is_empty()
    and not ledger.has_room()
}

test "with retries on, a last busy response is counted as busy only if it's too late" {
  (retries, status, now, busy) =
    each((1, 503, 1s + 1us, 1), (1, 429, 2s, 1), (1, 503, 1s, 0), (1, 500, 2s, 0), (0, 503, 2s, 0))

  var ledger = Ledger.new(timetable_file.parse("1s 1"), 1, 1s, retries: retries)
  _ = ledger.next(0s)
  ledger.settle(0, Answer { status: u16(status) }, now)
  expect (ledger.responses.busy.by_status.get(u16(status)) else 0) == busy
}

fn sliced_ledger(text: Str, length: Duration, cap: Cap = 100, deadline: Deadline = 1s) -> Ledger {
  Ledger.new(timetable_file.parse(text), cap, deadline, Slicing { length: length.micros() })
}

fn Ledger.sliced(self) -> Slices { @slices else panic("slices are on") }

// Returns how many were completed, dropped, expired and canceled in each slice.
fn Ledger.outcomes_by_slice(self) -> List<List<Int>> {
  @sliced().list.map(it => [it.completed, it.dropped, it.expired, it.canceled])
}

test "a request is counted in the slice in which it came due, whenever it ends" {
  var ledger = sliced_ledger("1s 2", 500ms, deadline: 5s)
  while ledger.next(500ms) is :send(_) {}
  ledger.settle(1, none, 5500ms)
  ledger.settle(0, Answer { status: 200 }, 3s)
  expect ledger.outcomes_by_slice() == [[1, 0, 0, 0], [0, 0, 1, 0]]
}

test "requests that are counted in one step are shared among their slices, and skip empty ones" {
  var ledger = sliced_ledger("2h 1000000\n1h 0\n2h 1", 1h, deadline: 2h)
  ledger.stop(3h + 30m - 1us)
  expect ledger.outcomes_by_slice() == [
    [0, 0, 3_600_000_000, 0],
    [0, 0, 1_800_000_000, 1_800_000_000],
    [0, 0, 0, 0],
    [0, 0, 0, 1800],
    [0, 0, 0, 0],
  ]
}

test "an error is a status of 400 or more, and isn't among a slice's times" {
  var ledger = sliced_ledger("1s 1", 1s)
  _ = ledger.next(0s)
  (status, errors) = each((u16(200), 0), (399, 0), (400, 1), (599, 1))
  ledger.settle(0, Answer { status }, 1ms)
  only = ledger.sliced().list[0]
  expect (only.completed, only.errors) == (1, errors)
  expect only.percentiles().p50 == if errors == 0 { 1ms } else { none }
}

test "a response that's broken off is only counted as that if it completes its request" {
  var ledger = sliced_ledger("1s 1", 1s)
  _ = ledger.next(0s)
  (now, count) = each((1s, 1), (1s + 1us, 0))
  ledger.settle(0, Answer { status: 200, is_broken_off: true }, now)
  expect (ledger.responses.broken_off.by_status.get(200) else 0) == count
    and ledger.sliced().list[0].errors == count
  expect ledger.completed == count and ledger.latencies.size == count
}

// Each stage is a slice, in which half of the requests have to take at most 50 ms.
fn stopping_ledger(text: Str, cap: Cap = 100) -> Ledger {
  target = Target { within: 50ms, share: 50 }
  slicing = Slicing { length: 60_000_000, target, stops_early: true }
  Ledger.new(timetable_file.parse(text), cap, 1s, slicing)
}

test "the response that fails a slice stops the run, and cancels what's due but unsent" {
  var ledger = stopping_ledger("200ms 10\n1s 10")
  while ledger.next(100ms) is :send(_) {}
  ledger.settle(0, Answer { status: 200 }, 100ms)
  expect not ledger.is_stopped()
  ledger.settle(1, Answer { status: 500 }, 300ms)
  expect ledger.stopped_at == 300ms and ledger.stopped_early and ledger.next(1s) == :finished
  expect ledger.outcomes_by_slice() == [[2, 0, 0, 0], [0, 0, 0, 2]]
}

test "the drop that fails a slice stops the run" {
  var ledger = stopping_ledger("400ms 10\n1s 10", cap: 1)
  expect ledger.next(0s) is :send(_) and ledger.next(200ms) == :wait_until(300ms)
  expect ledger.next(300ms) == :finished and ledger.stopped_at == 300ms and ledger.stopped_early
}

test "a backlog isn't sent if the part of it that expired fails a slice" {
  var ledger = stopping_ledger("200ms 10\n1m 10")
  expect ledger.next(1100ms) == :finished and ledger.stopped_early
  expect ledger.outcomes_by_slice() == [[0, 0, 2, 0], [0, 0, 0, 10]]
}

test "a slice that fails at or after an interrupt doesn't make it an early stop" {
  var ledger = stopping_ledger("200ms 10")
  _ = ledger.next(0s)
  ledger.stop(1500ms)
  ledger.settle(0, none, 1600ms)
  expect ledger.has_failed() and ledger.stopped_at == 1500ms and not ledger.stopped_early
}

type Event = pass(ms: u8) | dispatch | interrupt | respond(pick: u8) | give_up(pick: u8)
type Fate = waiting | flying | completed | dropped | expired | canceled

fn numbers_in(index: Int) -> List<Int> {
  List.filled_by(40, n => n).filter(n => n * 25ms / 110ms == index)
}

// The model follows each of 40 requests by itself. They're due every 25 ms, and have 100 ms.
// A slice lasts 110 ms, so the last is shorter and has none.
test "the counts match a model that follows each request" (events: List<Event>) {
  slicing: Slicing? = each(none, Slicing { length: 110_000 })
  var ledger = Ledger.new(timetable_file.parse("1s 40"), 3, 100ms, slicing)
  var fates = List.filled(40, Fate.waiting), now = 0ms, is_stopped = false, worst_lag = 0ms
  var statuses = Map<u16, Int>()
  for event in events {
    flying = List.filled_by(40, n => n).filter(n => fates[n] == :flying)
    match event {
      :pass(ms) => now += Int(ms) * 1ms
      :dispatch | :interrupt => {
        if is_stopped {
          expect ledger.next(now) == :finished
          continue
        }

        is_stopped = event == :interrupt
        if is_stopped { ledger.stop(now) }
        while ledger.next(now) is :send(_) {}
        for n in 0..40 {
          if fates[n] != :waiting or n * 25ms > now { continue }
          worst_lag = max(worst_lag, now - n * 25ms)
          has_room = fates.count(fate => fate == :flying) < 3
          fates[n] = if now >= n * 25ms + 100ms {
            :expired
          } else if is_stopped {
            :canceled
          } else if has_room {
            :flying
          } else if flying.any(other => now >= other * 25ms + 100ms) {
            :waiting
          } else {
            :dropped
          }
        }
      }
      :respond(pick) => if flying.get(Int(pick) % 3) is some(n) {
        status: u16 = if pick % 2 == 0 { 200 } else { 503 }
        ledger.settle(n, Answer { status }, now)
        fates[n] = if now <= n * 25ms + 100ms { :completed } else { :expired }
        if fates[n] == :completed { statuses.increment(status) }
      }
      :give_up(pick) => if flying.get(Int(pick) % 3) is some(n) {
        is_overdue = now >= n * 25ms + 100ms
        if not is_overdue and not is_stopped { continue }
        ledger.settle(n, none, now)
        fates[n] = if is_overdue { :expired } else { :canceled }
      }
    }

    modeled = Fate.all.map(it => fates.count(fate => fate == it))
    expect modeled[..2] == [40 - ledger.due, ledger.in_flight.size]
    expect modeled[2..] == [ledger.completed, ledger.dropped, ledger.expired, ledger.canceled]
    expect ledger.worst_lag == worst_lag and ledger.responses.completed.by_status == statuses
    if slicing is none { continue }

    expect ledger.outcomes_by_slice() == List.filled_by(10, index => {
      Fate.all[2..].map(it => numbers_in(index).count(n => fates[n] == it))
    })
  }
}

// The model takes drops and expiries from the ledger, and works out each verdict after every event.
test "a run stops early just when a slice is out of reach" (events: List<Event>, share: Share) {
  target = Target { within: 60ms, share }
  slicing = Slicing { length: 110_000, target, stops_early: true }
  var ledger = Ledger.new(timetable_file.parse("1s 40"), 3, 100ms, slicing)
  var now = 0ms, good = List.filled(10, 0), bad_responses = List.filled(10, 0)
  var is_interrupted = false
  for event in events {
    was_stopped = ledger.is_stopped()
    due_before = ledger.due
    flying = ledger.in_flight.keys().sorted()
    match event {
      :pass(ms) => now += Int(ms) * 1ms
      :dispatch => while ledger.next(now) is :send(_) { expect not ledger.has_failed() }
      :interrupt => if not was_stopped {
        ledger.stop(now)
        is_interrupted = true
      }
      :respond(pick) => if flying.get(Int(pick) % 3) is some(n) {
        ledger.settle(n, Answer { status: if pick % 5 == 0 { 503 } else { 200 } }, now)
        if pick % 5 != 0 and now <= n * 25ms + 60ms {
          good[n * 25ms / 110ms] += 1
        } else if now <= n * 25ms + 100ms {
          bad_responses[n * 25ms / 110ms] += 1
        }
      }
      :give_up(pick) => if flying.get(Int(pick) % 3) is some(n) {
        if was_stopped or now >= n * 25ms + 100ms { ledger.settle(n, none, now) }
      }
    }

    var has_failed = false
    for index, slice in ledger.sliced().list[..9] {
      given = numbers_in(index).size
      at_best = given - bad_responses[index] - slice.dropped - slice.expired
      expect slice.good == good[index]
      expect (slice.verdict() == :passed) == (good[index] * 100_000 >= share.units * given)
      expect (slice.verdict() == :failed) == (at_best * 100_000 < share.units * given)
      if slice.verdict() == :failed { has_failed = true }
    }

    expect ledger.has_failed() == has_failed
    expect ledger.stopped_early == (has_failed and not is_interrupted)
    expect ledger.is_stopped() == (has_failed or is_interrupted)
    if was_stopped { expect ledger.due == due_before }
  }
}
