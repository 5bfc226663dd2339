// Carries one request through its attempts. `send_while_busy` sends it again after a busy response,
// and inside that, `send_until_answered` sends it again after a failed connection.
import tasks
import web { Http }
import ./answer { Answer }
import ./busy { is_busy }
import ./ledger { Request }
import ./run_clock { ends_on_time, is_current, next_wait, since }
import ./service { Service }
import ./shared_ledger { SharedLedger }
import ./stop { is_stopping, wait_unless_stopped }

const shortest_pause = 10ms
const longest_pause = 500ms

// Whether `final` is the last attempt's response. If it's none, then any responses that came were
// busy ones, to a request that had retries.
pub spec fn is_fit_to_settle(final: Answer?, retries: Int) -> Bool {
  if final is some(answer) {
    last Service.attempt returned :answered(answer)
  } else {
    every Service.attempt(_, _) returned attempt {
      if attempt is :answered(answer) { retries > 0 and answer.status is 429 | 503 }
    }
  }
}

// Returns the first response that isn't busy, or that comes with no retries left.
pub fn send_while_busy(service: Service, request: Request, start: MonotonicTime) -> Answer? {
  claim before send_until_answered(_, sent, from) { sent == request and from == start }

  // It's sent again only after a busy response, and no more often than it may be.
  claim send_until_answered.calls.size <= request.retries + 1
  claim before send_until_answered(_, _, _) {
    every send_until_answered returned earlier { earlier is some(Answer { status: 429 | 503, .. }) }
  }

  // No retry goes out before its wait is over.
  claim before send_until_answered(_, _, _) {
    after send_until_answered returned some(answer) {
      wait_to_retry(request, answer.wait, start) returned true
    }
  }

  // It only gives up when the ledger says so, and only takes a busy status with no retries left.
  claim is_fit_to_settle(result, request.retries)
  claim result is not none or last SharedLedger.may_send returned false
  claim if result is some(Answer { status: 429 | 503, .. }) {
    send_until_answered.calls.size == request.retries + 1
  }

  // Every other response is noted once, under its own status.
  claim before SharedLedger.note_busy(status) {
    last send_until_answered returned some(answer)
      and answer.status == status
      and status is 429 | 503
      and SharedLedger.note_busy.calls.size + 1 == send_until_answered.calls.size
  }

  claim SharedLedger.note_busy.calls.size + (if result is none { 0 } else { 1 })
    == send_until_answered.calls.size - if last send_until_answered returned none { 1 } else { 0 }

  var retries_left = request.retries
  loop {
    invariant 0 <= retries_left == request.retries - send_until_answered.calls.size
    invariant is_fit_to_settle(none, request.retries)

    answer = try send_until_answered(service, request, start)
    if retries_left == 0 or not is_busy(answer.status) { return answer }
    SharedLedger.note_busy(answer.status)
    if not wait_to_retry(request, answer.wait, start) { return none }
    retries_left -= 1
  }
}

// Returns true once the wait is over by the clock, or false if the deadline or a stop comes first.
fn wait_to_retry(request: Request, wait: Duration, start: MonotonicTime) -> Bool {
  claim if result {
    any since(from) returned earlier {
      from == start and last since(start) returned later and later - earlier >= wait
    }
  } else {
    last SharedLedger.may_send returned false
  }

  claim before SharedLedger.may_send(asked, now) { asked == request and is_current(now, start) }
  claim before wait_unless_stopped(pause) {
    since.calls[0].result is some(first)
      and last since(start) returned now
      and ends_on_time(pause, first + wait - now)
  }

  began = since(start)
  loop {
    now = since(start)
    if not SharedLedger.may_send(request, now) { return false }
    if now - began >= wait { return true }
    wait_unless_stopped(next_wait(min(began + wait, request.expires) - now))
  }
}

// Whether `given` is the last attempt's response. If it's none, then no response came at all.
spec fn is_the_one_response(given: Answer?) -> Bool {
  if given is some(answer) {
    last Service.attempt returned :answered(answer)
  } else {
    every Service.attempt(_, _) returned attempt { attempt is not :answered(_) }
  }
}

// Returns the first response, or none if the request is given up without one.
fn send_until_answered(service: Service, request: Request, start: MonotonicTime) -> Answer? {
  // Each attempt has the ledger's permission, and none follows a response, however large.
  claim before Service.attempt(_, _) {
    last SharedLedger.may_send returned true
      and Service.attempt.calls.size < SharedLedger.may_send.calls.size
      and every Service.attempt(_, _) returned earlier { earlier is :failed(_) }
  }

  // Permission goes stale, so there's no pause between it and the attempt.
  claim before Service.attempt(_, _) {
    after wait_unless_stopped returned _ { SharedLedger.may_send called }
  }

  claim never uses tasks except [
    wait_unless_stopped,
    Service.attempt,
    tasks.is_canceled,
    Http.close,
  ]

  claim before SharedLedger.may_send(asked, now) {
    asked == request
      and is_current(now, start)
      and after Service.attempt(_, _) returned _ { since called }
      and after wait_unless_stopped returned _ { since called }
  }

  // It only gives up when the ledger says so.
  claim is_the_one_response(result)
  claim every Service.attempt(_, _) returned attempt {
    if attempt is :answered(answer) { result == answer }
  }

  claim result is not none or last SharedLedger.may_send returned false

  // A response that's too large is noted once, under its own status, and isn't a failed connection.
  claim after Service.attempt(_, _) returned :too_large(_) { SharedLedger.note_too_large called }
  claim before SharedLedger.note_too_large(status) {
    last Service.attempt returned :too_large(status)
  }

  claim SharedLedger.note_too_large.calls.size <= 1
  claim before SharedLedger.note_failure(_) { last Service.attempt returned :failed(_) }

  var pause = 0s
  while SharedLedger.may_send(request, since(start)) {
    match service.attempt(request.number) {
      :answered(answer) => return answer
      :too_large(status) => {
        SharedLedger.note_too_large(status)
        sit_out(request, start)
        return none
      }
      // An attempt that we cut short, or may have held back, says nothing about the connection.
      :failed(reason) => if not (tasks.is_canceled() or is_stopping()) {
        SharedLedger.note_failure(reason)
      }
    }

    pause = next_pause(pause, time_left: request.expires - since(start))
    wait_unless_stopped(pause)
  }

  none
}

// Keeps a request's place in flight until its deadline or a stop, as a stalled response would.
fn sit_out(request: Request, start: MonotonicTime) {
  while SharedLedger.may_send(request, since(start)) {
    wait_unless_stopped(request.expires - since(start))
  }
}

// Pauses double, so that retries don't swamp a service that's down. They shrink again near the
// deadline, so that the time that's left isn't wasted.
fn next_pause(last: Duration, time_left: Duration) -> Duration {
  min(last * 2, time_left / 2).clamp(shortest_pause, longest_pause)
}

expect next_pause(0s, time_left: 10s) == 10ms
expect next_pause(40ms, time_left: 10s) == 80ms
expect next_pause(400ms, time_left: 10s) == 500ms
expect next_pause(400ms, time_left: 100ms) == 50ms
