// Runs a timetable against a service: hands out each request when it's due, to a task of its own,
// and settles it. The ledger makes the decisions, and this module gives it the time and waits.
import sockets { SignalQueue }
import tasks
import unix { SignalKind }
import ./ledger { Ledger, Request }
import ./retries { is_fit_to_settle, send_while_busy }
import ./run_clock { ends_on_time, is_current, next_wait, since, start_clock }
import ./service { Service }
import ./shared_ledger { SharedLedger }
import ./stop { stopped, wake_if_stopped, watch }

// This is woken whenever a request leaves its place in flight.
const settled = tasks.Notify.new()

// Returns once every request has its outcome in the shared ledger, with the first signal, if one
// came.
pub fn run(service: Service, grace: Duration, signals: SignalQueue) -> SignalKind? {
  // There's no way around the claims of these functions.
  claim never uses Service.attempt except [retries.send_until_answered]
  claim never uses retries.send_until_answered except [send_while_busy]
  claim never uses send_while_busy except [carry_out]
  claim never uses SharedLedger.settle except [carry_out]
  claim never uses SharedLedger.note_busy except [send_while_busy, Ledger.expire]
  claim never uses SharedLedger.note_too_large except [retries.send_until_answered]
  claim never uses SharedLedger.next except [next_request]
  claim never uses SharedLedger.stop except [watch, Ledger.stop_if_failed]
  claim before send_all(_, from) { start_clock returned from }

  start = start_clock(service, SharedLedger.first_due(), signals)
  (_, signal) = tasks.race(() => send_all(service, start), () => watch(signals, grace, start))
  signal
}

fn send_all(service: Service, start: MonotonicTime) {
  claim before next_request(from) { from == start }
  claim before carry_out(_, request, from) { from == start and next_request returned :ok(request) }

  // The ledger enforces the cap. A limit here would delay requests, which have to be dropped.
  tasks.workers(
    max_tasks: tasks.unlimited,
    next: () => next_request(start),
    work: request => carry_out(service, request, start),
  )
}

fn next_request(start: MonotonicTime) -> tasks.Next<Request> {
  claim before SharedLedger.next(now) { is_current(now, start) }
  claim before Timer.sleep(wait) {
    last SharedLedger.next returned :wait_until(due)
      and last since(start) returned now
      and ends_on_time(wait, due - now)
  }

  // Each request that the ledger hands out is passed on, and only the ledger ends the run.
  claim before SharedLedger.next(_) {
    every SharedLedger.next(_) returned step { step is :wait_until(_) | :wait_for_room }
  }

  claim if result is :ok(request) {
    last SharedLedger.next returned :send(request)
  } else {
    last SharedLedger.next returned :finished and wake_if_stopped called
  }

  loop {
    match SharedLedger.next(since(start)) {
      :send(request) => return :ok(request)
      :wait_until(due) => {
        _ = tasks.cancel_on_wake(stopped, () => Timer.sleep(next_wait(due - since(start))))
      }
      :wait_for_room => _ = settled.wait_until(forever, () => SharedLedger.has_room())
      :finished => {
        wake_if_stopped()
        return :done
      }
    }
  }
}

// Only this task settles the request, so its response and its deadline can't both be counted.
fn carry_out(service: Service, request: Request, start: MonotonicTime) {
  claim SharedLedger.settle.calls.size == 1
  claim after SharedLedger.settle(_, _, _) returned _ { wake_if_stopped called }
  claim before SharedLedger.settle(number, _, _) { number == request.number }
  claim before send_while_busy(_, sent, from) { sent == request and from == start }
  claim send_while_busy.calls.size == 1

  // The time is read once the last attempt has ended, and the answer is that attempt's.
  claim before SharedLedger.settle(_, _, now) {
    is_current(now, start) and after Service.attempt(_, _) returned _ { since called }
  }

  claim before SharedLedger.settle(_, given, _) { is_fit_to_settle(given, request.retries) }
  claim before SharedLedger.settle(_, given, _) { last send_while_busy returned given }
  claim before Service.attempt(_, number) {
    number == request.number and SharedLedger.settle never called
  }

  time_left = request.expires - since(start)
  final = tasks.limit_waits(time_left, () => send_while_busy(service, request, start))
  SharedLedger.settle(request.number, final, since(start))
  settled.wake_all()
  wake_if_stopped()
}
