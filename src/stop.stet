// Stops a run at a signal, and lets the driver's tasks know of any stop.
//
// Only the ledger records a stop. It stops itself at the outcome that fails a slice, and `watch`
// stops it once a signal has come. There are two questions to ask:
// - `SharedLedger.is_stopped()` says that the run has stopped. Ask it to end a wait or to give a
//   request up, since the ledger cancels nothing until then.
// - `is_stopping()` is also true between a signal and `watch` getting its turn. Ask it about what
//   may be written to the network, since that can't be taken back.
import sockets { SignalQueue }
import tasks
import unix { SignalKind }
import ./interrupt { Interrupt }
import ./run_clock { is_current, since }
import ./shared_ledger { SharedLedger }

// Programs such as `timeout` deliver one interrupt twice, which mustn't count as a second one.
const echo_time = 200ms

// This is woken once the ledger has stopped.
pub const stopped = tasks.Notify.new()

pub fn is_stopping() -> Bool {
  claim result
    == not (last Interrupt.signal returned none and last SharedLedger.is_stopped returned false)

  interrupt.has_come() or SharedLedger.is_stopped()
}

// The ledger can't wake anyone. So this has to follow each call in which it may stop itself.
pub fn wake_if_stopped() {
  claim SharedLedger.is_stopped returned false or wake_waiters called

  if SharedLedger.is_stopped() { wake_waiters() }
}

fn wake_waiters() { stopped.wake_all() }

pub fn wait_unless_stopped(pause: Duration) {
  _ = stopped.wait_until(pause, () => SharedLedger.is_stopped())
}

// Stops the run at the first signal, unless it has stopped early. It returns after the grace period
// or a further signal, which cancels the requests that are still in flight.
pub fn watch(signals: SignalQueue, grace: Duration, start: MonotonicTime) -> SignalKind? {
  // The time is read once the signal has come.
  claim before SharedLedger.stop(now) {
    is_current(now, start) and after interrupt.wait_for_first(_) returned _ { since called }
  }

  claim if wait_after_early_stop called {
    wait_after_early_stop returned result and SharedLedger.stop never called
  } else {
    (result is not none) == SharedLedger.stop called
  }

  while not (is_stopping() or tasks.is_canceled()) {
    _ = tasks.cancel_on_wake(stopped, () => interrupt.wait_for_first(signals))
  }

  if SharedLedger.is_stopped() { return wait_after_early_stop(signals, grace) }

  signal = try Interrupt.signal()
  stopped_at = since(start)
  SharedLedger.stop(stopped_at)
  wake_waiters()

  _ = tasks.limit_waits(grace, () => {
    while signals.next() is not none and since(start) - stopped_at < echo_time {}
  })

  signal
}

// The first signal ends this wait, however soon it comes, since it can't be an echo.
fn wait_after_early_stop(signals: SignalQueue, grace: Duration) -> SignalKind? {
  tasks.limit_waits(grace, () => interrupt.wait_for_first(signals))
}
