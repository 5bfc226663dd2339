// Notices the first signal, and keeps it.
import sockets { SignalQueue }
import tasks
import unix { SignalKind }

const noticed = tasks.Notify.new()

// Either `wait_for_first` or a `Gate` may be the one that takes the signal from the queue.
pub shared port Interrupt = FirstSignal { keep, signal }

pub type FirstSignal { kept: SignalKind? = none }

pub fn FirstSignal.new() -> FirstSignal { FirstSignal {} }

fn FirstSignal.signal(self) -> SignalKind? { @kept }

fn FirstSignal.keep(edit self, signal: SignalKind) {
  @kept = @kept else signal
  noticed.wake_all()
}

pub fn has_come() -> Bool { Interrupt.signal() is not none }

// Returns none if the task is canceled before a signal comes.
pub fn wait_for_first(signals: SignalQueue) -> SignalKind? {
  while not has_come() and not tasks.is_canceled() {
    if tasks.cancel_on_wake(noticed, () => signals.next()) is some(signal) {
      Interrupt.keep(signal)
    }
  }

  Interrupt.signal()
}
