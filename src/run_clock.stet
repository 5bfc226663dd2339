// The run's clock, which due times and deadlines count by: starting it, reading it, and waiting for
// a time on it without waking late.
import sockets { SignalQueue }
import tasks
import ./interrupt
import ./service { Service }

// How long before the first request to warm up. It has to be well under a second, because a second
// after the warm-up, TLS would check its trusted certificates again, in that request's time.
const warm_up_lead = 100ms

// Warms up shortly before the first request, and returns the start of the run's clock. That stands
// still meanwhile, so the driver's own start-up is in no response time.
pub fn start_clock(service: Service, first_due: Duration, signals: SignalQueue) -> MonotonicTime {
  claim Service.warm_up returned _
  claim after Service.warm_up returned _ { Clock.monotonic called and since never called }
  claim last since returned elapsed
    and last Clock.monotonic returned now
    and result == now - elapsed

  began = Clock.monotonic()
  loop {
    elapsed = since(began)
    time_left = first_due - warm_up_lead - elapsed
    if time_left <= 0s or interrupt.has_come() {
      service.warm_up()
      return Clock.monotonic() - elapsed
    }

    _ = tasks.limit_waits(next_wait(time_left), () => interrupt.wait_for_first(signals))
  }
}

pub fn since(start: MonotonicTime) -> Duration {
  claim last Clock.monotonic returned reading and result == reading - start

  Clock.monotonic() - start
}

// Whether `now` is this task's latest reading of the run's clock.
pub spec fn is_current(now: Duration, start: MonotonicTime) -> Bool {
  last since(start) returned now
}

// The system may end a wait late by a share of its length, which on Linux is up to 0.5%. So one
// that's over a second has to leave room for that before the time that it's waiting for.
pub spec fn ends_on_time(wait: Duration, time_left: Duration) -> Bool {
  wait <= time_left and (wait <= 1s or wait + wait / 20 <= time_left)
}

// A long wait is made in ever shorter steps, so even a year's takes fewer than ten.
pub fn next_wait(time_left: Duration) -> Duration {
  if time_left <= 1s { time_left } else { time_left - time_left / 10 }
}

expect next_wait(1s) == 1s and next_wait(2m) == 108s
