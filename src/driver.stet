// Runs a timetable against a service, with a task for each request in flight. The ledger makes the
// decisions, and this module gives it the time and does the waiting.
import tasks
import ./ledger { Ledger, Request }
import ./service { Service }

shared port Book = Ledger { next, settle, snapshot }

// Returns the ledger once every request has its outcome.
pub fn run(target: Service, take blank: Ledger) -> Ledger {
  start = Clock.monotonic()
  with Book = take blank {
    // The ledger enforces the cap. A limit here would delay requests, which have to be dropped.
    tasks.workers(
      max_tasks: tasks.unlimited,
      next: () => next_request(start),
      work: request => carry_out(target, request, start),
    )
    Book.snapshot()
  }
}

fn since(start: MonotonicTime) -> Duration { Clock.monotonic() - start }

fn next_request(start: MonotonicTime) -> tasks.Next<Request> {
  loop {
    match Book.next(since(start)) {
      :send(request) => return :ok(request)
      :wait_until(due) => if Timer.sleep(due - since(start)) is not :woke { return :done }
      :finished => return :done
    }
  }
}

// Only this task settles the request, so its response and its deadline can't both be counted.
fn carry_out(target: Service, request: Request, start: MonotonicTime) {
  status = tasks.limit_waits(request.expires - since(start), () => {
    if target.attempt(request.number) is :answered(code) { return code }
    _ = tasks.sleep(forever)
    none
  })

  Book.settle(request.number, status, since(start))
}
