// Decides what happens to each request, and keeps the counts. It uses no ports: each method is told
// the time, which counts from the start of the run.
import ./latencies { Latencies }
import ./timetable { Timetable, due_never_falls }

pub type Cap = Int where it >= 1, "must be at least 1"
pub type Deadline = Duration where 0s < it <= 24h * 365, "must be above 0s and at most 365 days"
pub type Elapsed = Duration where it >= 0s

pub data Request { number: Int, due: Duration, expires: Duration }

// What the driver should do next.
pub type Step = send(Request) | wait_until(Duration) | finished

pub type Ledger {
  pub readonly timetable: Timetable,
  pub readonly max_in_flight: Cap,
  pub readonly deadline: Deadline,

  // The requests that are numbered below this have been dealt with, or are in flight.
  pub readonly due: Size = 0,
  pub readonly in_flight: Map<Int, Duration> = Map(),  // when each was due, by its number
  pub readonly completed: Size = 0,
  pub readonly dropped: Size = 0,
  pub readonly expired: Size = 0,

  pub readonly latencies: Latencies = Latencies.new(),
  pub readonly statuses: Map<u16, Int> = Map(),
  pub readonly failures: Map<Text, Int> = Map(),  // failed attempts, by their reason
  pub readonly worst_lag: Duration = 0s,          // the latest that the driver got to a request
}
  claim @due == @completed + @dropped + @expired + @in_flight.size
  claim @due <= @timetable.size()
  claim every number, _ in @in_flight { number < @due }
  claim @in_flight.size <= @max_in_flight
  claim @latencies.size == @completed and @latencies.slowest <= @deadline

pub fn Ledger.new(take timetable: Timetable, max_in_flight: Cap, deadline: Deadline) -> Ledger {
  Ledger { timetable, max_in_flight, deadline }
}

// Deals with the requests that have come due, up to the first that can be sent. Those that can't
// are counted in one step, so a rate that's too high for this machine doesn't prolong the run.
pub fn Ledger.next(edit self, now: Elapsed) -> Step {
  // Nothing is counted before it's due, and nothing that's due is left waiting.
  claim old @due <= @due <= max(old @due, @timetable.due_by(now))
  claim result is :send(_) or @due >= @timetable.due_by(now)
  claim if result is :wait_until(time) { time == @timetable.due_at(@due) }
  claim if result is :finished { @due == @timetable.size() }

  // A request is handed out only once, between its due time and its deadline.
  claim if result is :send(request) {
    old @due <= request.number < @due
      and @in_flight.get(request.number) == request.due
      and request.due == @timetable.due_at(request.number)
      and request.due <= now < request.expires
      and request.expires == request.due + @deadline
  }

  claim every number, due in old @in_flight { @in_flight.get(number) == due }

  claim @dropped == old @dropped or (old @in_flight).size == @max_in_flight
  claim @expired == old @expired + max(@timetable.due_by(now - @deadline) - old @due, 0)
  claim @completed == old @completed

  proof due_never_falls(@timetable, now - @deadline, now)
  arrived = @timetable.due_by(now)
  if @due < arrived { @worst_lag = max(@worst_lag, now - @timetable.due_at(@due)) }
  @expire_unsent(now)

  if @due < arrived and @in_flight.size < @max_in_flight {
    due = @timetable.due_at(@due)
    proof if now < due { due_never_falls(@timetable, now, due - 1us) }
    proof if due <= now - @deadline { due_never_falls(@timetable, due, now - @deadline) }
    request = Request { number: @due, due, expires: due + @deadline }
    @in_flight[request.number] = due
    @due += 1
    return :send(request)
  }

  if @due < arrived {
    @dropped += arrived - @due
    @due = arrived
  }

  if @due == @timetable.size() { :finished } else { :wait_until(@timetable.due_at(@due)) }
}

// Counts the requests whose deadlines passed before the driver got to them, as when it's suspended.
fn Ledger.expire_unsent(edit self, now: Elapsed) {
  overdue = @timetable.due_by(now - @deadline)
  if @due < overdue {
    @expired += overdue - @due
    @due = overdue
  }
}

// Whether an attempt at this request may begin.
pub fn Ledger.may_send(self, request: Request, now: Elapsed) -> Bool { now < request.expires }

pub fn Ledger.note_failure(edit self, reason: Str) { @failures.increment(reason) }

// Gives a request in flight its one outcome. `status` is that of its response, if one came. The
// time alone decides a race with the deadline, and a response that ties with it wins.
pub fn Ledger.settle(edit self, number: Int, status: u16?, now: Elapsed) {
  require @in_flight.get(number) is some(due)
    and due <= now
    and (status is not none or now - due >= @deadline)

  spec took = now - (old @in_flight)[number]
  claim if status is not none and took <= @deadline {
    @completed == old @completed + 1 and @latencies.exact == old @latencies.exact + [took.micros()]
  } else {
    @expired == old @expired + 1 and @latencies.exact == old @latencies.exact
  }

  claim not @in_flight.has(number) and @due == old @due and @dropped == old @dropped
  claim every other, due in old @in_flight { other == number or @in_flight.get(other) == due }

  latency = now - (@in_flight.swap_remove(number) else panic("it's in flight"))
  if status is some(code) and latency <= @deadline {
    @completed += 1
    @latencies.add(latency)
    @statuses.increment(code)
  } else {
    @expired += 1
  }
}

// A port owns its value, so this is how the driver gets the ledger back.
pub fn Ledger.snapshot(self) -> Ledger { self }
