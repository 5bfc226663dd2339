// Decides what happens to each request, and keeps the counts. It uses no ports: each method is told
// the time, which counts from the start of the run.
import ./answer { Answer }
import ./busy { is_busy }
import ./latencies { Latencies, Latency }
import ./responses { Responses }
import ./slice { Miss }
import ./slices { Slices, Slicing, count_below }
import ./timetable { Period, Timetable, due_from_its_time, due_never_falls }

pub type Cap = Int where it >= 1, "must be at least 1"
pub type Deadline = Duration where 0s < it <= 24h * 365, "must be above 0s and at most 365 days"
pub type Elapsed = Duration where it >= 0s

// `retries` is how many times it may be sent again after a busy response.
pub data Request { number: Int, due: Duration, expires: Duration, retries: Size = 0 }

// What the driver should do next.
pub type Step =
  | send(Request)
  | wait_until(Duration)
  | wait_for_room  // A request in flight is out of time, and will leave room once it's settled.
  | finished

pub type Ledger {
  pub readonly timetable: Timetable,
  pub readonly max_in_flight: Cap,
  pub readonly deadline: Deadline,
  pub readonly retries: Size,  // for each request, after busy responses

  // The requests that are numbered below this have been dealt with, or are in flight.
  pub readonly due: Size = 0,
  pub readonly in_flight: Map<Int, Duration> = Map(),  // when each was due, by its number
  pub readonly completed: Size = 0,
  pub readonly dropped: Size = 0,
  pub readonly expired: Size = 0,
  pub readonly canceled: Size = 0,
  pub readonly stopped_at: Duration? = none,
  pub readonly stopped_early: Bool = false,  // by a slice that failed, and not by an interrupt

  pub readonly latencies: Latencies = Latencies.new(),
  pub readonly responses: Responses = Responses {},
  pub readonly failures: Map<Text, Int> = Map(),  // failed attempts, by their reason
  pub readonly worst_lag: Elapsed = 0s,           // the latest that the driver got to a request
  pub readonly slices: Slices?,                   // the same outcomes, by when they were due
}
  claim @due == @completed + @dropped + @expired + @canceled + @in_flight.size
  claim @canceled == 0 or @is_stopped()
  claim @due <= @timetable.size()
  claim every number, _ in @in_flight { 0 <= number < @due }
  claim @in_flight.size <= @max_in_flight
  claim @latencies.size == @completed and @latencies.slowest <= @deadline
  claim @responses.completed.total() == @completed
  claim not @stopped_early or @is_stopped()

  // The slices add up to the whole run.
  claim if @slices is some(sliced) {
    @timetable.is_covered_by(sliced.periods)
      and sliced.completed() == @completed
      and sliced.missed(:dropped) == @dropped
      and sliced.missed(:expired) == @expired
      and sliced.missed(:canceled) == @canceled
  }

  // Each slice accounts for just its own requests that have been taken up.
  claim if @slices is some(sliced) {
    every slice in sliced.list {
      slice.settled() + count_among(@in_flight, slice.period) == count_below(slice.period, @due)
    }
  }
  claim every method {
    identical(@timetable, old @timetable)
      and @max_in_flight == old @max_in_flight
      and @deadline == old @deadline
      and @retries == old @retries
      and @slices?.slicing == (old @slices)?.slicing
      and (@has_failed() or not (old self).has_failed())
  }

spec fn count_among(in_flight: Map<Int, Duration>, period: Period) -> Int {
  in_flight.keys().count(number => period.first <= number < period.end)
}

pub fn Ledger.new(
  take timetable: Timetable,
  max_in_flight: Cap,
  deadline: Deadline,
  slicing: Slicing? = none,
  retries: Size = 0,
) -> Ledger {
  claim succeeds or slicing is not none
  claim if succeeds {
    identical(result.timetable, timetable)
      and result.max_in_flight == max_in_flight
      and result.deadline == deadline
      and result.retries == retries
      and result.slices?.slicing == slicing
      and not result.has_failed()
      and result.due == 0
      and result.responses.is_empty()
      and result.stopped_at is none
      and result.worst_lag == 0s
  }

  sliced = slicing.map(asked => Slices.new(timetable, asked))
  Ledger { timetable, max_in_flight, deadline, retries, slices: sliced }
}

pub fn Ledger.first_due(self) -> Duration { @timetable.due_at(0) }
pub fn Ledger.is_stopped(self) -> Bool { @stopped_at is not none }
pub fn Ledger.has_failed(self) -> Bool { @slices?.has_failed else false }
pub fn Ledger.has_room(self) -> Bool { @in_flight.size < @max_in_flight }

// Deals with the requests that have come due, up to the first that can be sent. Those that can't
// are counted in one step, so a rate that's too high for this machine doesn't prolong the run.
pub fn Ledger.next(edit self, now: Elapsed) -> Step {
  claim if (old self).is_stopped() { result is :finished and identical(self, old self) }
  claim if @is_stopped() { result is :finished }
  claim @stops_just_if_failed(old self, now)

  // Nothing is counted before it's due, and what's due only waits for one that's out of time.
  claim old @due <= @due <= max(old @due, @timetable.due_by(now))
  claim result is :send(_) | :wait_for_room
    or (old self).is_stopped()
    or @due >= @timetable.due_by(now)
  claim if result is :wait_for_room {
    @in_flight.size == @max_in_flight and any _, due in @in_flight { due + @deadline <= now }
  }

  claim if result is :wait_until(time) { time == @timetable.due_at(@due) }
  claim if result is :finished { @is_stopped() or @due == @timetable.size() }

  // A request is handed out only once, between its due time and its deadline.
  claim if result is :send(request) {
    old @due <= request.number < @due
      and @in_flight.get(request.number) == request.due
      and request.due == @timetable.due_at(request.number)
      and request.due <= now < request.expires
      and request.expires == request.due + @deadline
      and request.retries == @retries
  }

  // The request that's handed out is the only change to those in flight.
  claim every number, due in old @in_flight { @in_flight.get(number) == due }
  claim @in_flight.size == (old @in_flight).size + if result is :send(_) { 1 } else { 0 }

  // A request is only dropped for others that still have time.
  claim @dropped == old @dropped or (old @in_flight).size == @max_in_flight
  claim @dropped == old @dropped or every _, due in @in_flight { now < due + @deadline }

  claim (old self).is_stopped() or @expired == old @expired + (old self).overdue_unsent(now)
  claim @completed == old @completed and (@canceled == old @canceled or @stopped_early)
  claim identical(@responses, old @responses) and identical(@latencies, old @latencies)
  claim @has_same_slice_times(old self)

  // The worst lag is kept, and no request is sent later than it says.
  claim (old self).is_stopped() or @worst_lag == max(old @worst_lag, (old self).lag(now))
  claim if result is :send(request) { now - request.due <= @worst_lag }

  if @is_stopped() { return :finished }
  proof due_never_falls(@timetable, now - @deadline, now)
  arrived = @timetable.due_by(now)
  @catch_up(now)
  if @stop_if_failed(now) { return :finished }

  if @due < arrived and @has_room() {
    due = @timetable.due_at(@due)
    proof due_from_its_time(@timetable, @due, now)
    proof due_from_its_time(@timetable, @due, now - @deadline)
    request = Request { number: @due, due, expires: due + @deadline, retries: @retries }
    @in_flight[request.number] = due
    @due += 1
    return :send(request)
  }

  if @due < arrived {
    if @in_flight.any((_, due) => due + @deadline <= now) { return :wait_for_room }
    @skip_to(arrived, :dropped)
    if @stop_if_failed(now) { return :finished }
  }

  if @due == @timetable.size() { :finished } else { :wait_until(@timetable.due_at(@due)) }
}

// Stops new sends. Requests that are due, but that the driver hadn't got to, get their outcomes
// now.
pub fn Ledger.stop(edit self, now: Elapsed) {
  require not @is_stopped()
  claim not @stopped_early and @has_same_slice_times(old self)
  claim @stopped_at == now and @due == max(old @due, @timetable.due_by(now))
  claim @expired == old @expired + (old self).overdue_unsent(now)
  claim @completed == old @completed and @dropped == old @dropped
  claim identical(@in_flight, old @in_flight)
  claim identical(@responses, old @responses) and identical(@latencies, old @latencies)
  claim @worst_lag == max(old @worst_lag, (old self).lag(now))

  proof due_never_falls(@timetable, now - @deadline, now)
  @catch_up(now)
  @stopped_at = now
  arrived = @timetable.due_by(now)
  if @due < arrived { @skip_to(arrived, :canceled) }
}

// Stops the run if that was asked for and a slice has failed. Returns whether it did.
fn Ledger.stop_if_failed(edit self, now: Elapsed) -> Bool {
  claim @stops_just_if_failed(old self, now)
  claim result or identical(self, old self)
  claim @expired == old @expired + @expired_by_stop(old self, now)
  claim @canceled == old @canceled + @canceled_by_stop(old self, now)
  claim @has_same_slice_times(old self)

  if @is_stopped() or not (@stops_early() and @has_failed()) { return false }
  @stop(now)
  @stopped_early = true
  true
}

// A run that's going stops early just when that was asked for and a slice has failed.
spec fn Ledger.stops_just_if_failed(self, before: Ledger, now: Duration) -> Bool {
  if not before.is_stopped()
      and @slices is some(sliced)
      and sliced.slicing.stops_early
      and sliced.has_failed {
    @stopped_at == now and @stopped_early
  } else {
    @stopped_at == before.stopped_at and @stopped_early == before.stopped_early
  }
}

fn Ledger.stops_early(self) -> Bool { @slices?.slicing.stops_early else false }

// Gives one outcome to all the requests below `end` that haven't been dealt with.
fn Ledger.skip_to(edit self, end: Int, miss: Miss) {
  require @due <= end <= @timetable.size() and (miss != :canceled or @is_stopped())
  claim @has_same_slice_times(old self)

  match miss {
    :dropped => @dropped += end - @due
    :expired => @expired += end - @due
    :canceled => @canceled += end - @due
  }

  if edit @slices is some(sliced) { sliced.count_misses(miss, @due, end) }
  @due = end
}

spec fn Ledger.has_same_slice_times(self, before: Ledger) -> Bool {
  if @slices is some(sliced) and before.slices is some(earlier) {
    sliced.list.size == earlier.list.size and every i, slice in sliced.list {
      slice.period == earlier.list[i].period and slice.exact == earlier.list[i].exact
    }
  }
}

spec fn Ledger.has_slice_time_added(self, before: Ledger, number: Int, took: Duration) -> Bool {
  if @slices is some(sliced) and before.slices is some(earlier) {
    sliced.list.size == earlier.list.size and every i, slice in sliced.list {
      if slice.period.first <= number < slice.period.end {
        slice.exact == earlier.list[i].exact + [took.micros()]
      } else {
        slice.exact == earlier.list[i].exact
      }
    }
  }
}

spec fn Ledger.overdue_unsent(self, now: Duration) -> Int {
  max(@timetable.due_by(now - @deadline) - @due, 0)
}

// How long the first request that hasn't been dealt with has been due.
spec fn Ledger.lag(self, now: Duration) -> Duration {
  if @due < @timetable.size() { max(now - @timetable.due_at(@due), 0s) } else { 0s }
}

// Notes how far behind the driver is, and counts the requests whose deadlines passed before it got
// to them, as they do if it's suspended.
fn Ledger.catch_up(edit self, now: Elapsed) {
  claim @has_same_slice_times(old self)
  claim @worst_lag == max(old @worst_lag, (old self).lag(now))

  // No request that's still to be dealt with has waited for longer.
  claim @lag(now) <= @worst_lag

  proof if @due < @timetable.size() { due_from_its_time(@timetable, @due, now) }
  if @due < @timetable.due_by(now) { @worst_lag = max(@worst_lag, now - @timetable.due_at(@due)) }
  overdue = @timetable.due_by(now - @deadline)
  if @due < overdue {
    proof if overdue < @timetable.size() {
      due_from_its_time(@timetable, @due, @timetable.due_at(overdue))
    }

    @skip_to(overdue, :expired)
  }
}

// Whether an attempt at this request may begin.
pub fn Ledger.may_send(self, request: Request, now: Elapsed) -> Bool {
  claim result == (@stopped_at is none and now < request.expires)

  not @is_stopped() and now < request.expires
}

pub fn Ledger.note_failure(edit self, reason: Str) {
  claim identical(self, Ledger { ..old self, failures: @failures })

  @failures.increment(reason)
}

// Counts a busy response that completes nothing. This isn't an outcome, so the request stays in
// flight.
pub fn Ledger.note_busy(edit self, status: u16) {
  claim identical(self, Ledger { ..old self, responses: @responses })
  claim identical(@responses, Responses { ..old @responses, busy: @responses.busy })
  claim @responses.busy.has_added(old @responses.busy, status)

  @responses.busy.add(status)
}

// This isn't an outcome. The request stays in flight, as one that's had no response.
pub fn Ledger.note_too_large(edit self, status: u16) {
  claim identical(self, Ledger { ..old self, responses: @responses })
  claim identical(@responses, Responses { ..old @responses, too_large: @responses.too_large })
  claim @responses.too_large.has_added(old @responses.too_large, status)

  @responses.too_large.add(status)
}

// Gives a request in flight its one outcome. `response` is its last, if one came. The
// time alone decides a race with the deadline, and a response that ties with it wins.
pub fn Ledger.settle(edit self, number: Int, response: Answer?, now: Elapsed) {
  require @in_flight.get(number) is some(due)
    and due <= now
    and (response is not none or now - due >= @deadline or @is_stopped())

  spec took = now - (old @in_flight)[number]
  claim if response is some(answer) and took <= @deadline {
    @has_outcomes_added(old self, now, completed: 1, expired: 0, canceled: 0)
      and @has_completion_added(old self, number, answer, took)
  } else if took >= @deadline {
    @has_outcomes_added(old self, now, completed: 0, expired: 1, canceled: 0)
      and @has_no_completion_added(old self, response)
  } else {
    @has_outcomes_added(old self, now, completed: 0, expired: 0, canceled: 1)
      and @has_no_completion_added(old self, none)
  }

  claim not @in_flight.has(number)
  claim every other, due in old @in_flight { other == number or @in_flight.get(other) == due }

  // If this stops the run, the requests that are due but unsent get their outcomes too.
  claim @stops_just_if_failed(old self, now) and @catches_up_just_if_stopped(old self, now)

  latency = now - @in_flight[number]
  if response is some(answer) and latency <= @deadline {
    @complete(number, answer, latency)
  } else if latency >= @deadline {
    @expire(number, too_late: response)
  } else {
    @cancel(number)
  }

  _ = @stop_if_failed(now)
}

fn Ledger.complete(edit self, number: Int, answer: Answer, latency: Latency) {
  proved require @in_flight.has(number) and latency <= @deadline
  claim @has_completion_added(old self, number, answer, latency)

  _ = @in_flight.swap_remove(number)
  @completed += 1
  @latencies.add(latency)
  @responses.completed.add(answer.status)
  if answer.is_broken_off { @responses.broken_off.add(answer.status) }
  if edit @slices is some(sliced) { sliced.count_response(number, answer, latency) }
}

fn Ledger.expire(edit self, number: Int, too_late: Answer?) {
  proved require @in_flight.has(number)
  claim @has_no_completion_added(old self, too_late)

  // With retries on, every busy response that completes nothing is noted.
  if too_late is some(answer) and is_busy(answer.status) and @retries > 0 {
    @note_busy(answer.status)
  }

  _ = @in_flight.swap_remove(number)
  @expired += 1
  if edit @slices is some(sliced) { sliced.count_misses(:expired, number, number + 1) }
}

fn Ledger.cancel(edit self, number: Int) {
  proved require @in_flight.has(number) and @is_stopped()
  claim @has_no_completion_added(old self, none)

  _ = @in_flight.swap_remove(number)
  @canceled += 1
  if edit @slices is some(sliced) { sliced.count_misses(:canceled, number, number + 1) }
}

// These are the only outcomes that were added, apart from those of a stop at `now`.
spec fn Ledger.has_outcomes_added(
  self,
  before: Ledger,
  now: Duration,
  completed: Int,
  expired: Int,
  canceled: Int,
) -> Bool {
  @completed == before.completed + completed
    and @dropped == before.dropped
    and @expired == before.expired + expired + @expired_by_stop(before, now)
    and @canceled == before.canceled + canceled + @canceled_by_stop(before, now)
}

// The request's time and status are counted once, and it's counted as broken off just if it was.
// Its slice gets the same time, unless it's an error, and no other slice gets one.
spec fn Ledger.has_completion_added(
  self,
  before: Ledger,
  number: Int,
  answer: Answer,
  took: Duration,
) -> Bool {
  broken_off: u16? = if answer.is_broken_off { answer.status } else { none }
  @latencies.exact == before.latencies.exact + [took.micros()]
    and @responses.completed.has_added(before.responses.completed, answer.status)
    and @responses.broken_off.has_added(before.responses.broken_off, broken_off)
    and @responses.busy.has_added(before.responses.busy, none)
    and if answer.status < 400 and not answer.is_broken_off {
      @has_slice_time_added(before, number, took)
    } else {
      @has_same_slice_times(before)
    }
}

// No time or status is counted, except that with retries on, a late busy response counts as busy.
spec fn Ledger.has_no_completion_added(self, before: Ledger, too_late: Answer?) -> Bool {
  busy = if too_late?.status is some(429 | 503) and @retries > 0 { too_late?.status } else { none }
  @latencies.exact == before.latencies.exact
    and @responses.completed.has_added(before.responses.completed, none)
    and @responses.broken_off.has_added(before.responses.broken_off, none)
    and @responses.busy.has_added(before.responses.busy, busy)
    and @has_same_slice_times(before)
}

spec fn Ledger.catches_up_just_if_stopped(self, before: Ledger, now: Duration) -> Bool {
  if @stopped_at == before.stopped_at {
    @due == before.due and @worst_lag == before.worst_lag
  } else {
    @due == max(before.due, @timetable.due_by(now))
      and @worst_lag == max(before.worst_lag, before.lag(now))
  }
}

spec fn Ledger.expired_by_stop(self, before: Ledger, now: Duration) -> Int {
  if @stopped_at == before.stopped_at { 0 } else { before.overdue_unsent(now) }
}

spec fn Ledger.canceled_by_stop(self, before: Ledger, now: Duration) -> Int {
  @due - before.due - @expired_by_stop(before, now)
}

// A port owns its value, so this is how the report gets the ledger back.
pub fn Ledger.snapshot(self) -> Ledger {
  claim identical(result, self)

  self
}
