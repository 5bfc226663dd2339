// What became of the requests that came due in one period of the timetable.
import ./answer { Answer }
import ./latencies { Latencies, Latency, is_percentile, truly_within }
import ./timetable { Period }

// The outcomes that have no response.
pub type Miss = dropped | expired | canceled

pub type Percent = Decimal(3)
pub type Share = Percent where 0 < it <= 100, "must be above 0 and at most 100"

// This share of a slice's requests have to be completed within the time, and not be errors.
pub data Target { within: Duration, share: Share }

pub type Verdict = passed | failed | open

pub data Percentiles { p50: Duration?, p99: Duration? }

pub type Slice {
  pub readonly period: Period,
  pub readonly target: Target?,
  pub readonly completed: Size = 0,
  pub readonly dropped: Size = 0,
  pub readonly expired: Size = 0,
  pub readonly canceled: Size = 0,
  pub readonly errors: Size = 0,
  pub readonly good: Size = 0,

  // The times of the responses that weren't errors. Thousands of slices' times could take
  // gigabytes, so once every request has its outcome, only the percentiles are kept.
  latencies: Latencies = Latencies.new(),
  kept: Percentiles? = none,
  pub readonly exact: ProofOnly<List<Int>> = proof_only([]),  // all those times, in microseconds
}
  claim @settled() <= @planned()
  claim @exact.size + @errors == @completed
  claim @good
    == if @target is some(target) { truly_within(@exact, target.within.micros()) } else { 0 }
  claim if @kept is some(kept) {
    @settled() == @planned() and are_percentiles(kept, @exact, @settled())
  } else {
    @latencies.exact == @exact
  }
  claim every method { @period == old @period and @target == old @target }

spec fn are_percentiles(found: Percentiles, times: [Int], population: Int) -> Bool {
  is_percentile(found.p50, times, 500, population)
    and is_percentile(found.p99, times, 990, population)
}

pub fn Slice.new(period: Period, target: Target?) -> Slice {
  require period.first <= period.end

  Slice { period, target }
}

// How many requests the timetable gives it, including any that never come due.
pub fn Slice.planned(self) -> Int { @period.end - @period.first }

// How many have their outcomes. Once the run is over, that's all that came due.
pub fn Slice.settled(self) -> Int { @completed + @dropped + @expired + @canceled }

pub fn Slice.has_row(self) -> Bool { @settled() > 0 }

pub fn Slice.verdict(self) -> Verdict {
  // A share is in thousandths of a percent, and is of all that the timetable gives the slice.
  claim if @target is some(target) {
    needed = target.share.units * (@period.end - @period.first)
    really_good = truly_within(@exact, target.within.micros())
    undecided = @canceled + @planned() - @settled()
    (result == :passed) == (really_good * 100_000 >= needed)
      and (result == :failed) == ((really_good + undecided) * 100_000 < needed)
  } else {
    result == :open
  }

  target = @target else return :open
  bad = @completed - @good + @dropped + @expired
  if not @makes_share(@planned() - bad, target.share) { return :failed }
  if @makes_share(@good, target.share) { :passed } else { :open }
}

fn Slice.makes_share(self, count: Int, share: Share) -> Bool {
  i128(count) * Percent(100).units >= i128(@planned()) * share.units
}

// Errors rank last, along with the requests that weren't completed.
pub fn Slice.percentiles(self) -> Percentiles {
  claim are_percentiles(result, @exact, @settled())

  @kept else Percentiles {
    p50: @latencies.percentile(500, @settled()),
    p99: @latencies.percentile(990, @settled()),
  }
}

pub fn Slice.count_response(edit self, answer: Answer, latency: Latency) {
  require @settled() < @planned()
  claim @has_response_added(old self, answer, latency)

  // A service can't pass by breaking its responses off, whatever their status or their speed.
  claim if answer.is_broken_off { @good == old @good and @errors == old @errors + 1 }

  @completed += 1
  if answer.status >= 400 or answer.is_broken_off {
    @errors += 1
  } else {
    @latencies.add(latency)
    @exact = proof_only(@exact + [latency.micros()])
    if @target is some(target) and latency <= target.within { @good += 1 }
  }

  @free_times_if_done()
}

pub fn Slice.count_misses(edit self, miss: Miss, count: Size) {
  require @settled() + count <= @planned()
  claim @has_misses_added(old self, miss, count)

  match miss {
    :dropped => @dropped += count
    :expired => @expired += count
    :canceled => @canceled += count
  }

  @free_times_if_done()
}

fn Slice.free_times_if_done(edit self) {
  if @settled() < @planned() { return }
  @kept = @percentiles()
  @latencies = Latencies.new()
}

pub spec fn Slice.has_response_added(
  self,
  before: Slice,
  answer: Answer,
  latency: Duration,
) -> Bool {
  is_timed = answer.status < 400 and not answer.is_broken_off
  @completed == before.completed + 1
    and @exact == (if is_timed { before.exact + [latency.micros()] } else { before.exact })
    and @dropped == before.dropped
    and @expired == before.expired
    and @canceled == before.canceled
}

pub spec fn Slice.has_misses_added(self, before: Slice, miss: Miss, count: Int) -> Bool {
  @completed == before.completed
    and @exact == before.exact
    and @dropped == before.dropped + (if miss == :dropped { count } else { 0 })
    and @expired == before.expired + (if miss == :expired { count } else { 0 })
    and @canceled == before.canceled + (if miss == :canceled { count } else { 0 })
}

pub spec fn Slice.missed(self, miss: Miss) -> Int {
  match miss {
    :dropped => @dropped
    :expired => @expired
    :canceled => @canceled
  }
}
