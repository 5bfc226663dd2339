// What became of the requests that came due in one period of the timetable.
import ./latencies { Latencies, Latency }
import ./timetable { Period }

// The outcomes that have no response.
pub type Miss = dropped | expired | canceled

pub type Percent = Decimal(3)
pub type Share = Percent where 0 < it <= 100, "must be above 0 and at most 100"

// This share of a slice's requests have to be completed within the time, and not be errors.
pub data Target { within: Duration, share: Share }

pub type Verdict = passed | failed | open

pub data Percentiles { p50: Duration?, p99: Duration? }

pub type Slice {
  pub readonly period: Period,
  pub readonly target: Target?,
  pub readonly completed: Size = 0,
  pub readonly dropped: Size = 0,
  pub readonly expired: Size = 0,
  pub readonly canceled: Size = 0,
  pub readonly errors: Size = 0,
  pub readonly good: Size = 0,

  // The times of the responses that weren't errors. Thousands of slices' times could take
  // gigabytes, so once every request has its outcome, only the percentiles are kept.
  latencies: Latencies = Latencies.new(),
  kept: Percentiles? = none,
}

pub fn Slice.new(period: Period, target: Target?) -> Slice { Slice { period, target } }

// How many requests the timetable gives it, including any that never come due.
pub fn Slice.planned(self) -> Int { @period.end - @period.first }

// How many have their outcomes. Once the run is over, that's all that came due.
pub fn Slice.settled(self) -> Int { @completed + @dropped + @expired + @canceled }

pub fn Slice.has_row(self) -> Bool { @settled() > 0 }

pub fn Slice.verdict(self) -> Verdict {
  target = @target else return :open
  bad = @completed - @good + @dropped + @expired
  if not @makes_share(@planned() - bad, target.share) { return :failed }
  if @makes_share(@good, target.share) { :passed } else { :open }
}

fn Slice.makes_share(self, count: Int, share: Share) -> Bool {
  i128(count) * Percent(100).units >= i128(@planned()) * share.units
}

// Errors rank last, along with the requests that weren't completed.
pub fn Slice.percentiles(self) -> Percentiles {
  @kept else Percentiles {
    p50: @latencies.percentile(500, @settled()),
    p99: @latencies.percentile(990, @settled()),
  }
}

pub fn Slice.count_response(edit self, status: u16, latency: Latency) {
  require @settled() < @planned()

  @completed += 1
  if status >= 400 {
    @errors += 1
  } else {
    @latencies.add(latency)
    if @target is some(target) and latency <= target.within { @good += 1 }
  }

  @free_times_if_done()
}

pub fn Slice.count_misses(edit self, miss: Miss, count: Size) {
  require @settled() + count <= @planned()

  match miss {
    :dropped => @dropped += count
    :expired => @expired += count
    :canceled => @canceled += count
  }

  @free_times_if_done()
}

fn Slice.free_times_if_done(edit self) {
  if @settled() < @planned() { return }
  @kept = @percentiles()
  @latencies = Latencies.new()
}
