// What became of the requests that came due in one period of the timetable.
import ./latencies { Latencies, Latency, Thousandths }
import ./timetable { Period }

// The outcomes that have no response.
pub type Miss = dropped | expired | canceled

pub type Slice {
  pub readonly period: Period,
  pub readonly completed: Size = 0,
  pub readonly dropped: Size = 0,
  pub readonly expired: Size = 0,
  pub readonly canceled: Size = 0,
  pub readonly errors: Size = 0,
  pub readonly latencies: Latencies = Latencies.new(),  // of the responses that weren't errors
}

pub fn Slice.new(period: Period) -> Slice { Slice { period } }

// How many requests the timetable gives it, including any that never come due.
pub fn Slice.planned(self) -> Int { @period.end - @period.first }

// How many have their outcomes. Once the run is over, that's all that came due.
pub fn Slice.settled(self) -> Int { @completed + @dropped + @expired + @canceled }

// Errors rank last, along with the requests that weren't completed.
pub fn Slice.percentile(self, share: Thousandths) -> Duration? {
  @latencies.percentile(share, @settled())
}

pub fn Slice.count_response(edit self, status: u16, latency: Latency) {
  require @settled() < @planned()

  @completed += 1
  if status >= 400 { @errors += 1 } else { @latencies.add(latency) }
}

pub fn Slice.count_misses(edit self, miss: Miss, count: Size) {
  require @settled() + count <= @planned()

  match miss {
    :dropped => @dropped += count
    :expired => @expired += count
    :canceled => @canceled += count
  }
}
