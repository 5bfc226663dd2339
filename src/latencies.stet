// Response times, counted in buckets so that memory doesn't grow with the number of requests.
// Each time is rounded up to four significant digits, so none is made to look faster than it was.

pub type Latency = Duration where it >= 0s
pub type PerMille = Int where 1 <= it <= 1000  // A percentile's share, so p99 is 990.

pub type Latencies {
  counts: Map<Int, Size> = Map(),  // by rounded microseconds
  pub readonly size: Size = 0,
  pub readonly slowest: Latency = 0s,
  pub readonly exact: ProofOnly<List<Int>> = proof_only([]),  // every time, in microseconds
}
  claim @size == @exact.size
  claim every micros in @exact { micros <= @slowest.micros() }
  claim every limit: Int { bucketed(@counts, limit) <= truly_within(@exact, limit) }
  claim every limit: Int { bucketed(@counts, limit) >= well_within(@exact, limit) }

pub spec fn truly_within(exact: [Int], limit: Int) -> Int { exact.count(micros => micros <= limit) }

// Counts the times that would be within the limit even if they were 0.1% slower.
pub spec fn well_within(exact: [Int], limit: Int) -> Int {
  exact.count(micros => micros + micros / 1000 <= limit)
}

spec fn bucketed(counts: Map<Int, Size>, limit: Int) -> Int {
  counts.entry_list().sum(entry => if entry.key <= limit { entry.value } else { 0 })
}

pub fn Latencies.new() -> Latencies { Latencies {} }

pub fn Latencies.add(edit self, latency: Latency) {
  claim @exact == old @exact + [latency.micros()]

  @counts.get_or_insert(round_up(latency.micros()), 0) += 1
  @size += 1
  @slowest = max(@slowest, latency)
  @exact = proof_only(@exact + [latency.micros()])
}

// Returns the time that this share of a population was within. Those that have no time rank last.
pub fn Latencies.percentile(self, share: PerMille, population: Size) -> Duration? {
  claim is_percentile(result, @exact, share, population)

  if population == 0 { none } else { @at_rank(nearest_rank(share, population)) }
}

// This share of the population really was within the time, which is at most 0.1% above the least
// such time. It's none just when there isn't one.
pub spec fn is_percentile(found: Duration?, times: [Int], share: Int, population: Int) -> Bool {
  time = found else return population == 0 or times.size * 1000 < share * population
  population > 0
    and times.size * 1000 >= share * population
    and truly_within(times, time.micros()) * 1000 >= share * population
    and (time == 0s or well_within(times, time.micros() - 1) * 1000 < share * population)
}

// Returns the lowest rank that covers this share of the population.
pub fn nearest_rank(share: PerMille, population: Size) -> Int {
  claim (result - 1) * 1000 < share * population <= result * 1000

  Int((i128(share) * population + 999) / 1000)
}

// Returns the time that `rank` of the responses were within, or none if there aren't that many.
pub fn Latencies.at_rank(self, rank: Int) -> Duration? {
  require rank >= 1
  claim (result is none) == (rank > @size)

  // It's never too fast, and at most 0.1% too slow.
  claim if result is some(time) { truly_within(@exact, time.micros()) >= rank }
  claim if result is some(time) { time == 0s or well_within(@exact, time.micros() - 1) < rank }

  if rank > @size { return none }
  var too_short = -1, enough = @slowest.micros()
  while enough - too_short > 1 {
    // The search may overshoot, but `enough` always has `rank` of the true times within it.
    invariant -1 <= too_short < enough and truly_within(@exact, enough) >= rank

    middle = too_short + (enough - too_short) / 2
    if @count_within(middle) >= rank { enough = middle } else { too_short = middle }
  }

  enough * 1us
}

fn Latencies.count_within(self, limit: Int) -> Int {
  claim result == bucketed(@counts, limit)

  @counts.entry_list().sum(entry => if entry.key <= limit { entry.value } else { 0 })
}

fn round_up(micros: Int) -> Int {
  require 0 <= micros <= 1 << 60
  claim micros <= result <= micros + micros / 1000

  var step = 1
  while micros / step >= 10_000 { step *= 10 }
  micros.round_up(step)
}
