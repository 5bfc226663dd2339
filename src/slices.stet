// Counts each request in the slice in which it came due, which it finds by the request's number.
import ./latencies { Latency }
import ./slice { Miss, Slice, Target }
import ./stage { Length, Rate }
import ./timetable { Timetable }

// How the user asked for the run to be sliced.
pub data Slicing { length: Length, target: Target? = none, stops_early: Bool = false }

pub type Slices {
  pub readonly slicing: Slicing,
  pub readonly list: List<Slice>,
  pub readonly has_failed: Bool = false,  // kept so that no outcome needs a search for a failure
}

pub fn Slices.new(timetable: Timetable, slicing: Slicing) -> Slices {
  periods = timetable.cut(slicing.length)
  Slices { slicing, list: periods.map(period => Slice.new(period, slicing.target)) }
}

pub fn Slices.first_failed(self) -> read Slice? { @list.first_where(it => it.verdict() == :failed) }

// Returns the highest rate that passed before any row didn't, and is below the one that gave way.
pub fn Slices.held_rate(self) -> Rate? {
  gave_way_at = @first_failed()?.period.rate
  var held: Rate? = none
  for slice in @list {
    if not slice.has_row() { continue }
    if slice.verdict() != :passed { break }
    rate = slice.period.rate
    if gave_way_at is some(limit) and rate >= limit { continue }
    held = max(held else rate, rate)
  }

  held
}

pub fn Slices.count_response(edit self, number: Int, status: u16, latency: Latency) {
  index = @index_of(number)
  @list[index].count_response(status, latency)
  if @list[index].verdict() == :failed { @has_failed = true }
}

// Counts the requests from `first` up to but not including `end`, with one step for each slice.
pub fn Slices.count_misses(edit self, miss: Miss, first: Int, end: Int) {
  var number = first
  while number < end {
    index = @index_of(number)
    next = min(@list[index].period.end, end)
    @list[index].count_misses(miss, next - number)
    if @list[index].verdict() == :failed { @has_failed = true }
    number = next
  }
}

fn Slices.index_of(self, number: Int) -> Int {
  @list.partition_point(slice => slice.period.end <= number)
}
