// Counts each request in the slice in which it came due, which it finds by the request's number.
import ./latencies { Latency }
import ./slice { Miss, Slice }
import ./stage { Length }
import ./timetable { Timetable }

// How the user asked for the run to be sliced.
pub data Slicing { length: Length }

pub type Slices { pub readonly list: List<Slice> }

pub fn Slices.new(timetable: Timetable, slicing: Slicing) -> Slices {
  Slices { list: timetable.cut(slicing.length).map(period => Slice.new(period)) }
}

pub fn Slices.count_response(edit self, number: Int, status: u16, latency: Latency) {
  index = @index_of(number)
  @list[index].count_response(status, latency)
}

// Counts the requests from `first` up to but not including `end`, with one step for each slice.
pub fn Slices.count_misses(edit self, miss: Miss, first: Int, end: Int) {
  var number = first
  while number < end {
    index = @index_of(number)
    next = min(@list[index].period.end, end)
    @list[index].count_misses(miss, next - number)
    number = next
  }
}

fn Slices.index_of(self, number: Int) -> Int {
  @list.partition_point(slice => slice.period.end <= number)
}
