// Counts each request in the slice in which it came due, which it finds by the request's number.
import ./answer { Answer }
import ./latencies { Latency }
import ./slice { Miss, Slice, Target }
import ./stage { Length, Rate }
import ./timetable { Period, Timetable, are_in_order, count_in }

// How the user asked for the run to be sliced.
pub data Slicing { length: Length, target: Target? = none, stops_early: Bool = false }

pub type Slices {
  pub readonly slicing: Slicing,
  pub readonly list: List<Slice>,
  pub readonly has_failed: Bool = false,  // kept so that no outcome needs a search for a failure
  pub readonly periods: ProofOnly<List<Period>>,
}
  claim are_in_order(@periods) and @list.size == @periods.size
  claim every i, slice in @list {
    slice.period == @periods[i] and slice.target == @slicing.target
  }
  claim @has_failed == any slice in @list { slice.verdict() == :failed }
  claim every method {
    @periods == old @periods and @slicing == old @slicing and (@has_failed or not old @has_failed)
  }

pub spec fn Slices.completed(self) -> Int { @list.sum(it => it.completed) }

pub spec fn Slices.missed(self, miss: Miss) -> Int { @list.sum(it => it.missed(miss)) }

// How many of a period's requests are numbered below `end`.
pub spec fn count_below(period: Period, end: Int) -> Int {
  max(min(end, period.end) - period.first, 0)
}

pub fn Slices.new(timetable: Timetable, slicing: Slicing) -> Slices {
  claim if succeeds {
    timetable.is_covered_by(result.periods)
      and result.slicing == slicing
      and not result.has_failed
      and result.completed() == 0
      and every miss: Miss { result.missed(miss) == 0 }
      and every slice in result.list { slice.settled() == 0 }
  }

  periods = timetable.cut(slicing.length)
  list = periods.map(period => Slice.new(period, slicing.target))
  Slices { slicing, list, periods: proof_only(periods) }
}

pub fn Slices.first_failed(self) -> read Slice? { @list.first_where(it => it.verdict() == :failed) }

// Returns the highest rate that passed before any row didn't, and is below the one that gave way.
pub fn Slices.held_rate(self) -> Rate? {
  claim every i, slice in @list {
    if @was_held(i) { result is some(rate) and slice.period.rate <= rate }
  }

  claim if result is some(rate) {
    any i, slice in @list { @was_held(i) and slice.period.rate == rate }
  }

  gave_way_at = @first_failed()?.period.rate
  var held: Rate? = none
  for index, slice in @list {
    invariant every i in 0..index { not @list[i].has_row() or @list[i].verdict() == :passed }
    invariant every i in 0..index {
      if @was_held(i) { held is some(highest) and @list[i].period.rate <= highest }
    }

    if not slice.has_row() { continue }
    if slice.verdict() != :passed { break }
    rate = slice.period.rate
    if gave_way_at is some(limit) and rate >= limit { continue }
    held = max(held else rate, rate)
  }

  held
}

spec fn Slices.was_held(self, index: Int) -> Bool {
  @list[index].has_row()
    and every i in 0..=index { not @list[i].has_row() or @list[i].verdict() == :passed }
    and if @first_failed() is some(failed) { @list[index].period.rate < failed.period.rate }
}

pub fn Slices.count_response(edit self, number: Int, answer: Answer, latency: Latency) {
  proved require 0 <= number < count_in(@periods)
  claim every i, period in @periods {
    if period.first <= number < period.end {
      @list[i].has_response_added((old @list)[i], answer, latency)
    } else {
      identical(@list[i], (old @list)[i])
    }
  }

  claim @completed() == (old self).completed() + 1
  claim every miss: Miss { @missed(miss) == (old self).missed(miss) }

  index = @index_of(number)
  @list[index].count_response(answer, latency)
  if @list[index].verdict() == :failed { @has_failed = true }
}

// Counts the requests from `first` up to but not including `end`, with one step for each slice.
pub fn Slices.count_misses(edit self, miss: Miss, first: Int, end: Int) {
  proved require 0 <= first <= end <= count_in(@periods)
  claim @has_misses_added(old self, miss, first, end)

  var number = first
  while number < end {
    invariant first <= number <= end and @has_misses_added(old self, miss, first, number)

    index = @index_of(number)
    next = min(@list[index].period.end, end)
    @list[index].count_misses(miss, next - number)
    if @list[index].verdict() == :failed { @has_failed = true }
    number = next
  }
}

pub spec fn Slices.has_misses_added(
  self,
  before: Slices,
  miss: Miss,
  first: Int,
  end: Int,
) -> Bool {
  @periods == before.periods
    and @list.size == before.list.size
    and @completed() == before.completed()
    and every other: Miss {
      @missed(other) == before.missed(other) + if other == miss { end - first } else { 0 }
    }
    and every i, slice in @list {
      count = count_below(slice.period, end) - count_below(slice.period, first)
      slice.has_misses_added(before.list[i], miss, count)
    }
}

fn Slices.index_of(self, number: Int) -> Int {
  proved require 0 <= number < count_in(@periods)
  claim 0 <= result < @list.size and @periods[result].first <= number < @periods[result].end

  @list.partition_point(slice => slice.period.end <= number)
}
