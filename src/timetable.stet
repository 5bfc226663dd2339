// Works out when each request is due. Requests are numbered from 0, and request n is due in the
// microsecond when the load passes n, so a steady 10 a second is due at 0ms, 100ms and so on.
//
// Nothing is stored for each request, so a long run takes no more memory than a short one.
import ./stage {
  Length, Rate, Stage, load_keeps_below_peak, load_never_falls, max_micros, parts_per_request,
  scaled_area,
}

// The highest rate is one request in each microsecond.
const max_load = i128(max_micros) * parts_per_request

pub const max_slices = 10_000

type Micros = Int where 0 <= it <= max_micros
type Load = i128 where 0 <= it <= max_load

// A stage and its place in the run.
data Span { stage: Stage, start: Micros, load_before: Load }

fn Span.end(self) -> Int { @start + @stage.micros }
fn Span.load_after(self) -> i128 { @load_before + @stage.whole_load() }

pub type Timetable { spans: List<Span> = [], micros: Micros = 0, whole_load: Load = 0 }
  // Each stage begins where the one before it ended.
  claim if @spans.first() is some(first) { first.start == 0 and first.load_before == 0 }
  claim every i in 1..@spans.size {
    @spans[i].start == @spans[i - 1].end() and @spans[i].load_before == @spans[i - 1].load_after()
  }
  claim if @spans.last() is some(last) {
    @micros == last.end() and @whole_load == last.load_after()
  } else {
    @micros == 0 and @whole_load == 0
  }
  claim every j in 0..@spans.size {
    every i in 0..j {
      @spans[i].end() <= @spans[j].start and @spans[i].load_after() <= @spans[j].load_before
    }
  }
  claim every span in @spans { span.end() <= @micros and span.load_after() <= @whole_load }

// The part of the timetable that a slice covers. Its requests are numbered from `first`, up to but
// not including `end`.
pub data Period { start: Duration, length: Duration, rate: Rate, first: Size, end: Size }

pub type TooLong {}
pub type TooManySlices {}

pub spec fn Timetable.stages(self) -> [Stage] { @spans.map(span => span.stage) }

pub fn Timetable.new() -> Timetable {
  claim result.stages() == []

  Timetable {}
}

// Adds a stage at the end.
pub fn Timetable.add(edit self, stage: Stage) {
  claim if succeeds { @stages() == (old self).stages() + [stage] }

  if stage.micros > max_micros - @micros { fail TooLong {} }
  span = Span { stage, start: @micros, load_before: @whole_load }
  @spans.push(span)
  @micros = span.end()
  @whole_load = span.load_after()
}

// The number of requests in the whole run.
pub fn Timetable.size(self) -> Int { requests_begun(@whole_load) }

// Returns how many requests are due at or before `time`, which counts from the start of the run.
pub fn Timetable.due_by(self, time: Duration) -> Int {
  claim 0 <= result <= @size()
  claim if time < 0s { result == 0 }

  @due_before(time.micros() + 1)
}

pub fn Timetable.due_at(self, number: Int) -> Duration {
  require 0 <= number < @size()
  claim @due_by(result - 1us) <= number < @due_by(result)

  var low = 0, high = @micros
  while high - low > 1 {
    invariant 0 <= low < high <= @micros and @due_before(low) <= number < @due_before(high)

    middle = low + (high - low) / 2
    if @due_before(middle) <= number { low = middle } else { high = middle }
  }

  low * 1us
}

// Cuts each stage into periods of this length, from its own start, so its last may be shorter.
pub fn Timetable.cut(self, length: Length) -> List<Period> {
  claim if succeeds { result.size <= max_slices and @is_covered_by(result) }

  var periods = List<Period>()
  for index, span in @spans {
    invariant @is_covered_until(periods, if index == 0 { 0 } else { @spans[index - 1].end() })

    var start = span.start
    while start < span.end() {
      invariant @is_covered_until(periods, start)

      if periods.size == max_slices { fail TooManySlices {} }
      end = min(start + length, span.end())
      proof due_never_falls(self, (start - 1) * 1us, (end - 1) * 1us)
      periods.push(Period {
        start: start * 1us,
        length: (end - start) * 1us,
        rate: span.stage.mean_rate(start - span.start, end - span.start),
        first: @due_before(start),
        end: @due_before(end),
      })

      start = end
    }
  }

  periods
}

// Each request's number is in exactly one of the periods, and it's due in that one.
pub spec fn Timetable.is_covered_by(self, periods: [Period]) -> Bool {
  are_in_order(periods)
    and count_in(periods) == @size()
    and every it in periods { @agrees_with(it) }
}

spec fn Timetable.is_covered_until(self, periods: [Period], micros: Int) -> Bool {
  are_in_order(periods)
    and count_in(periods) == @due_before(micros)
    and every it in periods { @agrees_with(it) }
}

pub spec fn are_in_order(periods: [Period]) -> Bool {
  every i in 0..periods.size {
    periods[i].first == (if i == 0 { 0 } else { periods[i - 1].end })
      and periods[i].first <= periods[i].end
      and every j in i + 1..periods.size { periods[i].end <= periods[j].first }
  }
}

pub spec fn count_in(periods: [Period]) -> Int { periods.last()?.end else 0 }

pub spec fn Timetable.agrees_with(self, period: Period) -> Bool {
  period.first == @due_by(period.start - 1us)
    and period.end == @due_by(period.start + period.length - 1us)
}

// A period has just the requests that are due in it, including one that's due as it begins.
pub proof fn has_what_is_due_in_it(timetable: Timetable, period: Period, number: Int) {
  require timetable.agrees_with(period) and 0 <= number < timetable.size()
  claim (period.first <= number < period.end)
    == (period.start <= timetable.due_at(number) < period.start + period.length)

  due_from_its_time(timetable, number, period.start - 1us)
  due_from_its_time(timetable, number, period.start + period.length - 1us)
}

fn Timetable.due_before(self, micros: Int) -> Int { requests_begun(@load(micros)) }

fn Timetable.load(self, micros: Int) -> Load {
  claim 0 <= result <= @whole_load
  claim every span in @spans {
    if span.start <= micros < span.end() {
      result == span.load_before + span.stage.load(micros - span.start)
    }
  }

  if micros <= 0 { return 0 }
  if micros >= @micros { return @whole_load }
  span = @spans[@span_index(micros)]
  span.load_before + span.stage.load(micros - span.start)
}

fn Timetable.span_index(self, micros: Int) -> Int {
  require 0 <= micros < @micros
  claim 0 <= result < @spans.size and @spans[result].start <= micros < @spans[result].end()

  @spans.partition_point(span => span.end() <= micros)
}

fn requests_begun(load: Load) -> Int {
  claim (result - 1) * parts_per_request < load <= result * parts_per_request

  Int((load + parts_per_request - 1) / parts_per_request)
}

// A request that has come due stays due. So `due_at` has just one answer, and requests come in
// order.
pub proof fn due_never_falls(timetable: Timetable, earlier: Duration, later: Duration) {
  require earlier <= later
  claim timetable.due_by(earlier) <= timetable.due_by(later)

  first = earlier.micros() + 1
  second = later.micros() + 1
  if 0 < first and second < timetable.micros {
    span = timetable.spans[timetable.span_index(first)]
    if second <= span.end() {
      load_never_falls(span.stage, first - span.start, second - span.start)
    }
  }
}

// A request is counted as due from its due time on, and never before.
pub proof fn due_from_its_time(timetable: Timetable, number: Int, time: Duration) {
  require 0 <= number < timetable.size()
  claim (number < timetable.due_by(time)) == (timetable.due_at(number) <= time)

  due = timetable.due_at(number)
  if time < due { due_never_falls(timetable, time, due - 1us) }
  if due <= time { due_never_falls(timetable, due, time) }
}

// The claims below say what's due from the stages alone. An area is a rate in thousandths a second
// times a length in microseconds, doubled to keep a mean whole. Its unit is written out here, so
// that they don't share a slip in the code's.
spec fn area_of_requests(count: Int) -> Int { count * 1000 * 1_000_000 * 2 }

spec fn area_of(stages: [Stage]) -> Int {
  stages.sum(stage => (stage.from.units + stage.to.units) * stage.micros)
}

spec fn length_of(stages: [Stage]) -> Int { stages.sum(stage => stage.micros) }

// At any point in any stage, the count that's due is the area under the rate so far, rounded up.
pub proof fn count_is_the_area(timetable: Timetable, index: Int, time: Duration) {
  spec stages = timetable.stages()
  spec elapsed = time.micros() + 1 - length_of(stages[..index])

  require 0 <= index < stages.size and 0 <= elapsed <= stages[index].micros

  // Both sides are multiplied by the stage's length, as `scaled_area` is.
  spec scale = stages[index].micros
  spec area = area_of(stages[..index]) * scale + scaled_area(stages[index], elapsed)
  spec count = timetable.due_by(time)
  claim area_of_requests(count - 1) * scale < area <= area_of_requests(count) * scale

  span_follows_from_stages(timetable, index)

  // Rounding up to a whole part, and then to a whole request, is the same as rounding up once.
  span = timetable.spans[index]
  load = span.load_before + span.stage.load(elapsed)
  prove timetable.load(time.micros() + 1) == load
  prove area_of_requests(count - 1) <= load - 1 and load <= area_of_requests(count)
}

// The whole run has the whole area's requests, and they're all due by its end.
pub proof fn size_is_the_area(timetable: Timetable, time: Duration) {
  spec size = timetable.size()
  claim area_of_requests(size - 1) < area_of(timetable.stages()) <= area_of_requests(size)
  claim if time.micros() >= length_of(timetable.stages()) { timetable.due_by(time) == size }

  if timetable.spans.size > 0 {
    span_follows_from_stages(timetable, timetable.spans.size - 1)
  }
}

// There's no burst: no part of a stage has a whole request more than its highest rate allows. So
// nothing comes due in a pause.
pub proof fn never_bursts(timetable: Timetable, index: Int, earlier: Duration, later: Duration) {
  spec stages = timetable.stages()
  spec start = length_of(stages[..index])

  require 0 <= index < stages.size
  require start - 1 <= earlier.micros() <= later.micros() < start + stages[index].micros

  spec came_due = timetable.due_by(later) - timetable.due_by(earlier)
  claim (came_due - 1) * 1000 * 1_000_000
    < stages[index].peak() * (later.micros() - earlier.micros())

  span_follows_from_stages(timetable, index)
  load_keeps_below_peak(stages[index], earlier.micros() + 1 - start, later.micros() + 1 - start)
}

proof fn span_follows_from_stages(timetable: Timetable, index: Int) {
  require 0 <= index < timetable.spans.size

  spec span = timetable.spans[index]
  claim span.start == length_of(timetable.stages()[..index])
  claim span.load_before == area_of(timetable.stages()[..index])
  claim span.end() == length_of(timetable.stages()[..index + 1])
  claim span.load_after() == area_of(timetable.stages()[..index + 1])

  if index > 0 { span_follows_from_stages(timetable, index - 1) }
}
