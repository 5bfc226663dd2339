// One stage of a timetable, in which the rate moves in a straight line from one value to another.
//
// The *load* at a time is the area under the rate so far, which is how many requests have been
// asked for. It's kept in whole *parts* of a request, so that no rounding builds up over a long
// run.

// The clock counts microseconds, so it can't space requests more closely than this.
pub const max_rate = 1_000_000

// A year. With `max_rate`, it keeps the arithmetic below inside an i128.
pub const max_micros = 365 * 24 * 3600 * 1_000_000

// A rate of 0.001 a second adds two parts in a microsecond. That makes a whole stage's load a whole
// number, although its mean rate is half of a sum.
pub const parts_per_request = 2_000_000_000

pub type Thousandths = Decimal(3)
pub type Rate = Thousandths where 0 <= it <= max_rate  // requests a second
pub type Length = Int where 1 <= it <= max_micros

pub data Stage { micros: Length, from: Rate, to: Rate }

pub fn Stage.whole_load(self) -> i128 { (i128(@from.units) + @to.units) * @micros }

// Returns the load of the first `elapsed` microseconds, rounded up to a whole part.
pub fn Stage.load(self, elapsed: Int) -> i128 {
  require 0 <= elapsed <= @micros
  claim (result - 1) * @micros < scaled_area(self, elapsed) <= result * @micros
  claim 0 <= result <= @whole_load()
  claim if elapsed == 0 { result == 0 }
  claim if elapsed == @micros { result == @whole_load() }

  time = i128(elapsed)
  rise = i128(@to.units) - @from.units
  (2 * time * @from.units * @micros + rise * time * time + @micros - 1) / @micros
}

// Returns the mean rate between two times in the stage, rounded down.
pub fn Stage.mean_rate(self, start: Int, end: Int) -> Rate {
  require 0 <= start < end <= @micros

  // A mean is an area divided by its width. Both are scaled here as `scaled_area` is.
  spec area = scaled_area(self, end) - scaled_area(self, start)
  spec width = 2 * @micros * (end - start)
  claim result.units * width <= area < (result.units + 1) * width

  // It's the rate halfway between them.
  halves = i128(start) + end
  weighted = (2 * @micros - halves) * @from.units + halves * @to.units
  Rate(Thousandths.units(Int(weighted / (2 * @micros))))
}

// The area of a trapezoid is its width times the mean of its sides, which here are the rates at the
// start and at `elapsed`. This is in parts, and is multiplied by the stage's length to keep it
// whole.
pub spec fn scaled_area(stage: Stage, elapsed: Int) -> Int {
  first = stage.from.units * stage.micros
  last = stage.from.units * (stage.micros - elapsed) + stage.to.units * elapsed
  elapsed * (first + last)
}

pub proof fn load_never_falls(stage: Stage, earlier: Int, later: Int) {
  require 0 <= earlier <= later <= stage.micros
  claim stage.load(earlier) <= stage.load(later)
}

pub proof fn load_keeps_below_peak(stage: Stage, earlier: Int, later: Int) {
  require 0 <= earlier <= later <= stage.micros
  claim stage.load(later) - stage.load(earlier) <= 2 * stage.peak() * (later - earlier)

  // What's added is the width times the sum of the rates at both ends.
  width = later - earlier
  sides =
    stage.from.units * (2 * stage.micros - earlier - later) + stage.to.units * (earlier + later)
  prove scaled_area(stage, later) - scaled_area(stage, earlier) == width * sides
  prove sides <= 2 * stage.peak() * stage.micros
  prove width * sides <= width * 2 * stage.peak() * stage.micros
}

// The stage's highest rate, in thousandths of a request a second.
pub spec fn Stage.peak(self) -> Int { max(@from.units, @to.units) }

test "a steady rate adds the same load each second" {
  steady = Stage { micros: 10_000_000, from: 2.5, to: 2.5 }
  expect steady.load(2_000_000) == 5 * parts_per_request
  expect steady.whole_load() == 25 * parts_per_request
}

test "the first half of a ramp from or to zero has a quarter or three quarters of its load" {
  expect Stage { micros: 2_000_000, from: 0, to: 100 }.load(1_000_000) == 25 * parts_per_request
  expect Stage { micros: 2_000_000, from: 100, to: 0 }.load(1_000_000) == 75 * parts_per_request
}

test "the longest and busiest stage fits" {
  stage = Stage { micros: max_micros, from: each(0, max_rate), to: each(0, max_rate) }
  expect stage.load(max_micros) == stage.whole_load()
}
