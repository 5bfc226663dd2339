import ./stage { Rate }

fn ramp(length: Duration, from: Rate, to: Rate) -> Stage {
  Stage { micros: length.micros(), from, to }
}

fn timetable_of(stages: [Stage]) -> Timetable {
  var timetable = Timetable.new()
  for each_stage in stages { timetable.add(each_stage) }
  timetable
}

fn due_times(stages: [Stage]) -> List<Duration> {
  timetable = timetable_of(stages)
  List.filled_by(timetable.size(), number => timetable.due_at(number))
}

test "a steady rate spaces requests evenly from the start" {
  expect due_times([ramp(1s, 4, 4)]) == [0ms, 250ms, 500ms, 750ms]
  expect due_times([ramp(5s, 0.5, 0.5)]) == [0s, 2s, 4s]
}

// The load of these ramps is t² and 4 - (2 - t)².
test "requests come closer together on the way up, and further apart on the way down" {
  expect due_times([ramp(2s, 0, 4)]) == [0s, 1s, 1_414_213us, 1_732_050us]
  expect due_times([ramp(2s, 4, 0)]) == [0s, 267_949us, 585_786us, 1s]
}

test "nothing is due during a pause" {
  expect due_times([ramp(1s, 0, 0), ramp(1s, 2, 2), ramp(5s, 0, 0), ramp(1s, 1, 1)])
    == [1s, 1500ms, 7s]
  expect due_times([ramp(1s, 0, 0)]).is_empty()
  expect due_times([]).is_empty()
}

test "a fraction of a request carries over to the next stage" {
  expect due_times(List.filled(10, ramp(300ms, 1, 1))) == [0s, 1s, 2s]
}

test "a year at the highest rate doesn't drift, and nothing longer is accepted" {
  var timetable = timetable_of([ramp(24h * 365, 1_000_000, 1_000_000)])
  expect timetable.size() == 31_536_000_000_000
  expect timetable.due_at(timetable.size() - 1) == 24h * 365 - 1us
  expect timetable.due_by(forever) == timetable.size()
  expect timetable.add(ramp(1us, 1, 1)) fails TooLong {}
}

data SmallStage { ms: SmallLength, from: u8, to: u8 }
type SmallLength = Int where 1 <= it <= 300

fn expect_counts_of_model(small: [SmallStage]) {
  timetable = timetable_of(small.map(it => ramp(it.ms * 1ms, Rate(it.from), Rate(it.to))))

  // The model adds up the rate at the middle of each millisecond. `earlier` counts 2000ths of a
  // request, and `load` is that times the stage's length, so that it stays whole.
  var earlier = 0, now = 0ms
  for it in small {
    var load = earlier * it.ms
    for ms in 0..it.ms {
      load += 2 * Int(it.from) * it.ms + (Int(it.to) - it.from) * (2 * ms + 1)
      now += 1ms
      expect timetable.due_by(now - 1us) == load.ceil_div(2000 * it.ms)
    }

    earlier = load / it.ms
  }

  expect timetable.size() == timetable.due_by(now)
}

test "the count that's due matches a sum of the rate" (small: List<SmallStage>) {
  expect_counts_of_model(small)
}

test "many stages that add up to a whole number of requests don't gain one" {
  expect_counts_of_model(List.filled(125, SmallStage { ms: 298, from: 140, to: 84 }))
}

test "requests are due in order, at any size" (stages: List<Stage>, pick: u64) {
  var timetable = Timetable.new()
  for each_stage in stages {
    timetable.add(each_stage) catch TooLong(_) {}
  }

  if timetable.size() < 2 { return }
  number = Int(pick % u64(timetable.size() - 1))
  expect timetable.due_at(number) < timetable.due_at(number + 1)
}

fn periods_of(stages: [Stage], length: Duration) -> List<Period> {
  timetable_of(stages).cut(length.micros())
}

test "each stage is cut from its own start, and its last period may be shorter" {
  periods = periods_of([ramp(900ms, 0, 10), ramp(250ms, 0, 0), ramp(500ms, 5, 5)], 200ms)
  expect periods.map(it => it.start.ms()) == [0, 200, 400, 600, 800, 900, 1100, 1150, 1350, 1550]
  expect periods.map(it => it.length.ms()) == [200, 200, 200, 200, 100, 200, 50, 200, 200, 100]
  expect periods.map(it => it.rate) == [1.111, 3.333, 5.555, 7.777, 9.444, 0, 0, 5, 5, 5]
  expect periods.map(it => it.end - it.first) == [1, 0, 1, 2, 1, 0, 0, 1, 1, 0]
}

test "a request that's due just as a period begins belongs to it" {
  expect periods_of([ramp(1s, 4, 4)], 500ms).map(it => (it.first, it.end)) == [(0, 2), (2, 4)]
  expect periods_of([ramp(1s, 4, 4)], 500_001us).map(it => (it.first, it.end)) == [(0, 3), (3, 4)]
}

test "there can be 10,000 periods, empty ones included" {
  expect periods_of([ramp(500ms, 1, 1), ramp(9999s, 0, 0)], 1s).size == 10_000
  expect periods_of([ramp(500ms, 1, 1), ramp(9_999_500ms, 0, 0)], 1s) fails TooManySlices {}
  expect periods_of([ramp(24h * 365, 1, 1)], 1us) fails TooManySlices {}
}

test "the longest and steepest ramp has its mean rates" {
  periods = periods_of([ramp(24h * 365, 1_000_000, 0)], 24h * 73)
  expect periods.map(it => it.rate) == [900_000, 700_000, 500_000, 300_000, 100_000]
}
