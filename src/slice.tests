fn slice_of(planned: Size, share: Share) -> Slice {
  period = Period { start: 0s, length: 1s, rate: 1, first: 0, end: planned }
  Slice.new(period, Target { within: 12_345us, share })
}

test "a response is good up to the target's time, before any rounding, unless it's an error" {
  var slice = slice_of(1, share: 100)
  (status, took, good) = each((399, 12_345us, 1), (200, 12_346us, 0), (400, 0s, 0))
  slice.count_response(Answer { status: u16(status) }, took)
  expect slice.good == good and slice.verdict() == if good == 1 { :passed } else { :failed }
}

test "a slice passes once its share of all that it's given is good" {
  (planned, share, needed) =
    each((10, Percent(90), 9), (10, 90.001, 10), (3, 66.666, 2), (3, 66.667, 3), (1000, 0.001, 1))
  var slice = slice_of(planned, share)
  for _ in 0..needed {
    expect slice.verdict() == :open
    slice.count_response(Answer { status: 200 }, 1ms)
  }

  slice.count_misses(each(Miss.all), planned - needed)
  expect slice.verdict() == :passed
}

test "a slice fails once its share is out of reach, however large it is" {
  var slice = slice_of(31_536_000_000_000, share: 99.999)
  miss: Miss = each(:dropped, :expired)
  slice.count_misses(miss, 315_360_000)
  expect slice.verdict() == :open
  slice.count_misses(miss, 1)
  expect slice.verdict() == :failed
}

test "canceled requests neither pass a slice nor fail it" {
  var slice = slice_of(10, share: 50)
  slice.count_misses(:canceled, 10)
  expect slice.verdict() == :open
}

test "a slice keeps only its percentiles once every request has its outcome" {
  var slice = slice_of(200, share: 99)
  for number in 1..200 { slice.count_response(Answer { status: 200 }, number * 1ms) }
  expect slice.percentiles() == Percentiles { p50: 100ms, p99: 198ms }
  if each(false, true) {
    slice.count_response(Answer { status: 500 }, 0s)
  } else {
    slice.count_misses(:expired, 1)
  }

  expect slice.percentiles() == Percentiles { p50: 100ms, p99: 198ms }
  expect slice.latencies.size == 0
}
