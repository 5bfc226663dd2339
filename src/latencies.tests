fn latencies_of(times: [Latency]) -> Latencies {
  var latencies = Latencies.new()
  for time in times { latencies.add(time) }
  latencies
}

test "ranks count from the fastest, and ties take a rank each" {
  latencies = latencies_of([9ms, 0ms, 5ms, 5ms])
  expect List.filled_by(5, index => latencies.at_rank(index + 1)) == [0ms, 5ms, 5ms, 9ms, none]
  expect Latencies.new().at_rank(1) is none
}

test "a time is rounded up, but never past the slowest" {
  latencies = latencies_of([9999us, 10_001us, 1_234_001us])
  expect latencies.at_rank(1) == 9999us
  expect latencies.at_rank(2) == 10_010us
  expect latencies.at_rank(3) == 1_234_001us
}

test "each rank is at most 0.1% above that of a sorted list" (times: List<Latency>) {
  latencies = latencies_of(times)
  for index, exact in times.sorted() {
    expect latencies.at_rank(index + 1) is some(time) and exact <= time <= exact + exact / 1000
  }
}

test "many different times share few buckets" {
  latencies = latencies_of(List.filled_by(50_000, index => 1s + index * 1us))
  expect latencies.counts.size == 51
}
