// Which responses complete a request, including those that are too large or broken off.
import server/scenarios { Behavior, FakeResponse, Peers, set_peer, set_peer_behavior }
import /src/main { begin, drive, report_of, with_service }
import ./fake_service {
  FakeService, HeaderCount, HeaderSize, answer_with_too_much, broken_off, is_about, padding,
}
import ./printed { Counts, column, conclusion, count, counts, rows, time_of, too_large }

with Peers = FakeService {}

type Status = Int where 200 <= it <= 599 and it != 204 and it != 304  // Those two have no body.

test "any status completes a request, and isn't retried or followed" with scenarios {
  with_service(() => {
    status = each(204, 302, 404, 429, 500, 503)
    set_peer("service", :status(status))
    printed = drive("1s 3")
    expect counts(printed) == Counts { completed: 3 } and count(printed, "{status}") == 3
  })
}

test "a response is timed to the end of its body, which has to beat the deadline" with scenarios {
  with_service(() => {
    status = each(200, 500)
    trickle = Behavior { response: :status(status), body: "x".repeat(100), send_duration: 2s }
    set_peer_behavior("service", trickle)
    expect is_about(time_of(drive("1s 1"), "max"), 2s)
    expect counts(drive("1s 1", "--deadline 1s")) == Counts { expired: 1 }
  })
}

test "no response is timed before its last byte, whatever its status or its headers" (
  status: Status,
  headers: HeaderCount,
  header_size: HeaderSize,
) with scenarios {
  with_service(() => {
    set_peer_behavior("service", Behavior {
      response: :status(status),
      headers: padding(headers, header_size),
      body: "x".repeat(100),
      send_duration: 2s,
    })

    printed = drive("1s 1")
    if too_large(printed).is_empty() {
      expect counts(printed) == Counts { completed: 1 } and time_of(printed, "max") >= 2s
    } else {
      expect counts(printed) == Counts { expired: 1 } and too_large(printed) == ["{status} 1"]
    }
  })
}

test "a response that's too large keeps its place until its deadline" with scenarios {
  with_service(() => {
    answer_with_too_much()
    process = begin("1s 4", "--max-in-flight 1 --deadline 600ms")
    expect process.wait_for_exit(1340ms) is none
    printed = report_of(process, within: 20ms)
    expect counts(printed) == Counts { expired: 2, dropped: 2 } and too_large(printed) == ["503 2"]
    expect Peers.arrivals.map(it => it.number) == [0, 3]
    expect printed.count("-           -\n") == 5
    expect not printed.contains("Status") and not printed.contains("Failed connection")
  })
}

test "responses that are too large can race each other and their deadlines" with scenarios {
  with_service(() => {
    delay = each(50ms, 99ms, 100ms)
    set_peer_behavior("service", Behavior { headers: padding(1100), delay })
    printed = simulate(only: [], () => drive("3ms 1000", "--deadline 100ms"))
    expect counts(printed) == Counts { expired: 3 } and Peers.arrivals.size == 3
    if delay == 50ms { expect too_large(printed) == ["200 3"] }
  })
}

test "a response that's broken off completes its request, but is one error" with scenarios {
  with_service(() => {
    Peers.exceptions[4] = broken_off(FakeResponse { status: 200 })
    Peers.exceptions[5] = broken_off(FakeResponse { status: 500 })
    Peers.at_first[6] = [broken_off(FakeResponse { status: 503 })]
    Peers.exceptions[7] = broken_off(FakeResponse { status: 503 })
    printed = drive("1s 4\n1s 8", "--within 500ms --retry-busy 1", exit_code: 3)
    expect counts(printed) == Counts { completed: 12 }
    expect rows(printed, "Status") == ["200 10", "500 1", "503 1"]
    expect rows(printed, "Busy") == ["503 2"]
    expect column(printed, "errors") == ["0", "3"] and column(printed, "good") == ["4", "5"]
    expect column(printed, "p99")[1] == "-" and column(printed, "verdict") == ["pass", "fail"]
    expect rows(printed, "Broken off") == ["200 1", "500 1", "503 1"]
    expect conclusion(printed).starts_with("Held 4.000 a second.\n")
  })
}

test "a service whose bodies never come holds no rate, and that shows without slices too"
    with scenarios {
  with_service(() => {
    for number in 0..10 {
      Peers.exceptions[number] = broken_off(FakeResponse { status: 200 })
    }

    expect conclusion(drive("1s 10", "--within 100ms", exit_code: 3)).starts_with("Held no rate.")
    expect rows(drive("1s 10"), "Broken off") == ["200 10"]
  })
}
