// The cap on requests in flight, and their deadlines.
import server/scenarios { Peers, main_host, set_peer, wait }
import /src/main { begin, drive, report_of, with_service }
import ./fake_service { FakeService, is_about, rounding }
import ./printed { Counts, counts, time_of }

with Peers = FakeService {}

test "a request that finds no room is dropped, and never sent" with scenarios {
  with_service(() => {
    set_peer("service", :slow(450ms))
    expect counts(drive("1s 10", "--max-in-flight 2")) == Counts { completed: 4, dropped: 6 }
    expect Peers.arrivals.map(it => it.number) == [0, 1, 5, 6]
  })
}

test "by default, a thousand requests can be in flight" with scenarios {
  with_service(() => {
    set_peer("service", :slow(1s))
    expect counts(drive("1ms 1000000\n1ms 1")) == Counts { completed: 1000, dropped: 1 }
  })
}

test "a request expires at its deadline, which makes room for another" with scenarios {
  with_service(() => {
    set_peer("service", :stall)
    began = Clock.monotonic()
    printed = drive("1s 10", "--max-in-flight 1 --deadline 250ms")
    expect counts(printed) == Counts { expired: 4, dropped: 6 }
    expect not printed.contains("Failed connection")
    expect 1150ms <= Clock.monotonic() - began < 1200ms
  })
}

test "a request whose deadline has come doesn't take the next one's place" with scenarios {
  with_service(() => {
    set_peer("service", :stall)
    printed = simulate(only: [], () => drive("1s 10", "--max-in-flight 1 --deadline 100ms"))
    expect counts(printed) == Counts { expired: 10 }
  })
}

test "by default, a request has ten seconds" with scenarios {
  with_service(() => {
    set_peer("service", :stall)
    process = begin("1s 1")
    expect process.wait_for_exit(9990ms) is none
    expect counts(report_of(process, within: 20ms)) == Counts { expired: 1 }
  })
}

test "a deadline can be long" with scenarios {
  with_service(() => {
    set_peer("service", :slow(4m))
    expect is_about(time_of(drive("1s 1", "--deadline {each("5m", "365d")}"), "max"), 4m)
  })
}

test "a request that's sent late gets no more time" with scenarios {
  with_service(() => {
    set_peer("service", :stall)
    process = begin("1s 0\n1s 1", "--deadline 2s")
    wait(500ms)
    main_host().pause(2s)
    expect process.wait_for_exit(2490ms) is none
    expect counts(report_of(process, within: 20ms)) == Counts { expired: 1 }
  })
}

test "a response that races its deadline is counted once" with scenarios {
  with_service(() => {
    delay = each(97..=101) * 1ms
    set_peer("service", :slow(delay))
    seen = counts(simulate(only: [], () => drive("100ms 50", "--deadline 100ms")))
    expect seen.completed + seen.expired == 5 and seen.dropped == 0
    if delay + rounding < 100ms { expect seen.completed == 5 }
    if delay > 100ms { expect seen.expired == 5 }
  })
}

test "a response that the driver sees too late is only expired" with scenarios {
  with_service(() => {
    set_peer("service", :slow(100ms))
    process = begin("1s 1", "--deadline 500ms")
    wait(50ms)
    main_host().pause(1s)
    expect counts(report_of(process)) == Counts { expired: 1 } and Peers.arrivals.size == 1
  })
}
