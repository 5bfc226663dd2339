// What a signal does to a run. A signal after an early stop is in early_stops.tests.
import sim
import server/scenarios { Behavior, FakeResponse, Peers, set_peer, set_peer_behavior, wait }
import /src/main { begin, each_interrupt, report_of, with_service }
import ./fake_service { FakeService, answer_with_too_much, asking_to_wait, gaps, is_about, padding }
import ./printed { Counts, column, conclusion, count, counts, rows, time_of, too_large }

with Peers = FakeService {}

type Millis = Int where 5 <= it <= 100

test "an interrupt stops new sends, and reports once those in flight are answered" with scenarios {
  with_service(() => {
    set_peer("service", :slow(300ms))
    (signal, exit_code) = each_interrupt()
    process = begin("1m 10")
    wait(450ms)
    process.signal(signal)
    printed = report_of(process, exit_code, within: 260ms)
    expect counts(printed) == Counts { completed: 5 } and Peers.arrivals.size == 5
    expect printed.contains("before 595 more came due")
  })
}

test "an opening pause is part of the run, which a signal ends at once" with scenarios {
  with_service(() => {
    process = begin("1h 0\n1s 1")
    waited = each(10ms, 30m, 1h - 50ms)
    wait(waited)
    process.signal(:int)
    printed = report_of(process, 130, within: 10ms)
    expect counts(printed) == Counts {} and Peers.arrivals.is_empty()
    expect is_about(time_of(printed, "Interrupted at"), waited)
  })
}

test "the grace period ends what's left, unless a deadline comes first" with scenarios {
  with_service(() => {
    set_peer("service", :stall)
    process = begin("1m 1", "--deadline 4s")
    wait(3500ms)
    process.signal(:int)
    expect process.wait_for_exit(1990ms) is none
    expect counts(report_of(process, 130, within: 20ms)) == Counts { expired: 2, canceled: 2 }
  })
}

test "a body that's still coming when the grace period ends is canceled" with scenarios {
  with_service(() => {
    status = each(200, 500)
    trickle = Behavior { response: :status(status), body: "x".repeat(100), send_duration: 8s }
    set_peer_behavior("service", trickle)
    process = begin("1s 1")
    wait(4s)
    process.signal(:int)
    expect counts(report_of(process, 130)) == Counts { canceled: 1 }
  })
}

test "the grace period can be set" with scenarios {
  with_service(() => {
    set_peer("service", :stall)
    grace = each(100ms, 5s)
    process = begin("1m 1", "--grace {grace}")
    wait(500ms)
    process.signal(:int)
    expect process.wait_for_exit(grace - 10ms) is none
    expect counts(report_of(process, 130, within: 20ms)) == Counts { canceled: 1 }
  })
}

test "a second interrupt ends the wait, but an echo of the first doesn't" with scenarios {
  with_service(() => {
    set_peer("service", :stall)
    (first, exit_code) = each_interrupt()
    (second, _) = each_interrupt()
    process = begin("1m 1", "--grace 1m")
    wait(500ms)
    process.signal(first)
    wait(10ms)
    process.signal(second)
    expect process.wait_for_exit(1s) is none
    process.signal(second)
    expect counts(report_of(process, exit_code, within: 10ms)) == Counts { canceled: 1 }
  })
}

test "an echo is a signal within 200 ms of the first" with scenarios {
  with_service(() => {
    set_peer("service", :stall)
    process = begin("1m 1")
    wait(500ms)
    process.signal(:int)
    wait(195ms)
    process.signal(:term)
    expect process.wait_for_exit(10ms) is none
    process.signal(:term)
    expect counts(report_of(process, 130, within: 10ms)) == Counts { canceled: 1 }
  })
}

test "an interrupt cancels retries at once" with scenarios {
  with_service(() => {
    set_peer("service", :down)
    process = begin("1s 2\n1h 0\n1s 1")
    wait(2s)
    set_peer("service", :ok, optional: true)
    process.signal(:int)
    expect counts(report_of(process, 130, within: 10ms)) == Counts { canceled: 2 }
    expect Peers.arrivals.is_empty()
  })
}

test "an interrupt cancels a request at once if it's waiting out a busy response" with scenarios {
  with_service(() => {
    Peers.at_first[0] = [asking_to_wait("1")]
    process = begin("1s 1", "--retry-busy 1")
    wait(900ms)
    (signal, exit_code) = each_interrupt()
    process.signal(signal)
    printed = report_of(process, exit_code, within: 10ms)
    expect counts(printed) == Counts { canceled: 1 } and Peers.arrivals.size == 1
    expect rows(printed, "Busy") == ["503 1"]
  })
}

test "in the grace period, a busy response only completes a request with no retries left"
    with scenarios {
  with_service(() => {
    Peers.at_first[0] = [asking_to_wait("0")]
    for number in [0, 1] {
      Peers.exceptions[number] = FakeResponse { ..asking_to_wait("0", status: 429), delay_ms: 1000 }
    }

    process = begin("1s 2", "--retry-busy 1")
    wait(700ms)
    process.signal(:int)
    printed = report_of(process, 130, within: 810ms)
    expect counts(printed) == Counts { completed: 1, canceled: 1 } and Peers.arrivals.size == 3
    expect rows(printed, "Status") == ["429 1"] and rows(printed, "Busy") == ["429 1", "503 1"]
  })
}

test "an interrupt cancels a request at once if its response is too large" with scenarios {
  with_service(() => {
    answer_with_too_much()
    process = begin("1m 1", "--deadline 30s --grace 20s")
    wait(1500ms)
    (signal, exit_code) = each_interrupt()
    process.signal(signal)
    printed = report_of(process, exit_code, within: 10ms)
    expect printed.starts_with("Interrupted at ") and counts(printed) == Counts { canceled: 2 }
    expect too_large(printed) == ["503 2"]
  })
}

test "a response that turns out too large in the grace period is canceled then" with scenarios {
  with_service(() => {
    set_peer_behavior("service", Behavior { headers: padding(1100), delay: 2s })
    process = begin("1s 1", "--grace 20s")
    wait(1s)
    process.signal(:int)
    printed = report_of(process, 130, within: 1010ms)
    expect counts(printed) == Counts { canceled: 1 } and too_large(printed) == ["200 1"]
  })
}

test "an interrupted slice has no verdict, though all that came due were good" with scenarios {
  with_service(() => {
    process = begin("1s 10\n10s 20\n1s 30", "--within 200ms")
    wait(2s)
    process.signal(:int)
    printed = report_of(process, 130)
    expect column(printed, "rate") == ["10.000", "20.000"]
    expect column(printed, "verdict") == ["pass", "-"]
    expect conclusion(printed) == "Held 10.000 a second."
  })
}

test "a signal or a lost report comes before a failed slice" with scenarios {
  with_service(() => {
    set_peer("service", :status(503))
    process = begin("2s 1", "--within 1s")
    wait(500ms)
    if each(false, true) {
      process.signal(:term)
      expect column(report_of(process, 143), "verdict") == ["fail"]
    } else {
      process.close_output()
      expect process.wait_for_exit(1s) == 1
    }
  })
}

test "an interrupt can race due times, responses and deadlines" with scenarios {
  with_service(() => {
    set_peer("service", :slow(20ms), optional: true)
    grace = each("0s", "10ms")
    printed = simulate(only: [], () => {
      process = begin("1m 100", "--max-in-flight 2 --deadline 21ms --grace {grace}")
      wait(30ms + Sim.below(12) * 1ms)
      process.signal(:int)
      report_of(process, 130, within: 15ms)
    })

    seen = counts(printed)
    stopped_at = time_of(printed, "Interrupted at")
    expect count(printed, "all due") == stopped_at / 10ms + 1
    expect seen.completed <= Peers.arrivals.size <= count(printed, "all due") - seen.dropped
  })
}

test "retries can race each other, their deadlines and an interrupt" with scenarios {
  with_service(() => {
    for number in 0..3 { Peers.exceptions[number] = FakeResponse { status: 503 } }
    printed = simulate(only: [], () => {
      process = begin("3ms 1000\n1m 1", "--retry-busy 1 --deadline 103ms --grace 20ms")
      wait(98ms + Sim.below(10) * 1ms)
      process.signal(:int)
      report_of(process, 130, within: 25ms)
    })

    seen = counts(printed)
    expect seen.completed + seen.expired + seen.canceled == 4
    for number in 0..3 {
      expect gaps(number).size <= 1 and gaps(number).all(gap => gap >= 100ms)
    }
  })
}

// Requests may be due, overdue, waiting for room, waiting to retry or waiting for a response.
test "whatever the driver was doing, nothing reaches the service after an interrupt" (
  running: Millis,
  suspended: Millis,
) with scenarios {
  with_service(() => {
    set_peer("service", each(:ok, :down, :stall), optional: true)
    process = begin("1m 100", "--max-in-flight 3 --deadline 60ms --grace 50ms")
    wait(running * 1ms)
    process.signal(:stop)
    wait(suspended * 1ms)
    set_peer("service", :ok, optional: true)
    arrived = Peers.arrivals.size

    // The driver doesn't run between these. In this order, its timers are ahead of the interrupt.
    process.signal(:cont)
    (signal, exit_code) = each_interrupt()
    process.signal(signal)
    _ = counts(report_of(process, exit_code))
    expect Peers.arrivals.size == arrived
  })
}
