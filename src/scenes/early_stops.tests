// --stop-early.
import sim
import server/scenarios { FakeResponse, HostProcess, Peers, main_host, set_peer, wait }
import /src/main { begin, drive, drive_while_down, each_interrupt, report_of, with_service }
import ./fake_service { FakeService, asking_to_wait, is_about }
import ./printed { Counts, column, conclusion, count, counts, expect_rows_to_add_up, time_of }

with Peers = FakeService {}

// Request 0 is answered after 2.5 s and request 1 after 9 s. Request 2 fails the slice at 2 s.
fn begin_to_give_way(options: Str = "") -> HostProcess {
  Peers.exceptions[0] = FakeResponse { delay_ms: 2500 }
  Peers.exceptions[1] = FakeResponse { delay_ms: 9000 }
  Peers.exceptions[2] = FakeResponse { status: 503 }
  begin("1m 1", "--within 5s --stop-early {options}")
}

test "a run that holds isn't stopped early" with scenarios {
  with_service(() => {
    printed = drive("1s 5", "--within 1s --stop-early")
    expect printed.starts_with("Outcome") and conclusion(printed) == "Held 5.000 a second."
  })
}

test "an early stop comes with the outcome that fails a slice, and cancels retries" with scenarios {
  with_service(() => {
    options = "--every 2s --deadline 1500ms --within 100ms --share 50 --stop-early"
    rows = ["0.000,1.000,2,0,0,2,0,0,,,0,fail", "2.000,1.000,1,0,0,0,1,0,,,0,"]
    printed = drive_while_down("1m 1\n", options, rows, 3)
    expect printed.starts_with("Stopped at ") and is_about(time_of(printed, "Stopped at"), 2500ms)
  })
}

test "a drop can stop a run early" with scenarios {
  with_service(() => {
    set_peer("service", :stall)
    process = begin("1m 1", "--max-in-flight 1 --within 1s --stop-early")
    expect process.wait_for_exit(2990ms) is none
    expect counts(report_of(process, 3, within: 20ms)) == Counts { dropped: 1, canceled: 1 }
  })
}

test "a drop that stops a run early cancels the retries that filled the cap" with scenarios {
  with_service(() => {
    options = "--max-in-flight 1 --within 1s --stop-early"
    printed = drive_while_down("1m 1\n", options, ["0.000,1.000,2,0,1,0,1,0,,,0,fail"], 3)
    expect printed.contains("before 58 more came due")
  })
}

test "only a request's last busy response stops a run early, which ends the waits" with scenarios {
  with_service(() => {
    Peers.at_first[0] = [asking_to_wait("2")]
    Peers.exceptions[1] = FakeResponse { status: 429 }
    process = begin("1m 1", "--retry-busy 2 --within 5s --stop-early")
    printed = report_of(process, 3, within: 1220ms)
    expect counts(printed) == Counts { completed: 1, canceled: 1 }
    expect Peers.arrivals.map(it => it.number) == [0, 1, 1, 1]
  })
}

test "an early stop sends no more, and waits for the grace period" with scenarios {
  with_service(() => {
    process = begin_to_give_way("--grace 3s")
    expect process.wait_for_exit(4990ms) is none
    printed = report_of(process, 3, within: 20ms)
    expect counts(printed) == Counts { completed: 2, canceled: 1 } and Peers.arrivals.size == 3
    expect printed.starts_with("Stopped at ") and printed.contains("before 57 more came due")
    expect column(printed, "good") == ["1"]
  })
}

test "an early stop doesn't wait once nothing is in flight" with scenarios {
  with_service(() => {
    set_peer("service", :status(503))
    printed = report_of(begin("1h 0.001", "--within 1s --stop-early"), 3, within: 10ms)
    expect printed.starts_with("Stopped at ") and counts(printed) == Counts { completed: 1 }
  })
}

test "nothing is sent after a suspension that failed a slice" with scenarios {
  with_service(() => {
    process = begin("1m 10", "--every 1s --deadline 1s --within 1s --stop-early")
    wait(50ms)
    main_host().pause(3s)
    printed = report_of(process, 3)
    expect counts(printed) == Counts { completed: 1, expired: 20, canceled: 10 }
    expect Peers.arrivals.size == 1
  })
}

test "any signal after an early stop skips the wait, and ends the program" with scenarios {
  with_service(() => {
    (signal, exit_code) = each_interrupt()
    process = begin_to_give_way()
    wait(each(2010ms, 2400ms))
    process.signal(signal)
    printed = report_of(process, exit_code, within: 10ms)
    expect printed.starts_with("Stopped at ")
    expect counts(printed) == Counts { completed: 1, canceled: 2 }
  })
}

test "a signal still ends the program if the run stops early before it's read" with scenarios {
  with_service(() => {
    process = begin("1m 10", "--every 1s --deadline 1s --within 1s --stop-early")
    wait(50ms)
    process.signal(:stop)
    wait(3s)
    process.signal(:cont)
    process.signal(:term)
    expect column(report_of(process, 143), "verdict")[0] == "fail" and Peers.arrivals.size == 1
  })
}

test "a slice that fails after an interrupt leaves the wait as it was" with scenarios {
  with_service(() => {
    Peers.exceptions[0] = FakeResponse { status: 503, delay_ms: 2000 }
    Peers.exceptions[1] = FakeResponse { delay_ms: 9000 }
    process = begin("1m 1", "--within 5s --stop-early")
    wait(1500ms)
    process.signal(:int)
    expect process.wait_for_exit(1990ms) is none
    printed = report_of(process, 130, within: 20ms)
    expect printed.starts_with("Interrupted at ") and column(printed, "verdict") == ["fail"]
  })
}

test "an early stop can race due times, responses, deadlines and a signal" with scenarios {
  with_service(() => {
    set_peer("service", :slow(20ms), optional: true)
    limits = "--max-in-flight 2 --deadline 21ms --grace {each("0s", "10ms")}"
    (exit_code, printed) = simulate(only: [], () => {
      process = begin("1m 100", "{limits} --every 20ms --within 10ms --share 50 --stop-early")
      wait(25ms + Sim.below(12) * 1ms)
      process.signal(:int)
      (process.wait_for_exit(15ms), process.stdout())
    })

    is_early = printed.starts_with("Stopped at ")
    expect exit_code == 130 or (is_early and exit_code == 3)
    expect_rows_to_add_up(printed)
    stopped_at = time_of(printed, if is_early { "Stopped at" } else { "Interrupted at" })
    expect count(printed, "all due") == stopped_at / 10ms + 1
    expect Peers.arrivals.size <= count(printed, "all due") - counts(printed).dropped
    expect not column(printed, "verdict").has("pass")
  })
}
