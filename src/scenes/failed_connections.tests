// Connections that fail, and a service that's down.
import server/scenarios { Peers, run_command, set_peer, wait }
import /src/main { arguments, begin, drive_while_down, report_of, with_service }
import ./fake_service { FakeService, rounding }
import ./printed { Counts, counts, time_of }

with Peers = FakeService {}

test "a failed connection is retried, and timed from when the request was due" with scenarios {
  with_service(() => {
    set_peer("service", each(:down, :drop))
    process = begin("1s 1")
    wait(2s)
    set_peer("service", :ok)
    printed = report_of(process)
    expect counts(printed) == Counts { completed: 1 } and Peers.arrivals.size == 1
    expect 2s <= time_of(printed, "max") <= 2500ms + rounding
    expect printed.contains("Failed connection")
  })
}

test "a service that comes back just before the deadline is still reached" with scenarios {
  with_service(() => {
    set_peer("service", :down)
    process = begin("1s 1", "--deadline 2s")
    wait(1900ms)
    set_peer("service", :ok)
    expect counts(report_of(process)) == Counts { completed: 1 }
  })
}

test "retries hold their place under the cap, and end at the deadline" with scenarios {
  with_service(() => {
    set_peer("service", :down)
    process = begin("1s 2", "--max-in-flight 1 --deadline 1s")
    printed = report_of(process, within: 1010ms)
    expect counts(printed) == Counts { expired: 1, dropped: 1 }
    expect printed.contains("refused")
  })
}

test "a service that's down is tried until each deadline, with or without --retry-busy"
    with scenarios {
  with_service(() => {
    options = "--deadline 200ms --every 500ms {each("", "--retry-busy 10")}"
    rows = ["0.000,4.000,2,0,0,2,0,0,,,,", "0.500,4.000,2,0,0,2,0,0,,,,"]
    expect drive_while_down("1s 4\n", options, rows).contains("Failed connection")
  })
}

test "over https, a service that's down is tried until each deadline" with scenarios {
  with_service(() => {
    options = "--deadline 200ms --within 100ms --every 500ms"
    rows = ["0.500,4.000,2,0,0,2,0,0,,,0,fail", "1.000,4.000,2,0,0,2,0,0,,,0,fail"]
    printed = drive_while_down("500ms 0\n1s 4\n", options, rows, 3, url: "https://127.0.0.1:1/")
    expect printed.contains("Failed connection")
  })
}

test "with --retry-busy, a service that's down holds no rate" with scenarios {
  with_service(() => {
    options = "--retry-busy 1 --deadline 300ms --within 100ms"
    rows = ["0.000,4.000,2,0,0,2,0,0,,,0,fail"]
    expect drive_while_down("500ms 4\n", options, rows, 3, in_file: true).contains("Held no rate.")
  })
}

test "whatever the network does, every request is counted once" with scenarios {
  with_service(() => {
    set_peer("service", :flaky(40))
    options = arguments("--max-in-flight 3 --deadline 150ms")
    ended = simulate(
      except: [:crash, :power_loss],  // A driver that's killed can't report.
      () => run_command(options, input: "200ms 0..60"),
    )

    // The faults also break standard input and output.
    if ended.stderr.starts_with(`loaddriver: "standard input"`) {
      expect ended.exit_code == 2 and Peers.arrivals.is_empty()
      return
    }

    if ended.stderr.starts_with(`loaddriver: the report was lost: "standard output"`) {
      expect ended.exit_code == 1
      return
    }

    expect ended.exit_code == 0 and ended.stderr == ""
    printed = ended.stdout
    seen = counts(printed)
    expect seen.completed + seen.dropped + seen.expired == 6
    if seen.completed > 0 { expect time_of(printed, "max") <= 150ms }
    expect Set.of(Peers.arrivals.map(it => it.number)).size <= 6 - seen.dropped
  })
}
