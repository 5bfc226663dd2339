// When requests go out.
import server/scenarios {
  Peers, main_host, peer_address, set_peer, start_command, wait, write_file,
}
import /src/main { begin, drive, drive_while_down, report_of, with_service }
import ./fake_service { FakeService, arrived_at, is_about }
import ./printed { Counts, counts, time_of }

with Peers = FakeService {}

test "requests keep to a ramp, however slowly they're answered" with scenarios {
  with_service(() => {
    delay = each(0s, 7s)
    set_peer("service", :slow(delay))
    printed = drive("1s 2\n2s 4..0")
    expect arrived_at([0ms, 500ms, 1s, 1_267_949us, 1_585_786us, 2s])
    expect Peers.arrivals.map(it => it.number) == [0, 1, 2, 3, 4, 5]
    expect counts(printed) == Counts { completed: 6 }
    expect is_about(time_of(printed, "p50"), delay)
  })
}

test "a timetable can be a file, and its closing pause isn't sat out" with scenarios {
  with_service(() => {
    write_file("plan.txt", "1s 2\n1h 0\n")
    process = start_command("{peer_address("service")}/work?size=2 plan.txt")
    expect counts(report_of(process, within: 510ms)) == Counts { completed: 2 }
    expect arrived_at([0ms, 500ms])
  })
}

test "a fraction of a request carries over into the next stage" with scenarios {
  with_service(() => {
    plan = "# a fraction carries over\r\n500ms\t2.5\r\n\r\n500ms 2.5  # hold\r\n1h 0\r\n"
    rows = ["0.000,2.500,2,0,0,2,0,0,,,,", "0.500,2.500,1,0,0,1,0,0,,,,"]
    expect drive_while_down(plan, "--deadline 100ms", rows, in_file: true).contains("all due")
  })
}

test "a ramp down to nothing has no request in its last slice" with scenarios {
  with_service(() => {
    rows = ["0.000,8.000,4,0,0,4,0,0,,,,", "0.400,4.000,1,0,0,1,0,0,,,,"]
    printed = drive_while_down("1s 10..0\n", "--deadline 100ms --every 400ms", rows)
    expect printed.contains("Failed connection")
  })
}

test "a freeze of the driver shows in the times, and as its worst lag" with scenarios {
  with_service(() => {
    process = begin("3s 2")
    wait(250ms)
    main_host().pause(1s)
    printed = report_of(process)
    expect arrived_at([0ms, 1250ms, 1250ms, 1500ms, 2s, 2500ms])
    expect is_about(time_of(printed, "max"), 750ms)
    expect is_about(time_of(printed, "The driver was at most"), 750ms)
  })
}
