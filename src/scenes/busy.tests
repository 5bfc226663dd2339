// --retry-busy. What a stop does to a retry is in interrupts.tests and early_stops.tests.
import server/scenarios {
  Behavior, FakeResponse, Peers, main_host, run_command, set_peer_behavior, wait,
}
import /src/main { arguments, begin, drive, report_of, with_service }
import /src/options { Retries }
import ./fake_service {
  FakeService, asking_to_wait, broken_off, came_again_after, gaps, is_about, padding,
}
import ./printed { Counts, column, counts, rows, time_of, too_large }

with Peers = FakeService {}

// What the service does with one attempt, and the least wait before the next.
table Turn     | status: Int | retry_after: Str | is_cut: Bool | wait: Duration {
  hang_up      | 0           | "1"              | false        | 10ms
  error        | 500         | "1"              | false        | 0s
  at_once      | 429         | "0"              | false        | 0s
  unclear      | 503         | "1.5"            | false        | 100ms
  later        | 503         | "2"              | false        | 2s
  cut_ok       | 200         | "1"              | true         | 0s
  cut_redirect | 302         | "1"              | true         | 0s
  cut_error    | 500         | "1"              | true         | 0s
  cut_busy     | 429         | "0"              | true         | 100ms
}

fn Turn.response(self) -> FakeResponse {
  whole = asking_to_wait(@retry_after, @status)
  if @is_cut { broken_off(whole) } else { whole }
}

type Turns = List<Turn> where it.size <= 14

fn tally(statuses: [Int]) -> List<Text> {
  Set.of(statuses).keys().sorted().map(status => "{status} {statuses.count(it => it == status)}")
}

test "without --retry-busy, a busy response is the answer" with scenarios {
  with_service(() => {
    Peers.at_first[0] = [asking_to_wait("0", status: each(429, 503))]
    printed = drive("1s 1")
    expect counts(printed) == Counts { completed: 1 } and Peers.arrivals.size == 1
    expect not printed.contains("Busy")
  })
}

test "a busy response is retried after its wait, until no retries are left" with scenarios {
  with_service(() => {
    Peers.at_first[0] = [asking_to_wait("1")]
    Peers.exceptions[1] = FakeResponse { status: 429 }
    Peers.exceptions[2] = asking_to_wait("1", status: 500)
    printed = drive("1s 4", "--retry-busy 2")
    expect came_again_after(0, [1s]) and came_again_after(1, [100ms, 100ms])
    expect came_again_after(2, []) and came_again_after(3, [])
    expect counts(printed) == Counts { completed: 4 } and is_about(time_of(printed, "max"), 1s)
    expect rows(printed, "Status") == ["200 2", "429 1", "500 1"]
    expect rows(printed, "Busy") == ["429 2", "503 1"]
    expect not printed.contains("Failed connection") and not printed.contains("verdict")
  })
}

test "failed connections use up no retries, and only digits set the wait" with scenarios {
  with_service(() => {
    hang_up = FakeResponse { status: 0 }
    Peers.at_first[0] = [hang_up, hang_up, asking_to_wait("0")]
    Peers.at_first[1] = [asking_to_wait("1.5")]
    Peers.at_first[2] = [asking_to_wait("Fri, 31 Dec 2027 23:59:59 GMT")]
    printed = drive("1s 4", "--retry-busy 1")
    expect came_again_after(0, [10ms, 20ms, 0ms])
    expect came_again_after(1, [100ms]) and came_again_after(2, [100ms])
    expect counts(printed) == Counts { completed: 4 } and rows(printed, "Status") == ["200 4"]
    expect rows(printed, "Busy") == ["503 3"]
    expect rows(printed, "Failed connection") is [only] and only.ends_with(" 2")
  })
}

test "a wait counts from the last byte of the busy response" with scenarios {
  with_service(() => {
    set_peer_behavior("service", Behavior {
      headers: [("retry-after", "1")],
      body: "x".repeat(100),
      send_duration: 2s,
    })

    Peers.status = 503
    printed = drive("1s 1", "--retry-busy 1")
    expect came_again_after(0, [3s]) and rows(printed, "Busy") == ["503 1"]
  })
}

test "a wait can be long" with scenarios {
  with_service(() => {
    Peers.at_first[0] = [asking_to_wait("90000")]
    process = begin("1s 1", "--retry-busy 1 --deadline 365d")
    expect rows(report_of(process, within: 26h), "Status") == ["200 1"]
    expect came_again_after(0, [25h])
  })
}

test "a wait that outlasts the deadline keeps its place until then" with scenarios {
  with_service(() => {
    Peers.exceptions[0] = asking_to_wait(each("1", "86401", "9".repeat(30)))
    process = begin("1s 2", "--retry-busy 3 --max-in-flight 1 --deadline 1s")
    expect process.wait_for_exit(990ms) is none
    printed = report_of(process, within: 20ms)
    expect counts(printed) == Counts { expired: 1, dropped: 1 } and Peers.arrivals.size == 1
    expect rows(printed, "Busy") == ["503 1"]
  })
}

test "after a busy response, the pauses between failed connections start again" with scenarios {
  with_service(() => {
    hang_up = FakeResponse { status: 0 }
    Peers.at_first[0] = [hang_up, hang_up, asking_to_wait("1"), hang_up, asking_to_wait("2")]
    expect rows(drive("1s 1", "--retry-busy 2"), "Status") == ["200 1"]
    expect came_again_after(0, [10ms, 20ms, 1s, 10ms, 2s])
  })
}

test "only the busy response that completes a request is an error in its slice" with scenarios {
  with_service(() => {
    Peers.at_first[0] = [FakeResponse { status: 503 }]
    Peers.exceptions[2] = FakeResponse { status: 503 }
    printed = drive("1s 4", "--retry-busy 1 --every 500ms")
    expect column(printed, "due") == ["2", "2"] and column(printed, "completed") == ["2", "2"]
    expect column(printed, "errors") == ["0", "1"]
    expect rows(printed, "Status") == ["200 3", "503 1"] and rows(printed, "Busy") == ["503 2"]
  })
}

test "a busy response that's too large is neither retried nor listed as busy" with scenarios {
  with_service(() => {
    Peers.at_first[0] = [asking_to_wait("0"), FakeResponse { status: 429, headers: padding(1100) }]
    printed = drive("1s 1", "--retry-busy 5")
    expect counts(printed) == Counts { expired: 1 } and Peers.arrivals.size == 2
    expect too_large(printed) == ["429 1"] and rows(printed, "Busy") == ["503 1"]
  })
}

test "a busy response that the driver gets to after its deadline is never read" with scenarios {
  with_service(() => {
    Peers.at_first[0] = [asking_to_wait("0")]
    Peers.exceptions[0] = FakeResponse { ..asking_to_wait("0"), delay_ms: 100 }
    process = begin("1s 1", "--deadline 500ms --retry-busy {each(1, 2)}")
    wait(50ms)
    main_host().pause(1s)
    printed = report_of(process)
    expect counts(printed) == Counts { expired: 1 } and Peers.arrivals.size == 2
    expect rows(printed, "Busy") == ["503 1"]
  })
}

// The model follows each request by itself, and the driver has all three in flight at once. Each is
// in a slice of its own, and gets a whole 200 once its turns run out.
test "requests are retried and judged as a model says, whatever they get" (
  scripts: [Turns; 3],
  retries: Retries,
) with scenarios {
  with_service(() => {
    for number, turns in scripts { Peers.at_first[number] = turns.map(it => it.response()) }
    options = "--retry-busy {retries} --deadline 1m --within 1m --every 1ms"
    ended = run_command(arguments(options), input: "3ms 1000")
    printed = ended.stdout
    var statuses = List<Int>(), busy = List<Int>(), cut = List<Int>(), has_failed = false
    for number, turns in scripts {
      var status = 200, is_cut = false, left: Int = retries, waits = List<Duration>()
      for turn in turns {
        if turn != :hang_up and (turn.status is not 429 | 503 or left == 0) {
          status = turn.status
          is_cut = turn.is_cut
          break
        }

        waits.push(turn.wait)
        if turn == :hang_up { continue }
        busy.push(turn.status)
        left -= 1
      }

      statuses.push(status)
      if is_cut { cut.push(status) }
      measured = gaps(number)
      expect measured.size == waits.size and every i in 0..waits.size { measured[i] >= waits[i] }

      is_good = status < 400 and not is_cut
      if not is_good { has_failed = true }
      expect column(printed, "good")[number] == if is_good { "1" } else { "0" }
      expect column(printed, "errors")[number] == if is_good { "0" } else { "1" }
      expect (column(printed, "p50")[number] != "-") == is_good
    }

    expect rows(printed, "Status") == tally(statuses) and rows(printed, "Busy") == tally(busy)
    expect rows(printed, "Broken off") == tally(cut)
    expect ended.stderr == "" and ended.exit_code == if has_failed { 3 } else { 0 }
  })
}
