// These tests run the real main against a fake service, on a simulated machine and clock.
import sim
import time
import unix { SignalKind }
import server/scenarios {
  Behavior, FakeResponse, HostProcess, Peers, main_host, peer_address, run_command, set_peer,
  set_peer_behavior, start_command, wait, write_file,
}
import ./options { Retries }
import ./scenes/fake_service {
  FakeService, asking_to_wait, broken_off, came_again_after, gaps, is_about, padding,
}
import ./scenes/printed {
  Counts, column, conclusion, count, counts, csv_headings, expect_rows_to_add_up, rows, time_of,
  too_large,
}

with Peers = FakeService {}

// The simulator adds no random delays here.
pub fn with_service(story: fn()) {
  sim.set_max_delay(0ms)
  _ = peer_address("service")
  scenarios.run(main, autostart: false, story)
}

pub fn arguments(options: Str) -> Text { "{peer_address("service")}/work?size=2 - {options}" }

// Runs a timetable to its end, and returns the report.
pub fn drive(plan: Str, options: Str = "", exit_code: Int = 0) -> Text {
  ended = run_command(arguments(options), input: plan)
  expect ended.exit_code == exit_code and ended.stderr == ""
  ended.stdout
}

// Like `drive`, but leaves the run going.
pub fn begin(plan: Str, options: Str = "") -> HostProcess {
  process = start_command(arguments(options))
  process.type_text(plan)
  process.close_input()
  process
}

pub fn report_of(process: HostProcess, exit_code: Int = 0, within: Duration = 1m) -> Text {
  expect process.wait_for_exit(within) == exit_code and process.stderr() == ""
  process.stdout()
}

// The test runs once for each. A program that ends by a signal has 128 more than its number.
pub fn each_interrupt() -> (SignalKind, Int) {
  each((SignalKind.hup, 129), (SignalKind.int, 130), (SignalKind.term, 143))
}

test "the table of slices comes before the report's last line, and only if it's asked for"
    with scenarios {
  with_service(() => {
    set_peer("service", :status(503))
    expect not drive("1s 3").contains("verdict")
    printed = drive("1s 3\n1s 0..4", "--every 600ms")
    expect rows(printed, "start") == [
      "0.000 3.000 2 2 0 0 0 2 - - - -",
      "0.600 3.000 1 1 0 0 0 1 - - - -",
      "1.000 1.200 1 1 0 0 0 1 - - - -",
      "1.600 3.200 1 1 0 0 0 1 - - - -",
    ]
    expect printed.split_text("\n\n").list() is [.., slices, last]
      and slices.starts_with("start ")
      and last.starts_with("The driver was at most ")
  })
}

test "a slice's length is written like a stage's" with scenarios {
  with_service(() => {
    (length, slices) = each(("1us", 2), ("1.5us", 2), ("2us", 1), ("1h30m", 1), ("365d", 1))
    expect rows(drive("2us 1000000", "--every {length}"), "start").size == slices
  })
}

test "the report says which rate held, and where the service gave way" with scenarios {
  with_service(() => {
    Peers.exceptions[9] = FakeResponse { delay_ms: 500 }
    for number in [10, 11, 30, 31, 32, 33] {
      Peers.exceptions[number] = FakeResponse { status: 503 }
    }

    printed = drive("1s 10\n1s 20\n1s 30\n1s 10", "--within 200ms --share 90", exit_code: 3)
    expect counts(printed) == Counts { completed: 70 }
    expect column(printed, "errors") == ["0", "2", "4", "0"]
    expect column(printed, "good") == ["9", "18", "26", "10"]
    expect column(printed, "verdict") == ["pass", "pass", "fail", "pass"]
    expect column(printed, "p99") is [first, "-", "-", _]
      and time.parse_duration("{first}ms") is some(took)
      and is_about(took, 500ms)
    expect conclusion(printed)
      == "Held 20.000 a second.\nGave way at 30.000 a second, in the slice from 2.000 s."
  })
}

test "a rate that passes and then gives way wasn't held" with scenarios {
  with_service(() => {
    Peers.exceptions[5] = FakeResponse { status: 302 }
    Peers.exceptions[40] = FakeResponse { status: 404 }
    printed = drive("1s 10\n2s 20", "--every 1s --within 200ms", exit_code: 3)
    expect column(printed, "good") == ["10", "20", "19"]
    expect column(printed, "verdict") == ["pass", "pass", "fail"]
    expect conclusion(printed)
      == "Held 10.000 a second.\nGave way at 20.000 a second, in the slice from 2.000 s."
  })
}

test "by default, 99% have to be good" with scenarios {
  with_service(() => {
    for number in [0, 100, 101] { Peers.exceptions[number] = FakeResponse { status: 500 } }
    expect conclusion(drive("1s 100", "--within 10s")) == "Held 100.000 a second."
    printed = drive("1s 100\n1s 199", "--within 1s", exit_code: 3)
    expect column(printed, "verdict") == ["pass", "fail"]
  })
}

test "--csv prints only the table, and the report goes to standard error" with scenarios {
  with_service(() => {
    ended = run_command(
      "http://127.0.0.1:1/ - --every 200ms --deadline 50ms --csv",
      input: "900ms 0..10\n250ms 0\n500ms 5\n",
    )

    expect ended.exit_code == 0 and counts(ended.stderr) == Counts { expired: 7 }
    expect rows(ended.stderr, "start").size == 6
    expect ended.stdout == csv_headings + """
      0.000,1.111,1,0,0,1,0,0,,,,
      0.400,5.555,1,0,0,1,0,0,,,,
      0.600,7.777,2,0,0,2,0,0,,,,
      0.800,9.444,1,0,0,1,0,0,,,,
      1.150,5.000,1,0,0,1,0,0,,,,
      1.350,5.000,1,0,0,1,0,0,,,,

      """
  })
}

test "--csv turns slices on by itself" with scenarios {
  with_service(() => {
    set_peer("service", :status(500))
    ended = run_command(arguments("--csv"), input: "1h 0\n1s 2")
    expect ended.exit_code == 0
      and ended.stdout == csv_headings + "3600.000,2.000,2,2,0,0,0,2,,,,\n"
  })
}

test "drops and expiries fail a slice" with scenarios {
  with_service(() => {
    write_file("plan.txt", "1s 4\n")
    options = "--max-in-flight 1 --deadline 625ms --within 625ms --every 500ms --csv"
    ended = run_command("http://127.0.0.1:1/ plan.txt {options}")
    expect ended.exit_code == 3
    expect ended.stderr.contains("Gave way at 4.000 a second, in the slice from 0.000 s.")
    expect ended.stdout == csv_headings + """
      0.000,4.000,2,0,1,1,0,0,,,0,fail
      0.500,4.000,2,0,1,1,0,0,,,0,fail

      """
  })
}

test "an early stop comes with the outcome that fails a slice, and cancels retries" with scenarios {
  with_service(() => {
    options = "--every 2s --deadline 1500ms --within 100ms --share 50 --stop-early --csv"
    ended = run_command("http://127.0.0.1:1/ - {options}", input: "1m 1\n")
    expect ended.exit_code == 3 and ended.stderr.starts_with("Stopped at ")
    expect is_about(time_of(ended.stderr, "Stopped at"), 2500ms)
    expect ended.stdout == csv_headings + """
      0.000,1.000,2,0,0,2,0,0,,,0,fail
      2.000,1.000,1,0,0,0,1,0,,,0,

      """
  })
}

test "a run that holds isn't stopped early" with scenarios {
  with_service(() => {
    printed = drive("1s 5", "--within 1s --stop-early")
    expect printed.starts_with("Outcome") and conclusion(printed) == "Held 5.000 a second."
  })
}

// Request 0 is answered after 2.5 s and request 1 after 9 s. Request 2 fails the slice at 2 s.
fn begin_to_give_way(options: Str = "") -> HostProcess {
  Peers.exceptions[0] = FakeResponse { delay_ms: 2500 }
  Peers.exceptions[1] = FakeResponse { delay_ms: 9000 }
  Peers.exceptions[2] = FakeResponse { status: 503 }
  begin("1m 1", "--within 5s --stop-early {options}")
}

test "an early stop sends no more, and waits for the grace period" with scenarios {
  with_service(() => {
    process = begin_to_give_way("--grace 3s")
    expect process.wait_for_exit(4990ms) is none
    printed = report_of(process, 3, within: 20ms)
    expect counts(printed) == Counts { completed: 2, canceled: 1 } and Peers.arrivals.size == 3
    expect printed.starts_with("Stopped at ") and printed.contains("before 57 more came due")
    expect column(printed, "good") == ["1"]
  })
}

test "an early stop doesn't wait once nothing is in flight" with scenarios {
  with_service(() => {
    set_peer("service", :status(503))
    printed = report_of(begin("1h 0.001", "--within 1s --stop-early"), 3, within: 10ms)
    expect printed.starts_with("Stopped at ") and counts(printed) == Counts { completed: 1 }
  })
}

test "a drop can stop a run early" with scenarios {
  with_service(() => {
    set_peer("service", :stall)
    process = begin("1m 1", "--max-in-flight 1 --within 1s --stop-early")
    expect process.wait_for_exit(2990ms) is none
    expect counts(report_of(process, 3, within: 20ms)) == Counts { dropped: 1, canceled: 1 }
  })
}

test "any signal after an early stop skips the wait, and ends the program" with scenarios {
  with_service(() => {
    (signal, exit_code) = each_interrupt()
    process = begin_to_give_way()
    wait(each(2010ms, 2400ms))
    process.signal(signal)
    printed = report_of(process, exit_code, within: 10ms)
    expect printed.starts_with("Stopped at ")
    expect counts(printed) == Counts { completed: 1, canceled: 2 }
  })
}

test "a slice that fails after an interrupt leaves the wait as it was" with scenarios {
  with_service(() => {
    Peers.exceptions[0] = FakeResponse { status: 503, delay_ms: 2000 }
    Peers.exceptions[1] = FakeResponse { delay_ms: 9000 }
    process = begin("1m 1", "--within 5s --stop-early")
    wait(1500ms)
    process.signal(:int)
    expect process.wait_for_exit(1990ms) is none
    printed = report_of(process, 130, within: 20ms)
    expect printed.starts_with("Interrupted at ") and column(printed, "verdict") == ["fail"]
  })
}

test "nothing is sent after a suspension that failed a slice" with scenarios {
  with_service(() => {
    process = begin("1m 10", "--every 1s --deadline 1s --within 1s --stop-early")
    wait(50ms)
    main_host().pause(3s)
    printed = report_of(process, 3)
    expect counts(printed) == Counts { completed: 1, expired: 20, canceled: 10 }
    expect Peers.arrivals.size == 1
  })
}

test "a signal still ends the program if the run stops early before it's read" with scenarios {
  with_service(() => {
    process = begin("1m 10", "--every 1s --deadline 1s --within 1s --stop-early")
    wait(50ms)
    process.signal(:stop)
    wait(3s)
    process.signal(:cont)
    process.signal(:term)
    expect column(report_of(process, 143), "verdict")[0] == "fail" and Peers.arrivals.size == 1
  })
}

test "an early stop can race due times, responses, deadlines and a signal" with scenarios {
  with_service(() => {
    set_peer("service", :slow(20ms), optional: true)
    limits = "--max-in-flight 2 --deadline 21ms --grace {each("0s", "10ms")}"
    (exit_code, printed) = simulate(only: [], () => {
      process = begin("1m 100", "{limits} --every 20ms --within 10ms --share 50 --stop-early")
      wait(25ms + Sim.below(12) * 1ms)
      process.signal(:int)
      (process.wait_for_exit(15ms), process.stdout())
    })

    is_early = printed.starts_with("Stopped at ")
    expect exit_code == 130 or (is_early and exit_code == 3)
    expect_rows_to_add_up(printed)
    stopped_at = time_of(printed, if is_early { "Stopped at" } else { "Interrupted at" })
    expect count(printed, "all due") == stopped_at / 10ms + 1
    expect Peers.arrivals.size <= count(printed, "all due") - counts(printed).dropped
    expect not column(printed, "verdict").has("pass")
  })
}

test "a busy response is retried after its wait, until no retries are left" with scenarios {
  with_service(() => {
    Peers.at_first[0] = [asking_to_wait("1")]
    Peers.exceptions[1] = FakeResponse { status: 429 }
    Peers.exceptions[2] = asking_to_wait("1", status: 500)
    printed = drive("1s 4", "--retry-busy 2")
    expect came_again_after(0, [1s]) and came_again_after(1, [100ms, 100ms])
    expect came_again_after(2, []) and came_again_after(3, [])
    expect counts(printed) == Counts { completed: 4 } and is_about(time_of(printed, "max"), 1s)
    expect rows(printed, "Status") == ["200 2", "429 1", "500 1"]
    expect rows(printed, "Busy") == ["429 2", "503 1"]
    expect not printed.contains("Failed connection") and not printed.contains("verdict")
  })
}

test "failed connections use up no retries, and only digits set the wait" with scenarios {
  with_service(() => {
    hang_up = FakeResponse { status: 0 }
    Peers.at_first[0] = [hang_up, hang_up, asking_to_wait("0")]
    Peers.at_first[1] = [asking_to_wait("1.5")]
    Peers.at_first[2] = [asking_to_wait("Fri, 31 Dec 2027 23:59:59 GMT")]
    printed = drive("1s 4", "--retry-busy 1")
    expect came_again_after(0, [10ms, 20ms, 0ms])
    expect came_again_after(1, [100ms]) and came_again_after(2, [100ms])
    expect counts(printed) == Counts { completed: 4 } and rows(printed, "Status") == ["200 4"]
    expect rows(printed, "Busy") == ["503 3"]
    expect rows(printed, "Failed connection") is [only] and only.ends_with(" 2")
  })
}

test "only the busy response that completes a request is an error in its slice" with scenarios {
  with_service(() => {
    Peers.at_first[0] = [FakeResponse { status: 503 }]
    Peers.exceptions[2] = FakeResponse { status: 503 }
    printed = drive("1s 4", "--retry-busy 1 --every 500ms")
    expect column(printed, "due") == ["2", "2"] and column(printed, "completed") == ["2", "2"]
    expect column(printed, "errors") == ["0", "1"]
    expect rows(printed, "Status") == ["200 3", "503 1"] and rows(printed, "Busy") == ["503 2"]
  })
}

test "without --retry-busy, a busy response is the answer" with scenarios {
  with_service(() => {
    Peers.at_first[0] = [asking_to_wait("0", status: each(429, 503))]
    printed = drive("1s 1")
    expect counts(printed) == Counts { completed: 1 } and Peers.arrivals.size == 1
    expect not printed.contains("Busy")
  })
}

test "a wait counts from the last byte of the busy response" with scenarios {
  with_service(() => {
    set_peer_behavior("service", Behavior {
      headers: [("retry-after", "1")],
      body: "x".repeat(100),
      send_duration: 2s,
    })

    Peers.status = 503
    printed = drive("1s 1", "--retry-busy 1")
    expect came_again_after(0, [3s]) and rows(printed, "Busy") == ["503 1"]
  })
}

test "a wait that outlasts the deadline keeps its place until then" with scenarios {
  with_service(() => {
    Peers.exceptions[0] = asking_to_wait(each("1", "86401", "9".repeat(30)))
    process = begin("1s 2", "--retry-busy 3 --max-in-flight 1 --deadline 1s")
    expect process.wait_for_exit(990ms) is none
    printed = report_of(process, within: 20ms)
    expect counts(printed) == Counts { expired: 1, dropped: 1 } and Peers.arrivals.size == 1
    expect rows(printed, "Busy") == ["503 1"]
  })
}

test "a wait can be long" with scenarios {
  with_service(() => {
    Peers.at_first[0] = [asking_to_wait("90000")]
    process = begin("1s 1", "--retry-busy 1 --deadline 365d")
    expect rows(report_of(process, within: 26h), "Status") == ["200 1"]
    expect came_again_after(0, [25h])
  })
}

test "after a busy response, the pauses between failed connections start again" with scenarios {
  with_service(() => {
    hang_up = FakeResponse { status: 0 }
    Peers.at_first[0] = [hang_up, hang_up, asking_to_wait("1"), hang_up, asking_to_wait("2")]
    expect rows(drive("1s 1", "--retry-busy 2"), "Status") == ["200 1"]
    expect came_again_after(0, [10ms, 20ms, 1s, 10ms, 2s])
  })
}

test "a busy response that's too large is neither retried nor listed as busy" with scenarios {
  with_service(() => {
    Peers.at_first[0] = [asking_to_wait("0"), FakeResponse { status: 429, headers: padding(1100) }]
    printed = drive("1s 1", "--retry-busy 5")
    expect counts(printed) == Counts { expired: 1 } and Peers.arrivals.size == 2
    expect too_large(printed) == ["429 1"] and rows(printed, "Busy") == ["503 1"]
  })
}

test "a busy response that the driver gets to after its deadline is never read" with scenarios {
  with_service(() => {
    Peers.at_first[0] = [asking_to_wait("0")]
    Peers.exceptions[0] = FakeResponse { ..asking_to_wait("0"), delay_ms: 100 }
    process = begin("1s 1", "--deadline 500ms --retry-busy {each(1, 2)}")
    wait(50ms)
    main_host().pause(1s)
    printed = report_of(process)
    expect counts(printed) == Counts { expired: 1 } and Peers.arrivals.size == 2
    expect rows(printed, "Busy") == ["503 1"]
  })
}

test "only a request's last busy response stops a run early, which ends the waits" with scenarios {
  with_service(() => {
    Peers.at_first[0] = [asking_to_wait("2")]
    Peers.exceptions[1] = FakeResponse { status: 429 }
    process = begin("1m 1", "--retry-busy 2 --within 5s --stop-early")
    printed = report_of(process, 3, within: 1220ms)
    expect counts(printed) == Counts { completed: 1, canceled: 1 }
    expect Peers.arrivals.map(it => it.number) == [0, 1, 1, 1]
  })
}

// What the service does with one attempt, and the least wait before the next.
table Turn     | status: Int | retry_after: Str | is_cut: Bool | wait: Duration {
  hang_up      | 0           | "1"              | false        | 10ms
  error        | 500         | "1"              | false        | 0s
  at_once      | 429         | "0"              | false        | 0s
  unclear      | 503         | "1.5"            | false        | 100ms
  later        | 503         | "2"              | false        | 2s
  cut_ok       | 200         | "1"              | true         | 0s
  cut_redirect | 302         | "1"              | true         | 0s
  cut_error    | 500         | "1"              | true         | 0s
  cut_busy     | 429         | "0"              | true         | 100ms
}

fn Turn.response(self) -> FakeResponse {
  whole = asking_to_wait(@retry_after, @status)
  if @is_cut { broken_off(whole) } else { whole }
}

type Turns = List<Turn> where it.size <= 14

// The model follows each request by itself, and the driver has all three in flight at once. Each is
// in a slice of its own, and gets a whole 200 once its turns run out.
test "requests are retried and judged as a model says, whatever they get" (
  scripts: [Turns; 3],
  retries: Retries,
) with scenarios {
  with_service(() => {
    for number, turns in scripts { Peers.at_first[number] = turns.map(it => it.response()) }
    options = "--retry-busy {retries} --deadline 1m --within 1m --every 1ms"
    ended = run_command(arguments(options), input: "3ms 1000")
    printed = ended.stdout
    var statuses = List<Int>(), busy = List<Int>(), cut = List<Int>(), has_failed = false
    for number, turns in scripts {
      var status = 200, is_cut = false, left: Int = retries, waits = List<Duration>()
      for turn in turns {
        if turn != :hang_up and (turn.status is not 429 | 503 or left == 0) {
          status = turn.status
          is_cut = turn.is_cut
          break
        }

        waits.push(turn.wait)
        if turn == :hang_up { continue }
        busy.push(turn.status)
        left -= 1
      }

      statuses.push(status)
      if is_cut { cut.push(status) }
      measured = gaps(number)
      expect measured.size == waits.size and every i in 0..waits.size { measured[i] >= waits[i] }

      is_good = status < 400 and not is_cut
      if not is_good { has_failed = true }
      expect column(printed, "good")[number] == if is_good { "1" } else { "0" }
      expect column(printed, "errors")[number] == if is_good { "0" } else { "1" }
      expect (column(printed, "p50")[number] != "-") == is_good
    }

    expect rows(printed, "Status") == tally(statuses) and rows(printed, "Busy") == tally(busy)
    expect rows(printed, "Broken off") == tally(cut)
    expect ended.stderr == "" and ended.exit_code == if has_failed { 3 } else { 0 }
  })
}

fn tally(statuses: [Int]) -> List<Text> {
  Set.of(statuses).keys().sorted().map(status => "{status} {statuses.count(it => it == status)}")
}
