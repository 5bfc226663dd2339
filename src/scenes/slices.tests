// The table of slices, its verdicts, the rate that gave way, and --csv.
import time
import server/scenarios { FakeResponse, Peers, run_command, set_peer }
import /src/main { arguments, drive, drive_while_down, with_service }
import ./fake_service { FakeService, is_about }
import ./printed { Counts, column, conclusion, counts, csv_headings, rows }

with Peers = FakeService {}

test "the table of slices comes before the report's last line, and only if it's asked for"
    with scenarios {
  with_service(() => {
    set_peer("service", :status(503))
    expect not drive("1s 3").contains("verdict")
    printed = drive("1s 3\n1s 0..4", "--every 600ms")
    expect rows(printed, "start") == [
      "0.000 3.000 2 2 0 0 0 2 - - - -",
      "0.600 3.000 1 1 0 0 0 1 - - - -",
      "1.000 1.200 1 1 0 0 0 1 - - - -",
      "1.600 3.200 1 1 0 0 0 1 - - - -",
    ]
    expect printed.split_text("\n\n").list() is [.., slices, last]
      and slices.starts_with("start ")
      and last.starts_with("The driver was at most ")
  })
}

test "a slice's length is written like a stage's" with scenarios {
  with_service(() => {
    (length, slices) = each(("1us", 2), ("1.5us", 2), ("2us", 1), ("1h30m", 1), ("365d", 1))
    expect rows(drive("2us 1000000", "--every {length}"), "start").size == slices
  })
}

test "the report says which rate held, and where the service gave way" with scenarios {
  with_service(() => {
    Peers.exceptions[9] = FakeResponse { delay_ms: 500 }
    for number in [10, 11, 30, 31, 32, 33] {
      Peers.exceptions[number] = FakeResponse { status: 503 }
    }

    printed = drive("1s 10\n1s 20\n1s 30\n1s 10", "--within 200ms --share 90", exit_code: 3)
    expect counts(printed) == Counts { completed: 70 }
    expect column(printed, "errors") == ["0", "2", "4", "0"]
    expect column(printed, "good") == ["9", "18", "26", "10"]
    expect column(printed, "verdict") == ["pass", "pass", "fail", "pass"]
    expect column(printed, "p99") is [first, "-", "-", _]
      and time.parse_duration("{first}ms") is some(took)
      and is_about(took, 500ms)
    expect conclusion(printed)
      == "Held 20.000 a second.\nGave way at 30.000 a second, in the slice from 2.000 s."
  })
}

test "a rate that passes and then gives way wasn't held" with scenarios {
  with_service(() => {
    Peers.exceptions[5] = FakeResponse { status: 302 }
    Peers.exceptions[40] = FakeResponse { status: 404 }
    printed = drive("1s 10\n2s 20", "--every 1s --within 200ms", exit_code: 3)
    expect column(printed, "good") == ["10", "20", "19"]
    expect column(printed, "verdict") == ["pass", "pass", "fail"]
    expect conclusion(printed)
      == "Held 10.000 a second.\nGave way at 20.000 a second, in the slice from 2.000 s."
  })
}

test "by default, 99% have to be good" with scenarios {
  with_service(() => {
    for number in [0, 100, 101] { Peers.exceptions[number] = FakeResponse { status: 500 } }
    expect conclusion(drive("1s 100", "--within 10s")) == "Held 100.000 a second."
    printed = drive("1s 100\n1s 199", "--within 1s", exit_code: 3)
    expect column(printed, "verdict") == ["pass", "fail"]
  })
}

test "drops and expiries fail a slice" with scenarios {
  with_service(() => {
    options = "--max-in-flight 1 --deadline 625ms --within 625ms --every 500ms"
    failed = ["0.000,4.000,2,0,1,1,0,0,,,0,fail", "0.500,4.000,2,0,1,1,0,0,,,0,fail"]
    printed = drive_while_down("1s 4\n", options, failed, 3, in_file: true)
    expect printed.contains("Gave way at 4.000 a second, in the slice from 0.000 s.")
  })
}

test "--csv prints only the table, and the report goes to standard error" with scenarios {
  with_service(() => {
    printed = drive_while_down("900ms 0..10\n250ms 0\n500ms 5\n", "--every 200ms --deadline 50ms", [
      "0.000,1.111,1,0,0,1,0,0,,,,",
      "0.400,5.555,1,0,0,1,0,0,,,,",
      "0.600,7.777,2,0,0,2,0,0,,,,",
      "0.800,9.444,1,0,0,1,0,0,,,,",
      "1.150,5.000,1,0,0,1,0,0,,,,",
      "1.350,5.000,1,0,0,1,0,0,,,,",
    ])

    expect counts(printed) == Counts { expired: 7 } and rows(printed, "start").size == 6
  })
}

test "--csv turns slices on by itself" with scenarios {
  with_service(() => {
    set_peer("service", :status(500))
    ended = run_command(arguments("--csv"), input: "1h 0\n1s 2")
    expect ended.exit_code == 0
      and ended.stdout == csv_headings + "3600.000,2.000,2,2,0,0,0,2,,,,\n"
  })
}
