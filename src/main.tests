// Runs the real main against a fake service, on a simulated machine and clock. The tests that do so
// are in scenes/, with a file for each subject.
import sim
import unix { SignalKind }
import server/scenarios { HostProcess, peer_address, run_command, start_command, write_file }
import ./scenes/printed { csv_headings }

// The simulator adds no random delays here.
pub fn with_service(story: fn()) {
  sim.set_max_delay(0ms)
  _ = peer_address("service")
  scenarios.run(main, autostart: false, story)
}

pub fn arguments(options: Str) -> Text { "{peer_address("service")}/work?size=2 - {options}" }

// Runs a timetable to its end, and returns the report.
pub fn drive(plan: Str, options: Str = "", exit_code: Int = 0) -> Text {
  ended = run_command(arguments(options), input: plan)
  expect ended.exit_code == exit_code and ended.stderr == ""
  ended.stdout
}

// Like `drive`, but leaves the run going.
pub fn begin(plan: Str, options: Str = "") -> HostProcess {
  process = start_command(arguments(options))
  process.type_text(plan)
  process.close_input()
  process
}

pub fn report_of(process: HostProcess, exit_code: Int = 0, within: Duration = 1m) -> Text {
  expect process.wait_for_exit(within) == exit_code and process.stderr() == ""
  process.stdout()
}

// Runs a timetable with --csv against a service that's down. It expects just these rows in the
// table, and returns the report. The timetable is given in a file if `in_file` says so.
pub fn drive_while_down(
  plan: Str,
  options: Str,
  rows: [Str],
  exit_code: Int = 0,
  url: Str = "http://127.0.0.1:1/",
  in_file: Bool = false,
) -> Text {
  ended = if in_file {
    write_file("plan.txt", plan)
    run_command("{url} plan.txt {options} --csv")
  } else {
    run_command("{url} - {options} --csv", input: plan)
  }

  expect ended.exit_code == exit_code
  expect ended.stdout == csv_headings + rows.map(row => "{row}\n").join("")
  ended.stderr
}

// The test runs once for each. A program that ends by a signal has 128 more than its number.
pub fn each_interrupt() -> (SignalKind, Int) {
  each((SignalKind.hup, 129), (SignalKind.int, 130), (SignalKind.term, 143))
}
