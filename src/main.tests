// Runs the real main against a fake service, on a simulated machine and clock. The tests that do so
// are in scenes/, with a file for each subject.
import sim
import unix { SignalKind }
import server/scenarios { HostProcess, peer_address, run_command, start_command }

// The simulator adds no random delays here.
pub fn with_service(story: fn()) {
  sim.set_max_delay(0ms)
  _ = peer_address("service")
  scenarios.run(main, autostart: false, story)
}

pub fn arguments(options: Str) -> Text { "{peer_address("service")}/work?size=2 - {options}" }

// Runs a timetable to its end, and returns the report.
pub fn drive(plan: Str, options: Str = "", exit_code: Int = 0) -> Text {
  ended = run_command(arguments(options), input: plan)
  expect ended.exit_code == exit_code and ended.stderr == ""
  ended.stdout
}

// Like `drive`, but leaves the run going.
pub fn begin(plan: Str, options: Str = "") -> HostProcess {
  process = start_command(arguments(options))
  process.type_text(plan)
  process.close_input()
  process
}

pub fn report_of(process: HostProcess, exit_code: Int = 0, within: Duration = 1m) -> Text {
  expect process.wait_for_exit(within) == exit_code and process.stderr() == ""
  process.stdout()
}

// The test runs once for each. A program that ends by a signal has 128 more than its number.
pub fn each_interrupt() -> (SignalKind, Int) {
  each((SignalKind.hup, 129), (SignalKind.int, 130), (SignalKind.term, 143))
}
