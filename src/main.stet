// loaddriver URL TIMETABLE [OPTIONS]
//
// Sends requests to URL when the timetable says, and reports what became of them.
import cli
import io
import sockets { SignalQueue }
import unix { SignalKind }
import ./driver
import ./input { BadInput, find_service, read_timetable }
import ./ledger { Ledger }
import ./options { Options }
import ./output { write_output }
import ./service { Service }
import ./timetable { max_slices }

// Nothing is sent but the driver's attempts. The warm-up stays within this process and its helper.
claim never uses network except [Service.attempt, Service.warm_up]
claim never uses Service.attempt except [driver.run]

// Writes the output and returns the exit code. `signal` is the first that came during the run.
fn finish(ledger: Ledger, signal: SignalKind?, as_csv: Bool, signals: SignalQueue) -> u8 {
  claim write_output called
  claim before write_output(written, csv) { identical(written, ledger) and csv == as_csv }
  claim before Signals.exit_with_signal(_) { write_output returned true }

  // Once all is written, it ends by the run's signal, or else by one that has come since.
  claim after write_output returned true {
    Signals.exit_with_signal called or (signal is none and last SignalQueue.next returned none)
  }

  claim before Signals.exit_with_signal(received) {
    if signal is some(first) {
      received == first
    } else {
      last SignalQueue.next returned some(received)
    }
  }

  if not write_output(ledger, as_csv) { return 1 }

  // Shells expect a program to end by the signal that it received. That may have come as the report
  // was being written.
  if (signal else signals.next(wait: 0s)) is some(received) { Signals.exit_with_signal(received) }
  if ledger.has_failed() { 3 } else { 0 }
}

fn run(options: Options) -> u8 {
  // The driver gets a fresh ledger, with the timetable and the options that were given.
  claim before driver.run(_, ledger, _, grace) {
    any read_timetable(_) returned given { identical(ledger.timetable, given) }
      and ledger.due == 0
      and ledger.busy.is_empty()
      and ledger.broken_off.is_empty()
      and ledger.max_in_flight == options.max_in_flight
      and ledger.deadline == options.deadline
      and ledger.retries == (options.retry_busy else 0)
      and ledger.slices?.slicing == options.slicing()
      and grace == options.grace
  }

  // What's written is the report of that run, and an interrupt can't end the program before it.
  claim before finish(reported, signal, as_csv, _) {
    as_csv == options.csv
      and any driver.run returned ran { identical(ran.0, reported) and ran.1 == signal }
  }

  claim never uses write_output except [finish]
  claim never uses Signals.exit_with_signal except [finish]
  claim not driver.run called or finish called

  service = find_service(options.url)
  plan = read_timetable(options.timetable)
  ledger = Ledger.new(
    plan,
    options.max_in_flight,
    options.deadline,
    options.slicing(),
    retries: options.retry_busy else 0,
  ) catch _ {
    fail BadInput { message: "the timetable would have more than {max_slices} slices" }
  }

  // Signals are caught until the report is out, so that a late one can't lose it. Under nohup, a
  // hangup never reaches this queue.
  sockets.receive_signals([:int, :term, :hup], signals => {
    (ended, signal) = driver.run(service, ledger, signals, options.grace)
    finish(ended, signal, options.csv, signals)
  })
}

fn main() -> u8 {
  options = cli.read<Options>("loaddriver") catch e { return cli.report(e) }
  run(options) catch bad { io.report(2, "loaddriver: {bad.message}") }
}
