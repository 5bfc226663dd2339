// loaddriver URL TIMETABLE [OPTIONS]
//
// Sends requests to URL when the timetable says, and reports what became of them.
import cli
import io
import net { Net }
import sockets { SignalQueue }
import unix { SignalKind }
import web { Http }
import ./driver
import ./gate { Gate }
import ./input { find_service, new_ledger }
import ./interrupt { FirstSignal, Interrupt }
import ./ledger { Ledger }
import ./options { Options }
import ./output { write_output }
import ./service { Service, new_pool }
import ./shared_ledger { SharedLedger }

// Nothing is sent but the driver's attempts. The warm-up stays within this process and its helper.
claim never uses network except [Service.attempt, Service.warm_up]
claim never uses Service.attempt except [driver.run]

// Writes the output and returns the exit code. `signal` is the first that came during the run.
fn finish(ledger: Ledger, signal: SignalKind?, as_csv: Bool, signals: SignalQueue) -> u8 {
  claim write_output called
  claim before write_output(written, csv) { identical(written, ledger) and csv == as_csv }
  claim before Signals.exit_with_signal(_) { write_output returned true }

  // Once all is written, it ends by the run's signal, or else by one that has come since.
  claim after write_output returned true {
    Signals.exit_with_signal called or (signal is none and last SignalQueue.next returned none)
  }

  claim before Signals.exit_with_signal(received) {
    if signal is some(first) {
      received == first
    } else {
      last SignalQueue.next returned some(received)
    }
  }

  if not write_output(ledger, as_csv) { return 1 }

  // Shells expect a program to end by the signal that it received. That may have come as the report
  // was being written.
  if (signal else signals.next(wait: 0s)) is some(received) { Signals.exit_with_signal(received) }
  if ledger.has_failed() { 3 } else { 0 }
}

// In any file but this one, providing the pool would count as an opt-out.
fn drive_behind_gate(service: Service, options: Options, signals: SignalQueue) -> SignalKind? {
  pool = new_pool(options.max_in_flight)
  with Interrupt = FirstSignal.new(), Net = Gate { signals }, Http = take pool {
    driver.run(service, options.grace, signals)
  }
}

// These claims can't be proved on a function that itself has the `with` of `run` or of
// `drive_behind_gate`. That's why this one stands between them.
fn drive_and_finish(service: Service, options: Options, signals: SignalQueue) -> u8 {
  claim before driver.run(_, grace, _) { grace == options.grace }

  // What's written is the report of that run, and an interrupt can't end the program before it.
  claim before finish(reported, signal, as_csv, _) {
    as_csv == options.csv
      and driver.run returned signal
      and after driver.run returned _ { SharedLedger.snapshot called }
      and last SharedLedger.snapshot returned ended
      and identical(ended, reported)
  }

  claim finish called

  first_signal = drive_behind_gate(service, options, signals)
  finish(SharedLedger.snapshot(), first_signal, options.csv, signals)
}

fn run(options: Options) -> u8 {
  claim never uses SharedLedger except [driver.run, SharedLedger.snapshot]
  claim never uses driver.run except [drive_and_finish]
  claim never uses write_output except [finish]
  claim never uses Signals.exit_with_signal except [finish]

  service = find_service(options.url)
  with SharedLedger = new_ledger(options) {
    // Signals are caught until the report is out, so that a late one can't lose it. Under nohup, a
    // hangup never reaches this queue.
    sockets.receive_signals([:int, :term, :hup], signals => {
      drive_and_finish(service, options, signals)
    })
  }
}

fn main() -> u8 {
  options = cli.read<Options>("loaddriver") catch e { return cli.report(e) }
  run(options) catch bad { io.report(2, "loaddriver: {bad.message}") }
}
