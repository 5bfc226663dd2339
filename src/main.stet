// loaddriver URL TIMETABLE [OPTIONS]
//
// Sends requests to URL when the timetable says, and reports what became of them.
import cli
import client
import io
import net { Net }
import settings
import sockets { SignalQueue }
import unix { SignalKind }
import web { Http }
import ./driver
import ./interrupt { FirstSignal, Gate, Interrupt }
import ./ledger { Cap, Deadline, Ledger }
import ./output { write_output }
import ./service { Service }
import ./slice { Share, Target }
import ./slices { Slicing }
import ./stage { Length, max_micros }
import ./timetable { Timetable }
import ./timetable_file

// Sends GET requests on a timetable, and reports their outcomes and response times. Each line of
// the timetable has a length and a rate per second, as in `30s 100`, or a ramp, as in `30s 0..100`.
data Options {
  url: cli.Setting,           // the http or https address to request
  timetable: cli.FileOrDash,  // a file, or - for standard input
  max_in_flight: Cap = 1000,  // drop a request that comes due while this many are in flight
  deadline: Deadline = 10s,   // give up on a request this long after it was due
  grace: Grace = 2s,          // after an interrupt, wait this long for the requests in flight
  retry_busy: Retries?,       // send a request again after a 429 or a 503, up to N times
  every: SliceLength?,        // cut each stage into slices of this length, and report on each
  within: Within?,            // a request is good if it's completed this soon, and isn't an error
  share: Share?,              // how many of a slice's requests must be good (99 by default)
  stop_early: Bool,           // stop as soon as a slice fails
  csv: Bool,                  // print only the table of slices, and the report on standard error
}
  where (within else deadline) <= deadline, "--within can't be above the deadline",
    share is none or within is not none, "--share needs --within",
    not stop_early or within is not none, "--stop-early needs --within"

Options is cli.Cli {
  url as "URL", timetable as "TIMETABLE", every as "--every TIME", share as "--share PERCENT"
}

// Nothing is sent but the driver's attempts. The warm-up stays within this process and its helper.
claim never uses network except [Service.attempt, Service.warm_up]
claim never uses Service.attempt except [driver.run]

type Grace = Duration where it >= 0s, "can't be negative"
type Retries = Int where 1 <= it <= 10, "must be from 1 to 10"
type Within = Duration where it > 0s, "must be above 0s"
type BadInput { message: LogLine }

// It's read as a stage's length is, which allows more than an option's Duration does.
type SliceLength { micros: Length }

SliceLength is Shown {
  fn text(self) -> Text { "{@micros * 1us}" }
}

SliceLength is FromText {
  misfit = "must be a length from 1us to 365d, such as 500ms, 30s or 1h30m"

  fn read(text: Str) -> SliceLength? {
    SliceLength { micros: try timetable_file.parse_length(text) }
  }
}

// Returns none if slices are off.
fn Options.slicing(self) -> Slicing? {
  if @every is none and @within is none and not @csv { return none }
  target = @within.map(within => Target { within, share: @share else 99 })

  // No stage is longer than `max_micros`, so by default each is one slice.
  Slicing { length: @every?.micros else max_micros, target, stops_early: @stop_early }
}

fn find_service(address: cli.Setting) -> Service {
  url = settings.parse_url(address.setting())
    else fail BadInput { message: why_refused(address.text()) }
  service.at(url) catch e { fail BadInput { message: "can't use that URL: {e}" } }
}

// It quotes none of the address, which may have a password. `Url.raw_parts` won't do here, since it
// gives up if a password has a space or a backslash.
fn why_refused(address: Str) -> LogLine {
  if address.lower_ascii().cut_text("://") is ("http" | "https", some(rest)) {
    authority = rest[..rest.find_in(ascii_set("/?#")) else rest.size]
    if authority.has('@') { return "a URL can't have a user name or password" }
    if rest.has('#') { return "a URL can't have a fragment" }
  }

  "expected an http or https URL, such as http://localhost:8080/"
}

fn read_timetable(file: cli.FileOrDash) -> Timetable {
  bytes = io.reader_or_stdin(file.path()).read_all() catch e { fail BadInput { message: "{e}" } }
  parsed = timetable_file.parse(bytes.utf8_lossy()) catch bad {
    fail BadInput { message: "line {bad.number} of the timetable: {bad.problem.message}" }
  }

  if parsed.size() == 0 { fail BadInput { message: "the timetable has no requests" } }
  parsed
}

// The pool can keep a connection for each request in flight. It mustn't ration new ones to spare a
// struggling service, since that would lighten the load.
fn new_pool(max_in_flight: Cap) -> client.Connections {
  client.new_pool(max_idle: max_in_flight, handshake_limit: false, quiet: true)
}

// Writes the output and returns the exit code. `signal` is the first that came during the run.
fn finish(ledger: Ledger, signal: SignalKind?, as_csv: Bool, signals: SignalQueue) -> u8 {
  claim write_output called
  claim before write_output(written, csv) { identical(written, ledger) and csv == as_csv }
  claim before Signals.exit_with_signal(_) { write_output returned true }

  // Once all is written, it ends by the run's signal, or else by one that has come since.
  claim after write_output returned true {
    Signals.exit_with_signal called or (signal is none and last SignalQueue.next returned none)
  }

  claim before Signals.exit_with_signal(received) {
    if signal is some(first) {
      received == first
    } else {
      last SignalQueue.next returned some(received)
    }
  }

  if not write_output(ledger, as_csv) { return 1 }

  // Shells expect a program to end by the signal that it received. That may have come as the report
  // was being written.
  if (signal else signals.next(wait: 0s)) is some(received) { Signals.exit_with_signal(received) }
  if ledger.has_failed() { 3 } else { 0 }
}

fn run(options: Options) -> u8 {
  // The driver gets a fresh ledger, with the timetable and the options that were given.
  claim before driver.run(_, ledger, _, grace) {
    any read_timetable(_) returned given { identical(ledger.timetable, given) }
      and ledger.due == 0
      and ledger.busy.is_empty()
      and ledger.broken_off.is_empty()
      and ledger.max_in_flight == options.max_in_flight
      and ledger.deadline == options.deadline
      and ledger.retries == (options.retry_busy else 0)
      and ledger.slices?.slicing == options.slicing()
      and grace == options.grace
  }

  // What's written is the report of that run, and an interrupt can't end the program before it.
  claim before finish(reported, signal, as_csv, _) {
    as_csv == options.csv
      and any driver.run returned ran { identical(ran.0, reported) and ran.1 == signal }
  }

  claim never uses write_output except [finish]
  claim never uses Signals.exit_with_signal except [finish]
  claim not driver.run called or finish called

  service = find_service(options.url)
  plan = read_timetable(options.timetable)
  ledger = Ledger.new(
    plan,
    options.max_in_flight,
    options.deadline,
    options.slicing(),
    retries: options.retry_busy else 0,
  ) catch _ {
    fail BadInput { message: "the timetable would have more than {timetable.max_slices} slices" }
  }

  // Signals are caught until the report is out, so that a late one can't lose it. Under nohup, a
  // hangup never reaches this queue.
  sockets.receive_signals([:int, :term, :hup], signals => {
    pool = new_pool(options.max_in_flight)
    (ended, signal) = with Interrupt = FirstSignal.new(), Net = Gate { signals }, Http = take pool {
      driver.run(service, ledger, signals, options.grace)
    }

    finish(ended, signal, options.csv, signals)
  })
}

fn main() -> u8 {
  options = cli.read<Options>("loaddriver") catch e { return cli.report(e) }
  run(options) catch bad { io.report(2, "loaddriver: {bad.message}") }
}
