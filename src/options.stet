// The command line. The comments on `Options` and its fields are what `--help` prints.
import cli
import ./ledger { Cap, Deadline }
import ./slice { Share, Target }
import ./slices { Slicing }
import ./stage { Length, max_micros }
import ./timetable_file

// Sends GET requests on a timetable, and reports their outcomes and response times. Each line of
// the timetable has a length and a rate per second, as in `30s 100`, or a ramp, as in `30s 0..100`.
pub data Options {
  url: cli.Setting,           // the http or https address to request
  timetable: cli.FileOrDash,  // a file, or - for standard input
  max_in_flight: Cap = 1000,  // drop a request that comes due while this many are in flight
  deadline: Deadline = 10s,   // give up on a request this long after it was due
  grace: Grace = 2s,          // after an interrupt, wait this long for the requests in flight
  retry_busy: Retries?,       // send a request again after a 429 or a 503, up to N times
  every: SliceLength?,        // cut each stage into slices of this length, and report on each
  within: Within?,            // a request is good if it's completed this soon, and isn't an error
  share: Share?,              // how many of a slice's requests must be good (99 by default)
  stop_early: Bool,           // stop as soon as a slice fails
  csv: Bool,                  // print only the table of slices, and the report on standard error
}
  where (within else deadline) <= deadline, "--within can't be above the deadline",
    share is none or within is not none, "--share needs --within",
    not stop_early or within is not none, "--stop-early needs --within"

pub Options is cli.Cli {
  url as "URL", timetable as "TIMETABLE", every as "--every TIME", share as "--share PERCENT"
}

type Grace = Duration where it >= 0s, "can't be negative"
pub type Retries = Int where 1 <= it <= 10, "must be from 1 to 10"
type Within = Duration where it > 0s, "must be above 0s"

// It's read as a stage's length is, which allows more than an option's Duration does.
pub type SliceLength { micros: Length }

pub SliceLength is Shown {
  fn text(self) -> Text { "{@micros * 1us}" }
}

pub SliceLength is FromText {
  misfit = "must be a length from 1us to 365d, such as 500ms, 30s or 1h30m"

  fn read(text: Str) -> SliceLength? {
    SliceLength { micros: try timetable_file.parse_length(text) }
  }
}

// Returns none if slices are off.
pub fn Options.slicing(self) -> Slicing? {
  if @every is none and @within is none and not @csv { return none }
  target = @within.map(within => Target { within, share: @share else 99 })

  // No stage is longer than `max_micros`, so by default each is one slice.
  Slicing { length: @every?.micros else max_micros, target, stops_early: @stop_early }
}
