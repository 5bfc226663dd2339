// Turns the command line into a service and a ledger, or says why the URL or timetable is refused.
import cli
import io
import settings
import ./ledger { Ledger }
import ./options { Options }
import ./service { Service }
import ./timetable { Timetable, max_slices }
import ./timetable_file

pub data BadInput { message: LogLine }

pub fn find_service(address: cli.Setting) -> Service {
  url = settings.parse_url(address.setting())
    else fail BadInput { message: why_refused(address.text()) }
  service.at(url) catch e { fail BadInput { message: "can't use that URL: {e}" } }
}

// It quotes none of the address, which may have a password. `Url.raw_parts` won't do here, since it
// gives up if a password has a space or a backslash.
fn why_refused(address: Str) -> LogLine {
  if address.lower_ascii().cut_text("://") is ("http" | "https", some(rest)) {
    authority = rest[..rest.find_in(ascii_set("/?#")) else rest.size]
    if authority.has('@') { return "a URL can't have a user name or password" }
    if rest.has('#') { return "a URL can't have a fragment" }
  }

  "expected an http or https URL, such as http://localhost:8080/"
}

// Returns a fresh ledger, with the timetable and the options that were given.
pub fn new_ledger(options: Options) -> Ledger {
  claim if succeeds {
    any read_timetable(_) returned given { identical(result.timetable, given) }
      and result.due == 0
      and result.responses.is_empty()
      and result.max_in_flight == options.max_in_flight
      and result.deadline == options.deadline
      and result.retries == (options.retry_busy else 0)
      and result.slices?.slicing == options.slicing()
  }

  plan = read_timetable(options.timetable)
  Ledger.new(
    plan,
    options.max_in_flight,
    options.deadline,
    options.slicing(),
    retries: options.retry_busy else 0,
  ) catch _ {
    fail BadInput { message: "the timetable would have more than {max_slices} slices" }
  }
}

fn read_timetable(file: cli.FileOrDash) -> Timetable {
  bytes = io.reader_or_stdin(file.path()).read_all() catch e { fail BadInput { message: "{e}" } }
  parsed = timetable_file.parse(bytes.utf8_lossy()) catch bad {
    fail BadInput { message: "line {bad.number} of the timetable: {bad.problem.message}" }
  }

  if parsed.size() == 0 { fail BadInput { message: "the timetable has no requests" } }
  parsed
}
