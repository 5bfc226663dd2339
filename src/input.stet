// Reads the URL and the timetable that the command line names, or says why one is refused.
import cli
import io
import settings
import ./service { Service }
import ./timetable { Timetable }
import ./timetable_file

pub data BadInput { message: LogLine }

pub fn find_service(address: cli.Setting) -> Service {
  url = settings.parse_url(address.setting())
    else fail BadInput { message: why_refused(address.text()) }
  service.at(url) catch e { fail BadInput { message: "can't use that URL: {e}" } }
}

// It quotes none of the address, which may have a password. `Url.raw_parts` won't do here, since it
// gives up if a password has a space or a backslash.
fn why_refused(address: Str) -> LogLine {
  if address.lower_ascii().cut_text("://") is ("http" | "https", some(rest)) {
    authority = rest[..rest.find_in(ascii_set("/?#")) else rest.size]
    if authority.has('@') { return "a URL can't have a user name or password" }
    if rest.has('#') { return "a URL can't have a fragment" }
  }

  "expected an http or https URL, such as http://localhost:8080/"
}

pub fn read_timetable(file: cli.FileOrDash) -> Timetable {
  bytes = io.reader_or_stdin(file.path()).read_all() catch e { fail BadInput { message: "{e}" } }
  parsed = timetable_file.parse(bytes.utf8_lossy()) catch bad {
    fail BadInput { message: "line {bad.number} of the timetable: {bad.problem.message}" }
  }

  if parsed.size() == 0 { fail BadInput { message: "the timetable has no requests" } }
  parsed
}
