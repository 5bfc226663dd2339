// Writes the report, and the table of slices if that was asked for, to the standard streams.
import io
import unix { Stderr }
import ./ledger { Ledger }
import ./report
import ./slice_report

// Returns whether all of it was written. With `as_csv`, it tries both streams even if one is lost.
pub fn write_output(ledger: Ledger, as_csv: Bool) -> Bool {
  claim before report.text(reported) { identical(reported, ledger) }
  claim before slice_report.csv(sliced) { identical(sliced, ledger.slices) }
  claim before Stderr.write(written) { as_csv and is_report(written) }
  claim before print_or_complain(_, written) {
    if as_csv {
      any slice_report.csv returned made { made == written }
    } else {
      is_report(written)
    }
  }

  claim never uses io.write_stdout except [print_or_complain]
  claim print_or_complain.calls.size == 1 and (Stderr.write called) == as_csv
  claim result == (print_or_complain returned true and (not as_csv or Stderr.write returned :done))

  whole = report.text(ledger)
  if not as_csv { return print_or_complain("the report", whole) }

  to_stderr = Stderr.write(whole)
  csv = slice_report.csv(ledger.slices else panic("--csv turns slices on"))
  print_or_complain("the table", csv) and to_stderr is :done
}

spec fn is_report(written: [u8]) -> Bool {
  any report.text returned made { made.bytes == written }
}

// The runtime enlarges a pipe to fit a longer write. The program would then end with a long report
// unread, and so miss a signal that came meanwhile, or the loss of its reader.
const piece_size = 4096

fn print_or_complain(what: LogLine, text: Str) -> Bool {
  // It writes all of the text, in order, unless a write fails.
  claim before io.write_stdout(piece) {
    piece == text.bytes[io.write_stdout.calls.size * piece_size..].first_items(piece_size)
  }

  claim result == not io.write_stdout failed _
  claim if result { io.write_stdout.calls.size * piece_size >= text.size }

  for piece in text.bytes.chunks(piece_size) {
    io.write_stdout(piece) catch e {
      Log.line("loaddriver: {what} was lost: {e}")
      return false
    }
  }

  true
}
