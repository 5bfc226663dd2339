// The final report.
import unicode
import ./ledger { Ledger }

type Thousandths = Int where 1 <= it <= 1000

table Percentile | label: Str | share: Thousandths {
  p50            | "p50"      | 500
  p90            | "p90"      | 900
  p99            | "p99"      | 990
  p999           | "p99.9"    | 999
  slowest        | "max"      | 1000
}

pub fn text(book: Ledger) -> Text {
  require book.in_flight.is_empty()

  var sections = List<Text>()
  if book.stopped_at is some(time) {
    never_due = book.timetable.size() - book.due
    sections.push("Interrupted at {milliseconds(time)}, before {never_due} more came due.\n")
  }

  sections.push(outcomes(book))
  if book.due > 0 { sections.push(response_times(book)) }
  if book.completed > 0 { sections.push(statuses(book)) }
  if not book.failures.is_empty() { sections.push(failures(book)) }
  sections.push("The driver was at most {milliseconds(book.worst_lag)} behind the timetable.\n")
  sections.join("\n")
}

fn outcomes(book: Ledger) -> Text {
  columns([
    ["Outcome", "requests"],
    ["completed", "{book.completed}"],
    ["dropped", "{book.dropped}"],
    ["expired", "{book.expired}"],
    ["canceled", "{book.canceled}"],
    ["all due", "{book.due}"],
  ])
}

// A service that answers only its quickest requests would look good in the first column. So the
// second ranks every request that came due, and puts those that weren't completed last.
fn response_times(book: Ledger) -> Text {
  var rows: List<List<Text>> = [["Response time", "of completed", "of all due"]]
  for percentile in Percentile.all {
    of_completed = percentile_text(book, percentile, book.completed)
    rows.push([percentile.label, of_completed, percentile_text(book, percentile, book.due)])
  }

  columns(rows)
}

fn percentile_text(book: Ledger, percentile: Percentile, population: Size) -> Text {
  if population == 0 { return "-" }
  time = book.latencies.at_rank(nearest_rank(percentile.share, population)) else return "-"
  milliseconds(time)
}

// Returns the lowest rank that covers this share of the population.
fn nearest_rank(share: Thousandths, population: Size) -> Int {
  claim (result - 1) * 1000 < share * population <= result * 1000

  Int((i128(share) * population + 999) / 1000)
}

fn statuses(book: Ledger) -> Text {
  var rows: List<List<Text>> = [["Status", "responses"]]
  for status in book.statuses.keys().sorted() { rows.push(["{status}", "{book.statuses[status]}"]) }
  columns(rows)
}

fn failures(book: Ledger) -> Text {
  var rows: List<List<Text>> = [["Failed connection", "attempts"]]
  for reason in book.failures.keys().sorted() { rows.push([reason, "{book.failures[reason]}"]) }
  columns(rows)
}

fn milliseconds(time: Duration) -> Text { "{time.ms()}.{(time.micros() % 1000).zero_pad(3)} ms" }

fn columns(rows: [List<Text>]) -> Text { unicode.format_table(rows, [:left, :right, :right]) }
