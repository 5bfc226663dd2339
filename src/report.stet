// The final report.
import unicode
import ./latencies { Latencies, PerMille, truly_within, well_within }
import ./ledger { Ledger }
import ./responses { Responses, StatusCounts }
import ./slice_report
import ./time_text { in_milliseconds }

table Percentile | label: Str | share: PerMille {
  p50            | "p50"      | 500
  p90            | "p90"      | 900
  p99            | "p99"      | 990
  p999           | "p99.9"    | 999
  slowest        | "max"      | 1000
}

pub fn text(ledger: Ledger) -> Text {
  require ledger.in_flight.is_empty()
  claim result.contains(outcomes(ledger))
  claim ledger.due == 0 or result.contains(response_times(ledger))

  var sections = List<Text>()
  if ledger.stopped_at is some(time) {
    never_due = ledger.timetable.size() - ledger.due
    how = if ledger.stopped_early { "Stopped" } else { "Interrupted" }
    sections.push("{how} at {milliseconds(time)}, before {never_due} more came due.\n")
  }

  sections.push(outcomes(ledger))
  if ledger.due > 0 { sections.push(response_times(ledger)) }
  sections.extend(status_tables(ledger.responses))
  if not ledger.failures.is_empty() { sections.push(failures(ledger)) }
  if ledger.slices is some(sliced) { sections.push(slice_report.text(sliced)) }
  sections.push("The driver was at most {milliseconds(ledger.worst_lag)} behind the timetable.\n")
  sections.join("\n")
}

fn outcomes(ledger: Ledger) -> Text {
  columns([
    ["Outcome", "requests"],
    ["completed", "{ledger.completed}"],
    ["dropped", "{ledger.dropped}"],
    ["expired", "{ledger.expired}"],
    ["canceled", "{ledger.canceled}"],
    ["all due", "{ledger.due}"],
  ])
}

// A service that answers only its quickest requests would look good in the first column. So the
// second ranks every request that came due, and puts those that weren't completed last.
fn response_times(ledger: Ledger) -> Text {
  claim last columns returned result
  claim before columns(rows) {
    rows.size == 1 + Percentile.all.size
      and rows[0] == ["Response time", "of completed", "of all due"]
      and every index, percentile in Percentile.all {
        is_row_of(rows[index + 1], ledger, percentile)
      }
  }

  var rows: List<List<Text>> = [["Response time", "of completed", "of all due"]]
  for percentile in Percentile.all { rows.push(percentile_row(ledger, percentile)) }
  columns(rows)
}

fn percentile_row(ledger: Ledger, percentile: Percentile) -> List<Text> {
  claim is_row_of(result, ledger, percentile)

  of_completed = percentile_text(ledger.latencies, percentile.share, ledger.completed)
  [percentile.label, of_completed, percentile_text(ledger.latencies, percentile.share, ledger.due)]
}

spec fn is_row_of(row: [Text], ledger: Ledger, percentile: Percentile) -> Bool {
  times = ledger.latencies.exact
  unanswered = ledger.dropped + ledger.expired + ledger.canceled + ledger.in_flight.size
  row is [label, of_completed, of_all_due]
    and label == percentile.label
    and shows_percentile(of_completed, times, percentile.share, times.size)
    and shows_percentile(of_all_due, times, percentile.share, times.size + unanswered)
}

// The cell has a time that this share of the population really was within, and that's at most 0.1%
// above the least such time. It has a dash just when there's none.
spec fn shows_percentile(cell: Str, times: [Int], share: Int, population: Int) -> Bool {
  if population == 0 or times.size * 1000 < share * population { return cell == "-" }
  any time: Duration {
    cell == milliseconds(time)
      and truly_within(times, time.micros()) * 1000 >= share * population
      and (time == 0s or well_within(times, time.micros() - 1) * 1000 < share * population)
  }
}

fn percentile_text(latencies: Latencies, share: PerMille, population: Size) -> Text {
  claim shows_percentile(result, latencies.exact, share, population)

  time = latencies.percentile(share, population) else return "-"
  milliseconds(time)
}

// Returns those that have any rows.
fn status_tables(responses: Responses) -> List<Text> {
  tables = [
    by_status("Status", responses.completed),
    by_status("Busy", responses.busy),
    by_status("Broken off", responses.broken_off),
    by_status("Too large to read", responses.too_large),
  ]

  tables.filter_map(it => it)
}

fn by_status(heading: Str, counts: StatusCounts) -> Text? {
  if counts.is_empty() { return none }
  var rows: List<List<Text>> = [[heading, "responses"]]
  for status in counts.by_status.keys().sorted() {
    rows.push(["{status}", "{counts.by_status[status]}"])
  }

  columns(rows)
}

fn failures(ledger: Ledger) -> Text {
  var rows: List<List<Text>> = [["Failed connection", "attempts"]]
  for reason in ledger.failures.keys().sorted() { rows.push([reason, "{ledger.failures[reason]}"]) }
  columns(rows)
}

fn milliseconds(time: Duration) -> Text { "{in_milliseconds(time)} ms" }

fn columns(rows: [List<Text>]) -> Text { unicode.format_table(rows, [:left, :right, :right]) }
