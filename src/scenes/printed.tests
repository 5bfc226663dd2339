// Reads what the program printed.
import time

// Returns the first cell after a label in the report.
fn cell(printed: Str, label: Str) -> Text {
  line = printed.lines().first_where(it => it.starts_with("{label} ")) else return "missing"
  line[label.size..].words().first() else "missing"
}

pub fn count(printed: Str, label: Str) -> Int {
  cell(printed, label).to_int() else panic("no {label}")
}

pub fn time_of(printed: Str, label: Str) -> Duration {
  time.parse_duration("{cell(printed, label)}ms") else panic("no time for {label}")
}

// Returns the rows under a heading, with one space between their cells.
pub fn rows(printed: Str, heading: Str) -> List<Text> {
  section =
    printed.split_text("\n\n").first_where(it => it.starts_with("{heading} ")) else return []
  section.lines()[1..].map(row => row.words().list().join(" "))
}

pub fn too_large(printed: Str) -> List<Text> { rows(printed, "Too large to read") }

// Adds up the table of statuses.
fn responses(printed: Str) -> Int {
  rows(printed, "Status").sum(row => row.words().last()?.to_int() else panic("no count in {row}"))
}

pub data Counts { completed: Int = 0, dropped: Int = 0, expired: Int = 0, canceled: Int = 0 }

pub fn counts(printed: Str) -> Counts {
  completed = count(printed, "completed")
  dropped = count(printed, "dropped")
  expired = count(printed, "expired")
  canceled = count(printed, "canceled")
  expect completed + dropped + expired + canceled == count(printed, "all due")
  expect responses(printed) == completed
  Counts { completed, dropped, expired, canceled }
}

pub const csv_headings =
  "start,rate,due,completed,dropped,expired,canceled,errors,p50,p99,good,verdict\n"

// Returns one column of the table of slices.
pub fn column(printed: Str, heading: Str) -> List<Text> {
  headings = printed.lines().first_where(it => it.starts_with("start ")) else panic("no table")
  index = headings.words().list().find(heading) else panic("no column for {heading}")
  rows(printed, "start").map(row => "{row.words().list()[index]}")
}

// Returns the lines between the table of slices and the report's last line.
pub fn conclusion(printed: Str) -> Text {
  [.., lines, _] = printed.split_text("\n\n").list() else panic("a report has several sections")
  lines
}

pub fn expect_rows_to_add_up(printed: Str) {
  for (heading, label) in [
    ("due", "all due"),
    ("completed", "completed"),
    ("dropped", "dropped"),
    ("expired", "expired"),
    ("canceled", "canceled"),
  ] {
    total = column(printed, heading).sum(it => it.to_int() else panic("{it} isn't a count"))
    expect total == count(printed, label)
  }
}
