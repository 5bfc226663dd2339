// The part of the report that's about slices.
import unicode
import ./slice { Slice }
import ./slices { Slices }
import ./time_text { in_milliseconds, in_seconds }

const headings: List<Text> = [
  "start", "rate", "due", "completed", "dropped", "expired", "canceled", "errors", "p50", "p99",
  "good", "verdict",
]

pub fn text(sliced: Slices) -> Text {
  alignments =
    List.filled_by(headings.size, at => if at == 0 { unicode.Align.left } else { :right })
  lined_up = unicode.format_table(rows(sliced, missing: "-"), alignments)
  if sliced.slicing.target is none { lined_up } else { "{lined_up}\n{conclusion(sliced)}" }
}

// No cell has a comma or a quote, so none needs quoting.
pub fn csv(sliced: Slices) -> Text {
  rows(sliced, missing: "").map(cells => "{cells.join(",")}\n").join("")
}

fn conclusion(sliced: Slices) -> Text {
  held = sliced.held_rate().map(rate => "Held {rate} a second.\n") else "Held no rate.\n"
  period = sliced.first_failed()?.period else return held
  "{held}Gave way at {period.rate} a second, in the slice from {in_seconds(period.start)} s.\n"
}

// Returns the headings, and a row for each slice in which a request came due.
fn rows(sliced: Slices, missing: Str) -> List<List<Text>> {
  [headings] + sliced.list.filter(it => it.has_row()).map(it => row(it, missing))
}

fn row(slice: Slice, missing: Str) -> List<Text> {
  times = slice.percentiles()
  [
    in_seconds(slice.period.start),
    "{slice.period.rate}",
    "{slice.settled()}",
    "{slice.completed}",
    "{slice.dropped}",
    "{slice.expired}",
    "{slice.canceled}",
    "{slice.errors}",
    times.p50.map(time => in_milliseconds(time)) else missing,
    times.p99.map(time => in_milliseconds(time)) else missing,
    if slice.target is none { missing } else { "{slice.good}" },
    match slice.verdict() {
      :passed => "pass"
      :failed => "fail"
      :open => missing
    },
  ]
}
