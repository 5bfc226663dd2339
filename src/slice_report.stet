// The part of the report that's about slices.
import unicode
import ./report { in_milliseconds }
import ./slice { Slice }
import ./slices { Slices }

const headings: List<Text> = [
  "start", "rate", "due", "completed", "dropped", "expired", "canceled", "errors", "p50", "p99",
  "good", "verdict",
]

pub fn text(sliced: Slices) -> Text {
  alignments =
    List.filled_by(headings.size, at => if at == 0 { unicode.Align.left } else { :right })
  unicode.format_table(rows(sliced, missing: "-"), alignments)
}

// Returns the headings, and a row for each slice in which a request came due.
fn rows(sliced: Slices, missing: Str) -> List<List<Text>> {
  [headings] + sliced.list.filter(it => it.settled() > 0).map(it => row(it, missing))
}

fn row(slice: Slice, missing: Str) -> List<Text> {
  [
    in_seconds(slice.period.start),
    "{slice.period.rate}",
    "{slice.settled()}",
    "{slice.completed}",
    "{slice.dropped}",
    "{slice.expired}",
    "{slice.canceled}",
    "{slice.errors}",
    slice.percentile(500).map(time => in_milliseconds(time)) else missing,
    slice.percentile(990).map(time => in_milliseconds(time)) else missing,
    missing,
    missing,
  ]
}

fn in_seconds(time: Duration) -> Text { "{time.seconds()}.{(time.ms() % 1000).zero_pad(3)}" }
