import ./answer { Answer }
import ./ledger { Ledger }
import ./slice { Target }
import ./slices { Slicing }
import ./timetable_file

// Runs a timetable with one request at a time. Each takes as many ms as its number, and gets the
// next of these statuses, or no response for a 0. The run is stopped when they run out.
fn run_of(plan: Str, statuses: [u16], slicing: Slicing) -> Slices {
  var ledger = Ledger.new(timetable_file.parse(plan), 1, 50ms, slicing)
  for number, status in statuses {
    due = ledger.timetable.due_at(number)
    _ = ledger.next(due)
    if status == 0 {
      ledger.settle(number, none, due + 50ms)
    } else {
      ledger.settle(number, Answer { status }, due + number * 1ms)
    }
  }

  if ledger.due < ledger.timetable.size() { ledger.stop(ledger.timetable.due_at(ledger.due)) }
  ledger.slices else panic("slices are on")
}

test "a slice has a row if a request came due in it, and errors and misses rank last" {
  statuses: List<u16> = [200, 302, 200, 200, 503, 200, 0, 200, 404, 0, 200]
  sliced = run_of("2s 4\n1000900us 0\n1m 2.5", statuses, Slicing { length: 1_000_000 })
  expect text(sliced) == """
    start   rate  due  completed  dropped  expired  canceled  errors    p50    p99  good  verdict
    0.000  4.000    4          4        0        0         0       0  1.000  3.000     -        -
    1.000  4.000    4          3        0        1         0       1  7.000      -     -        -
    3.000  2.500    3          2        0        1         0       1      -      -     -        -
    4.000  2.500    1          0        0        0         1       0      -      -     -        -

    """
}

test "the table has its headings even if nothing came due" {
  sliced = Slices.new(timetable_file.parse("1s 1"), Slicing { length: 1_000_000 })
  expect text(sliced).words().list().join(" ")
    == "start rate due completed dropped expired canceled errors p50 p99 good verdict"
}

// Each stage is a slice, in which every request has to be good.
fn concluded(plan: Str, statuses: [u16]) -> Text {
  target = Target { within: 50ms, share: 100 }
  conclusion(run_of(plan, statuses, Slicing { length: 60_000_000, target }))
}

expect concluded("1s 1", []) == "Held no rate.\n"
expect concluded("1s 2\n1s 0\n1s 3\n1s 1", [200; 6]) == "Held 3.000 a second.\n"

test "the earliest failed slice gave way, and nothing after it was held" {
  expect concluded("1s 2\n1s 1\n1s 1", [200, 500, 200, 500])
    == "Held no rate.\nGave way at 2.000 a second, in the slice from 0.000 s.\n"
}

test "only rates below the one that gave way were held" {
  expect concluded("1s 1\n1s 3\n1s 2\n1s 2", [200, 200, 200, 200, 200, 200, 0, 200])
    == "Held 1.000 a second.\nGave way at 2.000 a second, in the slice from 3.000 s.\n"
}

test "a row with no verdict ends what was held" {
  slicing = Slicing { length: 1_000_000, target: Target { within: 1s, share: 100 } }
  var sliced = Slices.new(timetable_file.parse("1s 1\n1s 2\n1s 3"), slicing)
  for number in [0, 1, 3, 4, 5] { sliced.count_response(number, Answer { status: 200 }, 1ms) }
  sliced.count_misses(:canceled, 2, 3)
  expect conclusion(sliced) == "Held 1.000 a second.\n"
}
