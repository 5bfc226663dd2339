// Reads a timetable from text. Each line is a stage, with its length and then its rate:
//
//     30s 0..200  # ramp up
//     5m  200     # hold
import time
import ./stage { Length, Rate, Stage, Thousandths }
import ./timetable { Timetable }

pub table Problem | message: LogLine {
  bad_shape       | "expected a length and a rate, as in `30s 100` or `30s 0..100`"
  bad_length      | "expected a length from 1us to 365d, such as 500ms, 30s or 1h30m"
  bad_rate        | "expected a rate from 0 to 1000000 a second, with at most 3 decimal places"
  too_long        | "the timetable lasts more than 365 days"
}

pub data BadLine { number: Int, problem: Problem }

pub fn parse(text: Str) -> Timetable {
  var parsed = Timetable.new()
  for index, line in text.lines() {
    (content, _) = line.cut('#')
    if content.is_blank() { continue }
    number = index + 1
    next = parse_stage(content) catch problem { fail BadLine { number, problem } }
    parsed.add(next) catch _ { fail BadLine { number, problem: :too_long } }
  }

  parsed
}

fn parse_stage(line: Str) -> Stage {
  [length, rates] = line.words().list() else fail Problem.bad_shape
  micros = parse_length(length) else fail Problem.bad_length
  (from, to) = rates.cut_text("..")
  Stage { micros, from: parse_rate(from), to: parse_rate(to else from) }
}

pub fn parse_length(text: Str) -> Length? { Length.of((try time.parse_duration(text)).micros()) }

fn parse_rate(text: Str) -> Rate {
  if text.starts_with(".") { fail Problem.bad_rate }  // Otherwise 0...5 would ramp to 0.5.
  number = Thousandths.read(text) else fail Problem.bad_rate
  Rate.of(number) else fail Problem.bad_rate
}
