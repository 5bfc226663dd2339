expect parse_stage("30s 100") == Stage { micros: 30_000_000, from: 100, to: 100 }
expect parse_stage("\t1m30s   0.5..0 ") == Stage { micros: 90_000_000, from: 0.5, to: 0 }

test "stages follow each other, and comments and blank lines are skipped" {
  parsed = parse("# warm up\r\n10s 0..10\r\n\r\n1s 7 # hold\n")
  expect parsed.size() == 57
  expect parsed.due_at(50) == 10s
}

test "a line needs just a length and a rate" {
  expect parse("1s 1\n\n{each("1s", "1s 1 2", "1s 1 .. 2")}") fails BadLine {
    number: 3,
    problem: :bad_shape,
  }
}

test "a length has a unit and is in range" {
  expect parse(
    "{each("10", "0s", "-1s", "1ns", "366d", "99999999999999999999h", "soon")} 1"
  ) fails BadLine { number: 1, problem: :bad_length }
}

test "a rate is a number in range, and is never rounded" {
  rate =
    each("-1", "1000000.001", "0.0001", "fast", "nan", "1..", "..1", "1..2..3", "1..-1", "0...5")
  expect parse("1s {rate}") fails BadLine { number: 1, problem: :bad_rate }
}

test "the stages together last at most a year" {
  expect parse("365d 1000000").size() == 31_536_000_000_000
  expect parse("365d 1\n1us 1") fails BadLine { number: 2, problem: :too_long }
}

test "any stage reads back as it was written" (written: Stage) {
  expect parse_stage("{written.micros}us {written.from}..{written.to}") == written
}

test "damaged text is read or refused without a panic" (position: u8, byte: u8) {
  var bytes = copy "1m30s 0..2.5 # up\n500ms 1000000\n".bytes
  bytes[Int(position) % bytes.size] = byte
  _ = parse(bytes.utf8_lossy()) catch BadLine(_) { return }
}
