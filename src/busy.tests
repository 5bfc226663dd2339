fn wait_given(value: Str) -> Duration { wait_after(web.Headers.of([("Retry-After", value)])) }

fn wait_in(lines: [u8]) -> Duration { wait_after(web.Headers { head: copy lines }) }

expect List.filled_by(1000, n => u16(n)).filter(status => is_busy(status)) == [429, 503]

test "digits are a number of seconds" (seconds: u32) {
  expect wait_given("{each("", "000")}{seconds}") == Int(seconds) * 1s
}

expect wait_given("0") == 0s
expect wait_given("9".repeat(each(13, 19, 400))) > 24h * 365
expect wait_given("0".repeat(400) + "7") == 7s

test "anything but digits means 100 ms" {
  value = each("", "1.5", "+1", "-1", "1s", "1 2", "1,1", "1_0", "0x1", "1e3", "１", "soon")
  expect wait_given(value) == 100ms
}

expect wait_given("Fri, 31 Dec 2027 23:59:59 GMT") == 100ms

test "the header's name has any case, and its value can be padded" {
  expect wait_in(each("retry-after:7\r\n", "a: 1\r\nRETRY-AFTER: \t7 \t\r\nb: 2\r\n")) == 7s
}

test "there has to be exactly one header" {
  expect wait_in(each("", "x-retry-after: 7\r\n", "retry-after-ms: 7\r\n")) == 100ms
  second = each(copy "7".bytes, copy "soon".bytes, [], [0xff])
  expect wait_in(concat(["Retry-After: 7\r\nretry-after: ", second, "\r\n"])) == 100ms
}
