// Which responses say that the service is busy, and how long to wait before asking again.
import web

pub const usual_wait = 100ms

pub fn is_busy(status: u16) -> Bool { status is 429 | 503 }

// The library's own readers won't do here. They accept a date, cap the wait, or skip a header that
// isn't UTF-8.
pub fn wait_after(headers: web.Headers) -> Duration {
  claim result
    == if retry_afters(headers) is [(_, value)] and are_digits(value) {
      min(value_of_digits(value, 10), 1 << 56) * 1s
    } else {
      100ms
    }

  [(_, value)] = headers.raw().filter(((name, _)) => name.equals_no_case_ascii("retry-after"))
    else return usual_wait

  // A number that's too large to hold still outlasts every deadline.
  seconds = value.parse_size_clamped() else return usual_wait
  Duration.from_seconds(seconds)
}

spec fn retry_afters(headers: web.Headers) -> [(Str, [u8])] {
  headers.raw().filter(((name, _)) => name.equals_no_case_ascii("retry-after"))
}

spec fn are_digits(value: [u8]) -> Bool {
  value.size > 0 and every c in value { '0' <= c <= '9' }
}
