test "a body that the service breaks off is an answer" {
  cause: web.Truncation = each(:ended_early, :unmarked_end)
  expect judge(:truncated(502, cause)) == :answered(Answer { status: 502, is_broken_off: true })
}

test "a busy response says how long to wait, unless its body was broken off" {
  status = each(u16(429), 503)
  whole = web.Response { status, headers: web.Headers.of([("retry-after", "7")]) }
  expect judge(:response(whole)) == :answered(Answer { status, wait: 7s })
  expect judge(:truncated(status, :ended_early))
    == :answered(Answer { status, is_broken_off: true, wait: 100ms })
}

test "a body that we stopped waiting for isn't an answer" {
  cause: web.Truncation = each(:timed_out, :stalled, :out_of_time)
  expect judge(:truncated(200, cause)) is :failed(_)
  expect judge(:canceled(200)) is :failed(_)
}

test "a response that the client stopped reading is too large" {
  expect judge(:too_large(503, each(web.TooLarge.all))) == :too_large(503)
  expect judge(:truncated(200, :bad_framing)) == :too_large(200)
}
