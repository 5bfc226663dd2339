test "a body that the service breaks off is an answer" {
  cause: web.Truncation = each(:ended_early, :unmarked_end)
  expect judge(:truncated(502, cause)) == :answered(502)
}

test "a body that we stopped waiting for isn't an answer" {
  cause: web.Truncation = each(:timed_out, :stalled, :out_of_time)
  expect judge(:truncated(200, cause)) is :failed(_)
  expect judge(:canceled(200)) is :failed(_)
}

test "a response that the client stopped reading is too large" {
  expect judge(:too_large(503, each(web.TooLarge.all))) == :too_large(503)
  expect judge(:truncated(200, :bad_framing)) == :too_large(200)
}
