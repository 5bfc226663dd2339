test "a body that the service breaks off is an answer" {
  cause: web.Truncation = each(:ended_early, :bad_framing)
  expect judge(:truncated(502, cause)) == :answered(502)
}

test "a body that we stopped waiting for isn't an answer" {
  cause: web.Truncation = each(:timed_out, :stalled, :out_of_time)
  expect judge(:truncated(200, cause)) is :failed(_)
  expect judge(:canceled(200)) is :failed(_)
}
