# Notes

## Open questions
- **Has a response arrived if only its start has?** A response is timed to its last byte. If the body
  is still coming at the deadline, the request is expired, since otherwise a service could stall
  behind quick headers. If the service breaks the body off, the request is completed.
- **Do huge error responses matter?** The HTTP library holds a body that isn't a 2xx's in memory,
  and stops reading at 16 MiB. A larger response is completed there, or at its headers if they
  announce the size, so a stall after that is missed. It's the same with over 256 KiB of headers,
  or over 1,024 of them. That breaks rule 3. Smaller ones can take 16 MiB of memory for each request
  in flight. Counting them as expired would hide a response that did come, so the cure is an HTTP
  client of our own.
- **Should the report show every holdup of the driver?** Its last line only covers getting to
  requests that were due. A holdup while responses wait to be read adds to their times, or expires
  them, and isn't shown. To show it, the driver would have to wake often just to check the clock.
- **Is a hangup an interrupt?** Only SIGINT and SIGTERM are, so closing the terminal loses the report.
- **Is a retry a new send?** It's taken to be one, so nothing is retried after an interrupt. So is
  a request that's still connecting.
- **Which requests?** The spec names no method or body, so every request is a GET of one URL. That
  also makes it safe to retry one whose connection broke after it was sent.

## Rules that must always hold
1. Every request that comes due is counted exactly once: completed, dropped, expired or canceled.
2. A request is due when the timetable says, however slowly the others are answered, and is never
   sent early.
3. A response time runs from when the request was due, and no percentile is reported as faster than
   it was, apart from the huge responses above.
4. No more requests are in flight than the cap, and none is dropped while there's room. A request whose
   deadline has come doesn't count against another.
5. A request is completed only if its response came by its deadline, and no attempt begins after that.
6. After an interrupt nothing more is sent, and the report still comes.

## Other rules
- Requests are numbered from 0, and request n is due when the area under the rate passes n. So the first is due as soon as the rate is above 0, and `1s 2.5` has three.
- Each attempt has its request's number in an `x-request-number` header, so a service can spot a retry.
- A timetable with no requests is refused. A run ends with its last request, and doesn't sit out a closing pause.
- A response exactly at its deadline is completed. With no response, a deadline that ties with a cancel is expired.
- Times are when the driver sees things. If it's held up, it expires what's past its deadline without sending it, sends the rest at once as far as the cap allows, and drops what's left.
- A connection has failed if it can't be made, as with a bad certificate or no file descriptor left, or if it ends without a valid status and headers. It's retried after 10 ms, and the pause doubles up to 500 ms, but shrinks again near the deadline.
- A TLS handshake that takes 25 s is a failed connection, even if the deadline is later. That's the HTTP library's limit.
- New connections aren't rationed, however many handshakes time out.
- A connection that has been idle for over 4 s isn't reused, so at low rates each time includes connecting.
- Redirects aren't followed, and no status is retried.
- A request that's waiting to retry is canceled as soon as the interrupt comes. One that's still connecting isn't sent, and is canceled when its connection is made or the grace period ends. Connections that fail after the interrupt aren't listed.
- A signal within 200 ms of the first doesn't count as a second one.
- Percentiles are by nearest rank. A deadline is at most 365 days.
