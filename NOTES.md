# Notes

## Open questions
- Does the TLS library's later check of its trusted certificates count as the driver's start-up? It's taken not to, so it's in the time of up to one handshake a second, including the first after a pause. README.md gives its cost. The library's documents give no way to turn it off.

## Rules that must always hold
1. Every request that comes due is counted exactly once: completed, dropped, expired or canceled.
2. A request is due when the timetable says, however slowly the others are answered, and is never
   sent early.
3. A response time runs from when the request was due, and no percentile is reported as faster than
   it was. No stall makes a response look faster than it was, whatever its size or status.
4. No more requests are in flight than the cap, and none is dropped while there's room. A request whose
   deadline has come doesn't count against another.
5. A request is completed only if its response came by its deadline, and no attempt begins after that.
6. After Ctrl-C, SIGTERM or a hangup, nothing more is sent, and the report still comes.
7. Each request that came due is in exactly one slice, so the rows add up to the report's counts.
8. No slice passes unless its share really was good, however the run ended.
9. After an early stop, nothing more is sent.
10. No request is sent again after a busy response, a 429 or a 503, more than `--retry-busy` times.
    Failed connections don't count toward that.
11. No retry goes out before its wait is over.
12. A response that was broken off is never good.
13. The driver's own start-up is in no response time.

## Other rules
- Requests are numbered from 0, and request n is due when the area under the rate passes n. So the first is due as soon as the rate is above 0, and `1s 2.5` has three.
- Every request is a GET of one URL, which makes it safe to retry one whose connection broke after it was sent.
- Each attempt has its request's number in an `x-request-number` header, so a service can spot a retry.
- A timetable with no requests is refused. A run ends with its last request, and doesn't sit out a closing pause.
- A response exactly at its deadline is completed. With no response, a deadline that ties with a cancel is expired.
- However long the wait, a request or a retry goes out as promptly as after a wait of 1 s, and waiting takes next to no CPU.
- Times are when the driver sees things. If it's held up, it expires what's past its deadline without sending it, sends the rest at once as far as the cap allows, and drops what's left.
- A connection has failed if it can't be made, as with a bad certificate or no file descriptor left, or if it ends without a valid status and headers. It's retried after 10 ms, and the pause doubles up to 500 ms, but shrinks again near the deadline.
- A response that's too large to read is listed whenever the driver sees that it is, even after its deadline or an interrupt. After an interrupt, its request is canceled then.
- Headers are only counted once they've ended or passed 256 KiB. If over 1,024 of them stall before that, the request expires without being listed as too large, and if they're broken off, the connection has failed.
- A TLS handshake that takes 25 s is a failed connection, even if the deadline is later. That's the HTTP library's limit.
- New connections aren't rationed, however many handshakes time out.
- A connection that has been idle for over 4 s isn't reused, so at low rates each time includes connecting.
- Redirects aren't followed, and no status is retried, apart from a busy one with `--retry-busy`.
- A busy response doesn't complete a request that has retries left, even if the deadline or a stop leaves no chance to use them. If its wait would outlast the deadline, however many digits it has, the request keeps its place in flight and expires then.
- With `--retry-busy`, `Busy` has each busy response that the driver read and that completed no request, even one that it saw after the deadline or a stop. One that's too large to read is only listed as that.
- Spaces and tabs around a `Retry-After` value aren't part of it. An empty value isn't digits, and a trailer isn't a header.
- A body with no length or chunks is still broken off if its connection is reset, or closes partway through a TLS record.
- After a busy response, the pauses between failed connections start again from 10 ms.
- A request that's waiting to retry is canceled as soon as the interrupt comes. One that's still connecting isn't sent, and is canceled when its connection is made or the grace period ends. Connections that fail after the interrupt aren't listed.
- A signal within 200 ms of the first doesn't count as a second one.
- The program doesn't end until all of its output has been read or fits in the reader's pipe, which it doesn't enlarge.
- A URL with an `@` before its host is refused for its user name, even an empty one, and one with a `#` for its fragment. The message quotes none of it.
- Percentiles are by nearest rank. A deadline is at most 365 days.
- The limit of 10,000 slices also holds without `--every`, where it's a limit on stages. With slices off there's none.
- "Held" compares rates as the table shows them, rounded down, so it never names the same rate as "Gave way".
- If nothing came due, the table of slices still has its headings.
- Requests that the driver drops or expires in one go all get that outcome, even if the first of them is enough for an early stop.
- The report begins `Stopped at` even if the outcome that failed a slice was the run's last.
- Of a signal and an early stop, the one that the driver sees first stops the run. So a slice that fails after an interrupt changes neither the first line nor the wait.
- After an early stop, even a signal within 200 ms skips the wait.
