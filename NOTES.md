# Notes

## Rules that must always hold
1. Every request that comes due is counted exactly once: completed, dropped, expired or canceled.
   With slices on, it's in exactly one slice, so the rows add up to the report's counts.
2. A request is due when the timetable says, however slowly the others are answered, and is never
   sent early.
3. A response time runs from when the request was due, and has none of the driver's own start-up in
   it. No stall makes a response look faster than it was, whatever its size or status, and no
   percentile is reported as faster than it was.
4. No more requests are in flight than the cap, and none is dropped while there's room. A request
   whose deadline has come doesn't count against another.
5. A request is completed only if its response came by its deadline, and no attempt begins after that.
6. After Ctrl-C, SIGTERM, a hangup or an early stop, nothing more is sent, and the report still comes.
7. No slice passes unless its share really was good, however the run ended. A response that was
   broken off is never good.
8. After a busy response, a 429 or a 503, no request is sent again before its wait is over, or more
   than `--retry-busy` times. Failed connections don't count toward that.

## Other rules

### Input
- A timetable with no requests is refused.
- A deadline is at most 365 days.
- With slices on but no `--every`, the limit of 10,000 slices is a limit on stages.
- A URL with an `@` before its host is refused for its user name, even an empty one, and one with a `#` for its fragment. The message quotes none of it.

### Timing
- Requests are numbered from 0, and request n is due when the area under the rate passes n. So the first is due as soon as the rate is above 0, and `1s 2.5` has three.
- A run ends with its last request, and doesn't sit out a closing pause.
- A response exactly at its deadline is completed. With no response, a deadline that ties with a cancel is expired.
- However long the wait, a request or a retry goes out as promptly as after a wait of 1 s, and waiting takes next to no CPU.
- Times are when the driver sees things. If it's held up, it expires what's past its deadline without sending it, sends the rest at once as far as the cap allows, and drops what's left.

### Connections
- A connection has failed if it can't be made, as with a bad certificate or no file descriptor left, or if it ends without a valid status and headers, even after the request was sent. So has one whose TLS handshake takes 25 s, the HTTP library's limit, even if the deadline is later.
- A failed connection is retried after 10 ms. The pause doubles up to 500 ms, shrinks again near the deadline, and starts again from 10 ms after a busy response.
- New connections aren't rationed, however many handshakes time out.
- A connection that has been idle for over 4 s isn't reused, so at low rates each time includes connecting.

### Responses
- A response that's too large to read is listed whenever the driver sees that it is, even after its deadline or an interrupt. After an interrupt, its request is canceled then.
- Headers are only counted once they've ended or passed 256 KiB. If over 1,024 of them stall before that, the request expires without being listed as too large, and if they're broken off, the connection has failed.
- A body with no length or chunks is broken off if its connection is reset, or closes partway through a TLS record.
- A `Retry-After` value can have any number of digits, and spaces and tabs around it aren't part of it. An empty value isn't digits, and a trailer isn't a header.

### Stops
- A request that's waiting after a failed connection is canceled as soon as the run stops. One that's still connecting is canceled when its connection is made or the grace period ends. Connections that fail after the stop aren't listed.
- A signal within 200 ms of the first doesn't count as a second one. But after an early stop, the first signal skips the wait however soon it comes.
- Of a signal and an early stop, the one that the driver sees first stops the run. So a slice that fails after an interrupt changes neither the first line nor the wait.
- Requests that the driver drops or expires in one go all get that outcome, even if the first of them is enough for an early stop.

### The report
- Percentiles are by nearest rank.
- "Held" compares rates as the table shows them, rounded down, so it never names the same rate as "Gave way".
- If nothing came due, the table of slices still has its headings.
- After an early stop, the report begins `Stopped at` even if the outcome that failed a slice was the run's last.
- The program doesn't end until all of its output has been read or fits in the reader's pipe, which it doesn't enlarge.
