# loaddriver

loaddriver finds the rate of requests at which an HTTP service gives way. You give it a timetable of rates. It sends each GET request when the timetable says, however slowly the earlier ones are answered, and times it from when it was due. So a stall or a retry can't flatter the results.

## Finding where a service gives way

Build the program first, and keep the files in out/ together. The build runs the tests, which need Python and `openssl`.

    stet release --scripts -o out/loaddriver

This example starts a local service that answers one request at a time, in 20 ms, so it can take just under 50 a second. It then tries four rates for two seconds each, and asks that requests be answered within 200 ms.

    python3 - <<'END' &
    import http.server, time

    class Slow(http.server.BaseHTTPRequestHandler):
        def do_GET(self):
            time.sleep(0.02)
            self.send_response_only(204)
            self.end_headers()

    http.server.HTTPServer.request_queue_size = 1000
    http.server.HTTPServer(("127.0.0.1", 8080), Slow).serve_forever()
    END
    sleep 1

    out/loaddriver http://127.0.0.1:8080/ - --within 200ms <<END
    2s 20
    2s 40
    2s 60
    2s 80
    END

    kill $!

The report comes after about ten seconds. Your times will differ a little.

    Outcome    requests
    completed       400
    dropped           0
    expired           0
    canceled          0
    all due         400

    Response time  of completed   of all due
    p50              337.800 ms   337.800 ms
    p90             1472.000 ms  1472.000 ms
    p99             1766.000 ms  1766.000 ms
    p99.9           1798.387 ms  1798.387 ms
    max             1798.387 ms  1798.387 ms

    Status  responses
    204           400

    start    rate  due  completed  dropped  expired  canceled  errors       p50       p99  good  verdict
    0.000  20.000   40         40        0        0         0       0    21.270    21.478    40     pass
    2.000  40.000   80         80        0        0         0       0    21.150    21.725    80     pass
    4.000  60.000  120        120        0        0         0       0   257.600   493.200    45     fail
    6.000  80.000  160        160        0        0         0       0  1145.000  1791.000     0     fail

    Held 40.000 a second.
    Gave way at 60.000 a second, in the slice from 4.000 s.

    The driver was at most 0.252 ms behind the timetable.

Every request was answered in the end, but the service fell behind at 60 a second. The last table shows that, with a row for each *slice* of the run, which here is a stage of the timetable. A slice passes if 99% of its requests were answered in time and without an error. Since one failed, the program exits with 3.

Before you blame a service of your own, read [Limits](#limits), since the driver can give way first.

## The command

    loaddriver URL TIMETABLE [OPTIONS]

The URL begins with http or https, and can't have a fragment, or a user name or password. Each attempt has its request's number in an `x-request-number` header, so a service can spot a retry. Redirects aren't followed.

The timetable is a file, or `-` for standard input. Each line is a stage, with a length and then a steady rate or a ramp:

    # length  requests a second
    2s        0..100   # ramp up
    3s        100      # hold
    2s        100..0   # ramp down

A rate is from 0 to 1000000, with up to three decimal places. A length is written as `500ms`, `30s` or `1h30m`, and a timetable can last a year.

| Option | Default | Meaning |
|-|-|-|
| `--max-in-flight N` | 1000 | The cap on requests in flight, including those waiting to retry and those whose response was too large |
| `--deadline TIME` | 10s | How long a request has, from when it was due |
| `--grace TIME` | 2s | How long to wait for the requests in flight after an interrupt or an early stop |
| `--retry-busy N` | no retries | How many times to send a request again after a 429 or a 503, from 1 to 10 |
| `--every TIME` | a whole stage | The length of a slice |
| `--within TIME` | no target | How soon a request has to be completed to be good |
| `--share PERCENT` | 99 | How many of a slice's requests have to be good |
| `--stop-early` | | Stop as soon as a slice fails |
| `--csv` | | Print only the table of slices, and the report on standard error |

## The report

Each request that comes due has one outcome:

- **completed**: a response came by the deadline, with any status, unless it was a busy one that's to be retried. It's timed to its last byte, or to when the service broke its body off.
- **dropped**: the cap left no room, so it wasn't sent.
- **expired**: its deadline passed first. Failed connections are retried until then.
- **canceled**: the run was interrupted or stopped early first.

A response whose body the service broke off still completes its request, with its status and its time. But in its slice it's an error, whatever its status. Those requests are also counted by status under `Broken off`, with or without slices. A response that completes nothing isn't counted there.

A body with no length or chunks is whole when its connection closes, over https too, whether or not TLS was closed properly. So such a body can be cut short unnoticed.

Percentiles are given twice. "Of completed" leaves out the requests that got no response. "Of all due" ranks those last, and shows `-` where a percentile falls among them. The report also counts statuses, busy responses that completed nothing, responses that were broken off, responses that were too large to read, and failed connections.

Its last line says how far the driver fell behind the timetable. That delay is part of the response times, and can cause drops, so if it's large you're measuring the driver's machine. It leaves out any delay in reading responses, which also adds to their times.

## Slices

Any of `--every`, `--within`, `--share`, `--stop-early` and `--csv` turns slices on. Each stage is cut into slices from its own start, so its last may be shorter. `--every` is written like a stage's length, and there can be at most 10,000 slices, empty ones included. A request belongs to the slice in which it came due, whenever it ends.

Before its last line, the report then has a row for each slice in which a request came due, as in the example above.

- `start` is in seconds, and `rate` is the timetable's mean over the whole slice. Both are rounded down.
- `errors` counts the completed requests whose response had a status of 400 or more, or was broken off. One with both counts once.
- `p50` and `p99` are in milliseconds. They're like "of all due", but errors rank last too.
- `good` counts the requests that were completed within the `--within` time, before any rounding, and aren't errors. That time is above zero and at most the deadline.
- `verdict` is `pass` if the good requests make the share of all that the timetable gives the slice. It's `fail` if that's out of reach even if those canceled, in flight or not yet due were all good, and otherwise `-`. The share is above 0 and at most 100, with up to three decimal places.

"Gave way" names the earliest slice that failed, if one did. "Held" gives the highest rate among the rows before any that didn't pass, counting only rates below the one that gave way, or else says `Held no rate.` Without `--within`, `good` and `verdict` are `-`, those lines are left out, and `--share` and `--stop-early` are refused.

With `--stop-early`, the outcome that fails a slice stops the run as a first interrupt would, and the report begins `Stopped at`. A signal after that skips the rest of the wait, and the program ends by it. A request that's had no response only counts against its slice when it expires, so a shorter `--deadline` stops a run on a stalled service sooner.

With `--csv`, standard output has only the table, with commas and an empty cell for each `-`. The whole report goes to standard error.

## Limits

**"Gave way" can come of the driver's own limits,** and the report's last line may then show little lag. These three have been seen:

- *Open files.* Each connection needs one. With only 64, a service that always took 500 ms "gave way" at 200 a second with `--within 600ms`. The report's failed connections say when files ran out, and `ulimit -n` raises the limit.
- *Reading large bodies.* With 8 MiB bodies at 600 a second, the driver's core was nearly full and p50 was 2 s. The last line showed only 13 ms, and nothing else gave a warning.
- *Making new https connections.* The driver made only about 3,000 a second. Against a service that closed each connection, it dropped requests and "gave way" at 6,000 a second, with 6 ms in the last line.

The driver itself uses one core, which reached about 40,000 requests a second over loopback. But a helper program does its TLS, and making new https connections can fill a second core while the first is half idle. So watch the CPU use of both.

**A short keep-alive turns off the reuse of connections.** If the service gives a timeout of under 5 s, as in `Keep-Alive: timeout=3`, each request makes a new connection, and that's in its time. Over https, `2s 200` then made 400 connections and had a p50 of 1.7 ms. With `timeout=5` it made 6, and had 0.4 ms.

**A bare CR doesn't end a line of the timetable.** Lines end in LF or CR LF. In a file whose lines end in CR alone, a comment hides all the stages after it, with no warning.

## HTTPS

An https service needs a certificate that the system trusts. To trust a private one, name its PEM file in `SSL_CERT_FILE`. The driver loads the certificates just before the first request, without calling the service, and the timetable waits for that.

Connecting and the handshake count in a request's time. So does the TLS library's later check of whether the certificates have changed, which isn't start-up. It makes that check in at most one handshake a second, including the first after a pause. The check took about 3 ms with 300 files in `SSL_CERT_DIR`, and about 20 ms, once or twice, if one was written in the seconds before the run.

## Asking again when the service is busy

A busy response has the status 429 or 503. With `--retry-busy N`, a request is sent again after one, up to N times, with the same `x-request-number`. Failed connections don't use up any of those.

The wait before a retry counts from the end of the busy response. If that has exactly one `Retry-After` header, and its value is nothing but digits, the wait is that many seconds, even 0. Otherwise it's 100 ms, as it also is if the body was broken off.

A request is completed by its first response that isn't busy, or by a busy one that comes when it has no retries left. That response gives it its status, and its time still runs from when it was due. While it waits it keeps its place in flight, so long waits can cause drops. It expires if its deadline comes first, and an interrupt or an early stop cancels it at once.

The other busy responses, including any that the driver read after the deadline or a stop, are counted just after the statuses. They aren't among those, the failed connections or a slice's errors:

    Busy  responses
    429           2
    503           1

## Responses that are too large to read

The driver reads at most:

- 16 MiB of body, if the status isn't a 2xx
- 256 KiB of headers
- 1,024 headers

A response that's over a limit, or announces that it will be, never counts as having arrived, even if the service sent all of it. It has no response time, and is listed under "Too large to read" and not among the statuses, the busy responses or the failed connections. Its request isn't retried, whatever the status. It keeps its place in flight and expires at its deadline, unless an interrupt comes first, which cancels it at once.

The same goes for a chunked body with over 8 KiB of trailers or about 16 KiB of chunk extensions, and for one whose chunks are garbled, since the HTTP library doesn't tell those apart.

A smaller error body can take up to 16 MiB of memory for each request in flight. A 2xx's body is thrown away as it comes.

## Interrupts and exit codes

Ctrl-C, SIGTERM or a hangup (SIGHUP) stops new sends, waits for the grace period and reports. A second one skips the wait. Under `nohup` a hangup is ignored.

A retry is a new send, and so is a request that's still connecting. But a write that was already being made when the signal came may still arrive.

After the report, the program ends by the first signal, even one that came while the report or the table was being written. With no signal it exits with 3 if a slice failed, with 2 for bad input, and otherwise with 0 whatever the outcomes. Either way it exits with 1 if the report couldn't be written, as when the terminal has gone. With `--csv` it tries to write both the report and the table, and exits with 1 if either is lost.

## What's proved

These rules are proved for every input. They're about what the driver decides. Its input and output, the system's timers and the HTTP library are [only tested](#whats-only-tested), and so are some parts of each subject here.

**The timetable**

- At any time, the count of requests that are due is the area under the rate so far, rounded up. So is the total.
- Each request is due when that count first includes it, and the count never falls.
- There are no bursts. In any part of a stage, no more come due than its highest rate allows, rounded up. So nothing comes due in a pause.

**The counts**

- The four outcomes and the requests in flight always add up to the requests that the driver has got to. It gets to none twice, or before it's due.
- The cap is never exceeded, and a request is dropped only when the cap is filled by requests whose deadlines haven't come.
- A request is completed just when the response that the driver takes as final came by its deadline. It's counted under that status, and no other request is among the statuses.
- It's counted under `Broken off` too just if that response was broken off.
- Its time runs from when it was due to a reading of the clock after its last attempt ended.
- The run's clock stands still while the driver warms up, which it does before any request.
- Nothing is canceled unless the run was stopped.
- The figure for how far the driver fell behind is the worst so far.

**Slices**

- Each request is in exactly one slice, the one in which it came due. Each slice accounts for just its own requests, and the slices' counts add up to the run's.
- A slice's good requests are those that were completed within the target, before any rounding, and weren't errors. A response that was broken off is an error, and is never good. A slice's percentiles are as true as the report's, with errors ranked last.
- A slice passes just when its share really was good, and fails just when that's out of reach. "Held" follows the rule above, given which slice gave way.
- With an early stop asked for, the outcome that fails a slice stops the run, unless it's already stopped. A run never stops early otherwise.
- The mean rate between two times in a stage is the area under the rate divided by the time, rounded down.

**Sending**

- No attempt begins once the request's deadline has come or the run has stopped, and no request is given up before then.
- No attempt follows a response, other than a busy one.
- While waiting for a request to come due after the first, or for a busy response's wait to end, the driver never asks to sleep past that time. A sleep of over a second leaves 5% to spare, in case the system ends it late.
- Each request in flight gets one outcome. If its last attempt had a response, that's taken as final. The exception is a busy one with `--retry-busy`, which is covered below.
- An attempt is one call of the HTTP library, with resending and redirects turned off. Nothing else uses the network, apart from the warm-up, which only has a pair of local sockets.
- The rule that sorts the library's results counts a response as having come only if it was read to its end, or the service broke it off, and says which.
- A response that the rule finds too large to read completes nothing, isn't a failed connection and isn't retried. It's counted once as too large, under its own status.
- Each write to the network first checks whether a signal has been noticed or the run has stopped, and isn't made if so.

**Busy responses**

- No request is sent again after a busy response more often than `--retry-busy` allows, and without it none is. Every attempt is made with the request's own number.
- No retry begins until its wait is over, counting from the end of the busy response.
- That wait follows the rule above for `Retry-After`.
- A busy response never completes a request that has retries left, and failed connections use none of them.
- With `--retry-busy`, each busy response that was read and completed nothing is counted once as busy, under its own status, even if it came too late. Nothing else is counted as busy.

**The report**

- Each percentile is a time that its share of the requests really was within, and is at most 0.1% above the least such time. The first column is of the completed requests, and the second of all that came due. There's a `-` just when there's no such time.
- The report is made from the counts as they stand once the run has ended.
- After a run, the program tries to write the report, and doesn't end itself by a signal until that's written. With `--csv`, the same goes for both the report and the table.
- Once all is written, it ends by the signal that the run noticed. If there was none, it looks again, and ends by any that it finds.

Three more rules are checked as the program runs, which would stop with an error if one broke. No request in flight gets a second outcome or is given up early, no slice gets more outcomes than it has requests, and no request is left in flight at the report.

## What's only tested

Tests cover these, but no proof does.

**Input and output**

- The timetable and the options are read correctly, with their defaults and ranges, and the run is given what was read.
- The report and the CSV have the right text, and each percentile has the right label, such as `p99`.
- The exit code is the right one.

**Waking on time**

- A request goes out promptly when it's due, has room or may be retried, and is cut off at its deadline.
- The pauses between failed connections and the grace period last as long as they should.
- Waiting takes next to no CPU.
- The warm-up covers all of the driver's start-up.

**The HTTP library**

- It reads a response correctly, splits its headers, tells whether its body is whole and keeps to its size limits.
- HTTPS works, and the pool of connections holds nothing back.
- The library's result reaches the rule that sorts it unchanged.
- Each attempt has its request's number in its header.

**Slices**

- They get the length, target, share and early stop that the options ask for.
- They're cut in the right places, and each one's rate is taken between the right times.
- There can be 10,000 of them, and no more.
- The one that's named in "Gave way" is the earliest that failed.

**Stops**

- Each signal is noticed, and is timed from the same start as the requests.
- All of the library's writes go through the check for a stop. Holding back a request that's still connecting depends on this, and on noticing the signal.

**Busy responses**

- A busy response does complete its request once the retries are used up.

## Working on the code

src/main.stet is the command. src/ledger.stet decides what happens to each request, and src/driver.stet gives it the time and does the waiting. Each file begins by saying what it's for.

`stet prove` checks the proofs, and `stet test --scripts` runs the tests. Those in src/scenes/ run the whole program against a fake service on a simulated network, and the scripts in test/ run the built program over loopback. Both have a file for each subject. The tightest limits on time need an idle machine and two minutes, so run those by hand, with `stet build` and then `slow/idle.py tmp/main`.
