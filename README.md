# loaddriver

A load testing command. It sends HTTP GET requests on a timetable of rates, however slowly the earlier ones are answered, and times each from when it was due.

Build it with `stet release --scripts -o out/loaddriver`. Keep the files in out/ together.

    cat > plan.txt <<END
    # length  requests a second
    2s        0..100   # ramp up
    3s        100      # hold
    2s        100..0   # ramp down
    END
    out/loaddriver http://localhost:8080/ plan.txt

    echo '2s 50' | out/loaddriver http://localhost:8080/ - --deadline 500ms

An https service needs a certificate that the system trusts. To trust a private one, name its PEM file in `SSL_CERT_FILE`.

A rate is from 0 to 1000000, with up to three decimal places. A length is written as `500ms`, `30s` or `1h30m`, and a timetable can last a year.

| Option | Default | Meaning |
|-|-|-|
| `--max-in-flight N` | 1000 | The cap on requests in flight, including those waiting to retry and those whose response was too large |
| `--deadline TIME` | 10s | How long a request has, from when it was due |
| `--grace TIME` | 2s | How long to wait for the requests in flight after an interrupt or an early stop |
| `--retry-busy N` | no retries | How many times to send a request again after a 429 or a 503, from 1 to 10 |
| `--every TIME` | a whole stage | The length of a slice |
| `--within TIME` | no target | How soon a request has to be completed to be good |
| `--share PERCENT` | 99 | How many of a slice's requests have to be good |
| `--stop-early` | | Stop as soon as a slice fails |
| `--csv` | | Print only the table of slices, and the report on standard error |

## The report

Each request that comes due has one outcome:

- **completed**: a response came by the deadline, with any status, unless it was a busy one that's to be retried. It's timed to its last byte, or to when the service broke its body off.
- **dropped**: the cap left no room, so it wasn't sent.
- **expired**: its deadline passed first. Failed connections are retried until then.
- **canceled**: the run was interrupted or stopped early first.

Percentiles are given twice. "Of completed" leaves out the requests that got no response. "Of all due" ranks those last, and shows `-` where a percentile falls among them. The report also counts statuses, busy responses that completed nothing, responses that were too large to read, and failed connections.

Its last line says how far the driver fell behind the timetable. That delay is part of the response times, and can cause drops, so if it's large you're measuring the driver's machine. It leaves out any delay in reading responses, which also adds to their times. The driver uses one core, which reached about 40,000 requests a second over loopback.

## Asking again when the service is busy

A busy response has the status 429 or 503. With `--retry-busy N`, a request is sent again after one, up to N times, with the same `x-request-number`. Failed connections don't use up any of those.

The wait before a retry counts from the end of the busy response. If that has exactly one `Retry-After` header, and its value is nothing but digits, the wait is that many seconds, even 0. Otherwise it's 100 ms, as it also is if the body was broken off.

A request is completed by its first response that isn't busy, or by a busy one that comes when it has no retries left. That response gives it its status, and its time still runs from when it was due. While it waits it keeps its place in flight, so long waits can cause drops. It expires if its deadline comes first, and an interrupt or an early stop cancels it at once.

The other busy responses are counted just after the statuses, and aren't among those, the failed connections or a slice's errors:

    Busy  responses
    429           2
    503           1

## Finding where a service gives way

Any of `--every`, `--within`, `--share`, `--stop-early` and `--csv` turns slices on. Each stage is cut into slices from its own start, so its last may be shorter. `--every` is written like a stage's length, and there can be at most 10,000 slices, empty ones included. A request belongs to the slice in which it came due, whenever it ends.

Before its last line, the report then has a row for each slice in which a request came due. With `--within 200ms --share 90`, it might be:

    start    rate  due  completed  dropped  expired  canceled  errors    p50      p99  good  verdict
    0.000  10.000   10         10        0        0         0       0  0.412  500.700     9     pass
    1.000  20.000   20         20        0        0         0       2  0.398        -    18     pass
    2.000  30.000   30         30        0        0         0       4  0.405        -    26     fail

    Held 20.000 a second.
    Gave way at 30.000 a second, in the slice from 2.000 s.

- `start` is in seconds, and `rate` is the timetable's mean over the whole slice. Both are rounded down.
- `errors` counts the completed requests with a status of 400 or more.
- `p50` and `p99` are in milliseconds. They're like "of all due", but errors rank last too.
- `good` counts the requests that were completed within the `--within` time, before any rounding, and aren't errors. That time is above zero and at most the deadline.
- `verdict` is `pass` if the good requests make the share of all that the timetable gives the slice. It's `fail` if that's out of reach even if those canceled, in flight or not yet due were all good, and otherwise `-`. The share is above 0 and at most 100, with up to three decimal places.

"Gave way" names the earliest slice that failed, if one did. "Held" gives the highest rate among the rows before any that didn't pass, counting only rates below the one that gave way, or else says `Held no rate.` Without `--within`, `good` and `verdict` are `-`, those lines are left out, and `--share` and `--stop-early` are refused.

With `--stop-early`, the outcome that fails a slice stops the run as a first interrupt would, and the report begins `Stopped at`. A signal after that skips the rest of the wait, and the program ends by it. A request that's had no response only counts against its slice when it expires, so a shorter `--deadline` stops a run on a stalled service sooner.

With `--csv`, standard output has only the table, with commas and an empty cell for each `-`. The whole report goes to standard error.

## Responses that are too large to read

The driver reads at most:

- 16 MiB of body, if the status isn't a 2xx
- 256 KiB of headers
- 1,024 headers

A response that's over a limit, or announces that it will be, never counts as having arrived, even if the service sent all of it. It has no response time, and is listed under "Too large to read" and not among the statuses, the busy responses or the failed connections. Its request isn't retried, whatever the status. It keeps its place in flight and expires at its deadline, unless an interrupt comes first, which cancels it at once.

The same goes for a chunked body with over 8 KiB of trailers or about 16 KiB of chunk extensions, and for one whose chunks are garbled, since the HTTP library doesn't tell those apart.

A smaller error body can take up to 16 MiB of memory for each request in flight. A 2xx's body is thrown away as it comes.

## Interrupts and exit codes

Ctrl-C, SIGTERM or a hangup (SIGHUP) stops new sends, waits for the grace period and reports. A second one skips the wait. Under `nohup` a hangup is ignored.

A retry is a new send, and so is a request that's still connecting. But a write that was already being made when the signal came may still arrive.

After the report, the program ends by the first signal. With no signal it exits with 3 if a slice failed, with 2 for bad input, and otherwise with 0 whatever the outcomes. Either way it exits with 1 if the report couldn't be written, as when the terminal has gone. With `--csv` it tries to write both the report and the table, and exits with 1 if either is lost.

## What's proved, and what isn't

Each part below is proved for every input. Where a proof stops is said after it.

**The timetable**

- At any time, the count of requests that are due is the area under the rate so far, rounded up. So is the total.
- Each request's due time is when that count first includes it, and the count never falls.
- No part of a stage has a whole request more than its highest rate allows, so nothing comes due in a pause.

Reading the stages from text is only tested.

**The bookkeeping,** for whatever times it's given

- The four outcomes and the requests in flight always add up to the requests that were taken up. None is taken up twice or before it's due.
- The cap is never exceeded, and a request is dropped only when the cap is reached by requests whose deadlines haven't come.
- A request in flight is completed exactly when it's settled with a response by the deadline, and its time runs from when it was due. Nothing is canceled unless the run was stopped.
- Each completed request is counted under its own status, and no other request is in the table of statuses.
- The lag that's kept is the worst one so far.

**Slices**

- Each request is in exactly one slice, the one whose time it's due in. Each slice's outcomes and requests in flight add up to those of its requests that were taken up, and the slices' counts add up to the run's.
- A slice has the times of just its own completed requests that weren't errors. Its good requests are those whose exact times were within the target, and its percentiles are as true as the report's.
- A slice passes just when its share really was good, and fails just when that's out of reach. The rate that was held follows the rule above.
- If an early stop was asked for, the bookkeeping stops in the same step as the outcome that fails a slice, unless it's already stopped. It never stops itself otherwise.
- The mean rate between two times in a stage is the area under the rate divided by the time, rounded down.

Where the slices are cut, which times each one's rate is taken between, and that just 10,000 are allowed are only tested. So are reading the options, picking the earliest failed slice, and writing the table, its CSV and the two lines after it.

**Sending**

- The bookkeeping starts empty, with the timetable and the options that were given. Each time that it's given is the latest reading of the clock.
- Each attempt needs the bookkeeping's permission, with no pause in between. That's refused just when the deadline has come or the run was stopped. No attempt follows a response other than a busy one, and a request isn't given up while it has permission.
- A request that's handed to a task is settled once, with its last attempt's status unless that was a busy one with retries left, at a time that's read after that attempt ended.
- An attempt is one call of the HTTP library, with resending and redirects turned off. Nothing else uses the network.
- An attempt has an answer only if the HTTP library read the response to its end, or says that the service broke it off.
- A response that the library gives up on for its size or its chunks isn't an answer or a failed connection, and isn't retried. It's noted once as too large, under its own status.
- Each write to the network first asks whether a signal has come or the run has stopped early, and isn't made if the answer is yes.

The waits are only tested: waking when a request is due or there's room for it, the pauses between retries, cutting an attempt off at its deadline, and the grace period. So is that each of the three signals is noticed, that the HTTP library's writes go through that check, that the check learns of an early stop before any other task runs, and that a signal is timed from the same start as the requests. How the library reads a response and where its limits are, HTTPS, and that the connection pool holds nothing back are only tested too.

**Busy responses**

- No request is sent again after a busy response more often than `--retry-busy` allows, and without it none is. Every attempt is made with the request's own number.
- No retry begins until the clock shows that its wait is over, counting from a reading that's taken after the busy response ended.
- That wait follows the rule above, for the headers that the HTTP library gives.
- A busy response only completes a request that has used all of its retries, and failed connections use none.
- With `--retry-busy`, each other busy response that was read is counted once as busy, under its own status, even if it was too late to complete its request. Nothing else is counted as busy.

That a retry goes out promptly once its wait is over is only tested. So are how the library splits up headers, putting the number in its header, the option's range, and writing the `Busy` table.

**The report**

- Each percentile is a time that its share of the requests really was within, and is at most 0.1% above the least such time. The first column is of the completed requests, and the second of all that came due. There's a `-` just when there's no such time.
- After a run, the program tries to write the report of what the driver returned, and doesn't end itself by a signal until that's written. With `--csv`, it tries both streams, and both have to be written.

Which share goes with which label, writing a time in milliseconds, lining up the columns, and the report's other lines are only tested. So are the defaults, the exit codes, and that the driver returns its final counts.

**Checked at run time:** that no request in flight gets a second outcome or is given up early, that no slice gets more outcomes than it has requests, and that none is left in flight at the report.

The tests use fake services on a simulated network and on loopback. Run them with `stet test --scripts`, which needs Python and `openssl`.
