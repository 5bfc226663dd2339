# loaddriver

A load testing command. It sends HTTP GET requests on a timetable of rates, however slowly the earlier ones are answered, and times each from when it was due.

Build it with `stet release --scripts -o out/loaddriver`. Keep the files in out/ together.

    cat > plan.txt <<END
    # length  requests a second
    2s        0..100   # ramp up
    3s        100      # hold
    2s        100..0   # ramp down
    END
    out/loaddriver http://localhost:8080/ plan.txt

    echo '2s 50' | out/loaddriver http://localhost:8080/ - --deadline 500ms

A rate is from 0 to 1000000, with up to three decimal places. A length is written as `500ms`, `30s` or `1h30m`, and a timetable can last a year.

| Option | Default | Meaning |
|-|-|-|
| `--max-in-flight N` | 1000 | The cap on requests in flight, including those waiting to retry |
| `--deadline TIME` | 10s | How long a request has, from when it was due |
| `--grace TIME` | 2s | How long to wait for the requests in flight after an interrupt |

## The report

Each request that comes due has one outcome:

- **completed**: a response came by the deadline, with any status.
- **dropped**: the cap left no room, so it wasn't sent.
- **expired**: its deadline passed first. Failed connections are retried until then.
- **canceled**: the run was interrupted first.

Percentiles are given twice. "Of completed" leaves out the requests that got no response. "Of all due" ranks those last, and shows `-` where a percentile falls among them. The report also counts statuses and failed connections.

Its last line says how far the driver fell behind the timetable. That delay is part of the response times, and can cause drops, so if it's large you're measuring the driver's machine. The driver uses one core, which reached about 40,000 requests a second over loopback.

Ctrl-C or SIGTERM stops new sends, waits for the grace period and reports. A second one skips the wait. The program then ends by that signal. Otherwise it exits with 0 whatever the outcomes, with 2 for bad input, or with 1 if the report couldn't be written.

## What's proved, and what isn't

Proved of the bookkeeping, for whatever times it's given:

- The four outcomes and the requests in flight always add up to the requests that were taken up, and none is taken up twice or before it's due.
- The area under each ramp is exact, and stages join with no drift. Each due time agrees with the count that's due, which never falls. Getting that count from the area is only tested, against a model.
- The cap is never exceeded, and a request is dropped only when the cap is reached.
- A request in flight is completed exactly when its response came by the deadline, and its time runs from when it was due. Nothing is canceled unless the run was stopped.
- No attempt begins without the ledger's permission, which is refused after the deadline or a stop, and none follows a response.
- The time at a given rank is never faster than the true one, and at most 0.1% slower.

Checked at run time: that no request in flight gets a second outcome or is given up early, and that none is left in flight at the report.

Only tested, against fake services on a simulated network and on loopback: reading the timetable, keeping to the clock, what counts as a response, retries, interrupts, and the report's text. HTTPS has no automated test.
