# Reviews

## 2027-01-06, at 45603dc

One small bug, in how the program ends. No request was lost, counted twice or made to look faster.

### Tried, on the built program

- 200 random timetables with scripted statuses, broken connections and `--retry-busy`, against an exact model of the slices' counts and verdicts, "Held", "Gave way", `Busy`, the attempts and the exit code. All agreed.
- About 50 odd responses: 1xx, 204, 304, odd framing, resets, stray bytes, and `Retry-After` values that were folded, signed, listed or 50 digits long.
- Over http and https: stalls of 70 s, endless bodies among good ones, and signals during a body, a busy wait, the grace period and a suspension. Also 5,000 stalled handshakes ahead of good ones, and an early stop during busy waits.
- Odd URLs, options and timetable text, a million stages, a million requests a second, 30,000 waiting requests, and running out of files.

### Bug

**A signal that comes while the report is being written is ignored, unless the run stopped early.**

    echo '2s 1000' |
      { timeout --preserve-status 3 tmp/main http://127.0.0.1:1/ - --every 1ms --deadline 10ms
        echo "exit $?" >&2; } |
      { sleep 4; wc -c; }

The run ends after 2 s, and its report doesn't fit in the pipe, so it's still being written when SIGTERM comes at 3 s.

- Right: the whole report, and then `exit 143`. README.md says "After the report, the program ends by the first signal", and gives 0 only "with no signal". It does end that way after an early stop.
- Seen: the whole report, and then `exit 0`. SIGINT and SIGHUP are lost too. The harm is small: a caller can't tell that the program was asked to stop.

### For the owner to decide

Each of these was seen, and could mislead a user. All but the last follow README.md or NOTES.md.

1. **A 200 whose body never comes is good.** A service sent `200` and `content-length: 1000`, and then reset each connection. `1s 10` with `--within 100ms` gave 10 good, `pass`, "Held 10.000 a second" and exit code 0. Nothing in the report shows that every response was broken. Should those be listed, or not count as good?
2. **Over https, a whole busy response can lose its `Retry-After`.** Python's `http.server` sent a 503 with `Retry-After: 2` and no length. With `--retry-busy 1`, the retry came after 2.002 s over http, but after 0.103 s over https, since that server doesn't close TLS properly. Is that "broken off", given that no retry may go out before its wait is over?
3. **"Gave way" can come of the driver's own limits.** With 64 file descriptors, a service that always took 500 ms "gave way" at 200 a second with `--within 600ms`, though the failed connections say why. With 8 MiB bodies at 600 a second, the driver's core was nearly full and p50 was 2 s, but the last line showed only 13 ms of lag, so there was no warning at all.
4. **An interrupt can hide that a slice has failed.** `1s 10` and `9s 10` with `--within 100ms --grace 0s`, against a service that never answers, had SIGINT at 3 s. Each request of the first slice had waited over 2 s, but they were canceled, so its verdict is `-` and there's no "Gave way".
5. **Requests that can never be retried still fill the cap.** In `2s 10` with `--retry-busy 1 --max-in-flight 5 --deadline 3s`, the first five got `Retry-After: 60`. The other 15 were dropped, though the service was idle.
6. **A short `Keep-Alive` timeout turns off the reuse of connections.** With `Keep-Alive: timeout=3`, `2s 200` over https made 400 connections and had a p50 of 1.7 ms. With `timeout=5` it made 6, and had 0.4 ms. NOTES.md only says that a connection isn't reused after 4 s idle.

### What's called proved

In a scratch copy, `stet prove` passed with all four of these slips. The committed code has none of them, and README.md now says that these parts are only tested.

- With `--retry-busy`, a busy response that comes with no retries left is counted under `Busy`, and its request expires.
- The HTTP library's "too large" is changed to "broken off" on its way to `judge`, so the response is timed.
- The check before each write says that the run is stopping only if there's been both a signal and a stop.
- `--share` is ignored.

## 2027-01-06, a second review, at bd8cb42

Two bugs, each of which makes a healthy service "give way" on an idle machine. No request was lost, counted twice or made to look faster. The code hasn't changed since the review above, so its bug is still open.

### Tried, on the built program

- The driver's own delays: the first request, pauses of up to 2 minutes, and low rates.
- Memory over runs of up to 300,000 requests, with new connections, expiries and busy retries. It stayed flat. Also 200,000 waiting requests, and recovery after a frozen service or an overloaded driver.
- Reused connections that had been reset, or had a 408 or a second response on them, and a 503 sent before the request was read.
- TLS 1.2 and 1.3, demands for a client certificate, a bad `SSL_CERT_FILE`, signals to the whole process group, and a TLS helper that was killed, frozen or missing.
- Padded chunk sizes, 300,000 chunks, 2,000 interim responses, and error bodies of 16 MiB and a byte more.
- The request line that each of 26 URLs gives, IPv6, closed standard streams, and timetables read through links and pipes.

### Bugs

In both, the service is `/ok` of test/service.py, which answers at once.

**1. Over https, the first request takes about 17 ms longer than the service needs, with no warning.**

    printf '1s 10\n1s 100\n1s 300\n' | tmp/main https://127.0.0.1:$PORT/ok - --within 10ms

- Right: three passes and `Held 300.000 a second.` A new connection takes about 2 ms, with its handshake. README.md has the last line show the driver's own delay, apart from that in reading responses.
- Seen, in 5 runs of 5: the first slice has a p99 of 18 to 20 ms and fails, though the other two pass. The report says `Held no rate.` and `Gave way at 10.000 a second`, and that the driver was at most about 0.2 ms behind. With `--stop-early`, the run ends after one request.
- The time is the driver's. A service that timed its connections waited 16 to 24 ms for the first byte on the first one, and under 4 ms on each later one.
- A Go service gave the same verdict in 10 runs of 10, and again with an opening pause. So did one that takes 85 ms, with `--within 100ms`.

**2. After a long pause, requests go out up to 100 ms late, and can expire unsent.**

    printf '1s 10\n2m 0\n1s 100\n' | tmp/main http://127.0.0.1:$PORT/ok - --within 50ms --deadline 50ms

- Right: 110 completed, `Held 100.000 a second.` and exit code 0. SPEC.md says that each request is sent on schedule, and the driver had nothing else to do. On the same machine, Python woke from a 2-minute sleep 0.2 ms late.
- Seen, in two runs: 6 and 3 expired, `Gave way at 100.000 a second` and exit code 3. In a run like them, the service never saw requests 10 to 14. The last line does show the delay, of 99 and 77 ms, but README.md puts that down to the driver's machine.
- The delay grows with the pause. It was 0.1 ms after 1 s, 9 to 18 ms after 20 s, and 30 to 100 ms after 2 minutes. Under `nice`, it was 91 ms after 20 s.
- Low rates have it too. `1m 0.1` gave a p50 of 6.9 ms, or 32 ms under `nice`, where `20s 1` gave 0.6 ms.

### For the owner to decide

1. **Over https, the driver makes only about 3,000 new connections a second, and doesn't say when that's the limit.** Against a service that closes each connection, `5s 6000` with `--within 500ms --deadline 500ms` dropped 14,057 requests and "gave way", and the rest had a p50 of 327 ms. Meanwhile curl was answered in 16 ms, as it was at a rate that held. The last line showed 6 ms, and the driver's core was about half idle, but its TLS helper filled another. This is like item 3 above, but at a far lower rate than README.md's 40,000 a second on "one core".
2. **Large error bodies can fill the driver's memory.** 100 stalled 500s of 16 MB each took 1.6 GB, as README.md allows. The default cap would allow ten times that, and a driver that's killed for it gives no report. Should there be a limit on the total?
3. **If a timetable's lines end in a bare CR, a comment hides every later stage.** `printf '1s 10 # warm up\r1s 100\r'` gives 10 requests and no warning. CRLF works. Should such a file be refused?
