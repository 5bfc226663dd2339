# Reviews

## 2027-01-06, at 45603dc

One small bug, in how the program ends. No request was lost, counted twice or made to look faster.

### Tried, on the built program

- 200 random timetables with scripted statuses, broken connections and `--retry-busy`, against an exact model of the slices' counts and verdicts, "Held", "Gave way", `Busy`, the attempts and the exit code. All agreed.
- About 50 odd responses: 1xx, 204, 304, odd framing, resets, stray bytes, and `Retry-After` values that were folded, signed, listed or 50 digits long.
- Over http and https: stalls of 70 s, endless bodies among good ones, and signals during a body, a busy wait, the grace period and a suspension. Also 5,000 stalled handshakes ahead of good ones, and an early stop during busy waits.
- Odd URLs, options and timetable text, a million stages, a million requests a second, 30,000 waiting requests, and running out of files.

### Bug

**A signal that comes while the report is being written is ignored, unless the run stopped early.**

    echo '2s 1000' |
      { timeout --preserve-status 3 tmp/main http://127.0.0.1:1/ - --every 1ms --deadline 10ms
        echo "exit $?" >&2; } |
      { sleep 4; wc -c; }

The run ends after 2 s, and its report doesn't fit in the pipe, so it's still being written when SIGTERM comes at 3 s.

- Right: the whole report, and then `exit 143`. README.md says "After the report, the program ends by the first signal", and gives 0 only "with no signal". It does end that way after an early stop.
- Seen: the whole report, and then `exit 0`. SIGINT and SIGHUP are lost too. The harm is small: a caller can't tell that the program was asked to stop.

### For the owner to decide

Each of these was seen, and could mislead a user. All but the last follow README.md or NOTES.md.

1. **A 200 whose body never comes is good.** A service sent `200` and `content-length: 1000`, and then reset each connection. `1s 10` with `--within 100ms` gave 10 good, `pass`, "Held 10.000 a second" and exit code 0. Nothing in the report shows that every response was broken. Should those be listed, or not count as good?
2. **Over https, a whole busy response can lose its `Retry-After`.** Python's `http.server` sent a 503 with `Retry-After: 2` and no length. With `--retry-busy 1`, the retry came after 2.002 s over http, but after 0.103 s over https, since that server doesn't close TLS properly. Is that "broken off", given that no retry may go out before its wait is over?
3. **"Gave way" can come of the driver's own limits.** With 64 file descriptors, a service that always took 500 ms "gave way" at 200 a second with `--within 600ms`, though the failed connections say why. With 8 MiB bodies at 600 a second, the driver's core was nearly full and p50 was 2 s, but the last line showed only 13 ms of lag, so there was no warning at all.
4. **An interrupt can hide that a slice has failed.** `1s 10` and `9s 10` with `--within 100ms --grace 0s`, against a service that never answers, had SIGINT at 3 s. Each request of the first slice had waited over 2 s, but they were canceled, so its verdict is `-` and there's no "Gave way".
5. **Requests that can never be retried still fill the cap.** In `2s 10` with `--retry-busy 1 --max-in-flight 5 --deadline 3s`, the first five got `Retry-After: 60`. The other 15 were dropped, though the service was idle.
6. **A short `Keep-Alive` timeout turns off the reuse of connections.** With `Keep-Alive: timeout=3`, `2s 200` over https made 400 connections and had a p50 of 1.7 ms. With `timeout=5` it made 6, and had 0.4 ms. NOTES.md only says that a connection isn't reused after 4 s idle.

### What's called proved

In a scratch copy, `stet prove` passed with all four of these slips. The committed code has none of them, and README.md now says that these parts are only tested.

- With `--retry-busy`, a busy response that comes with no retries left is counted under `Busy`, and its request expires.
- The HTTP library's "too large" is changed to "broken off" on its way to `judge`, so the response is timed.
- The check before each write says that the run is stopping only if there's been both a signal and a stop.
- `--share` is ignored.
