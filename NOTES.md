# Notes

## Open questions
- **Has a response arrived if only its start has?** A response is timed to its last byte. If the body
  is still coming at the deadline, the request is expired, since otherwise a service could stall
  behind quick headers. If the service breaks the body off, the request is completed.
- **Is a retry a new send?** It's taken to be one, so nothing is retried after an interrupt.
- **Which requests?** The spec names no method or body, so every request is a GET of one URL. That
  also makes it safe to retry one whose connection broke after it was sent.

## Rules that must always hold
1. Every request that comes due is counted exactly once: completed, dropped, expired or canceled.
2. A request is due when the timetable says, however slowly the others are answered, and is never
   sent early.
3. A response time runs from when the request was due, and no percentile is reported as faster than
   it was.
4. No more requests are in flight than the cap, and none is dropped while there's room.
5. A request is completed only if its response came by its deadline, and is never sent after that.
6. After an interrupt nothing more is sent, and the report still comes.
