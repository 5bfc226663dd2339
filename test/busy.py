#!/usr/bin/env python3
"""Runs the built program with --retry-busy."""
import collections
from support.launcher import start
from support.report import Report
from support.runner import run_tests
from support.service import Ending, Service, by_number, chunked, response


def _gaps(service):
    """Returns the times between each request's arrivals, by its number."""
    times = collections.defaultdict(list)
    for number, at in service.arrivals:
        times[number].append(at)
    return {number: [b - a for a, b in zip(seen, seen[1:])] for number, seen in times.items()}


def _expect_one_retry_each(script, at_least, deadline):
    service = Service(by_number(script, Ending.CLOSE))
    report = Report(start(service.url, f"1s {len(script)}",
                          "--retry-busy", "1", "--deadline", deadline))
    assert report.table("Status") == report.table("Busy") == {"503": len(script)}
    assert all(gap >= at_least for [gap] in _gaps(service).values()), _gaps(service)


def one_header_of_digits_sets_the_wait():
    _expect_one_retry_each([
        response(503, 2, headers=["Retry-After: 1"]),
        response(503, 2, headers=["RETRY-AFTER:\t 01 \t"]),
        b"HTTP/1.1 503 X\r\nretry-after: 1\r\ntransfer-encoding: chunked\r\n\r\n0\r\n\r\n",
        b"HTTP/1.0 503 X\r\nretry-after: 1\r\n\r\nno length",
    ], at_least=1, deadline="20s")


def any_other_busy_response_waits_100_ms():
    # If one of these were taken at its word, it would come back too soon, or expire.
    _expect_one_retry_each([script for seconds in [b"0", b"60"] for script in [
        b"HTTP/1.1 503 X\r\nretry-after: %s\r\n%s" % (seconds, rest) for rest in [
            b"content-length: 99\r\n\r\nhalf",
            b"transfer-encoding: chunked\r\n\r\n9\r\nhalf",
            b"Retry-After: %s\r\ncontent-length: 0\r\n\r\n" % seconds,
            b"retry-after: \xff\r\ncontent-length: 0\r\n\r\n",
            b"retry-after:\r\ncontent-length: 0\r\n\r\n",
        ]
    ]] + [chunked(503, "0\r\nretry-after: 60\r\n\r\n")], at_least=0.1, deadline="20s")


def a_busy_response_that_is_too_large_or_stalls_is_not_retried():
    headers = ["retry-after: 0"]
    service = Service(by_number([response(503, size, 3, headers) for size in [99, 20_000_000]]))
    report = Report(start(service.url, "1s 2", "--retry-busy", "3", "--deadline", "1s"))
    assert report.counts["expired"] == len(service.arrivals) == 2
    assert report.table("Too large to read") == {"503": 1} and not report.table("Busy")


def the_most_retries_of_many_requests_are_all_counted():
    script = [response(429, 0), response(503, 0, headers=["retry-after: 0"])] * 250
    service = Service(by_number(script))
    report = Report(start(service.url, "1s 500", "--retry-busy", "10", "--deadline", "40s"))
    assert report.table("Status") == {"429": 250, "503": 250}
    assert report.table("Busy") == {"429": 2500, "503": 2500}
    for number, seen in _gaps(service).items():
        assert len(seen) == 10 and (number % 2 == 1 or min(seen) >= 0.1), (number, seen)


run_tests()
