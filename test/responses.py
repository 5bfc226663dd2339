#!/usr/bin/env python3
"""Gives the built program responses that are odd, stalled or too large."""
from support.launcher import start
from support.report import Report
from support.runner import run_tests
from support.service import (
    Ending, Service, always, by_number, chunked, megabytes, padding, response)


def an_odd_response_still_completes_its_request():
    cases = [(200, always(b"HTTP/1.0 200 OK\r\n\r\nok", Ending.CLOSE)),
             (200, megabytes(99, 200)), (500, megabytes(16, 500))]
    for status in [200, 500]:
        for broken in [response(status, 99, sent=4), chunked(status, "9\r\nhalf")]:
            cases.append((status, always(broken, Ending.CLOSE)))
    for status, behavior in cases:
        service = Service(behavior)
        report = Report(start(service.url, "1s 1"))
        assert report.counts["completed"] == 1 and report.table("Status") == {str(status): 1}
        assert len(service.arrivals) == 1


def a_stalled_response_expires_whatever_its_size_or_status():
    stalled = [response(status, size, sent=3)
               for status in [200, 302, 503] for size in [99, 20_000_000, 1 << 40, 1 << 70]]
    stalled.append(response(200, 99, sent=3, headers=padding(1100)))
    service = Service(by_number(stalled))
    report = Report(start(service.url, f"1s {len(stalled)}", "--deadline", "2s"))
    assert report.counts["expired"] == len(service.arrivals) == len(stalled)
    assert not report.table("Failed connection")


def a_stall_is_not_hidden_by_chunks_that_can_not_be_read():
    bodies = ["2\r\nok\r\n0\r\nx: " + "y" * 9000,  # a long trailer
              "2;x=" + "y" * 17000 + "\r\nok\r\n",  # a long chunk extension
              "not a size\r\n"]
    script = [chunked(status, body) for status in [200, 503] for body in bodies]
    service = Service(by_number(script))
    report = Report(start(service.url, "100ms 60", "--deadline", "2s"))
    assert report.counts["expired"] == len(service.arrivals) == 6
    assert report.table("Too large to read") == {"200": 3, "503": 3}
    assert not report.table("Failed connection")


def a_response_over_a_limit_never_arrives_even_if_it_is_whole():
    service = Service(by_number([response(503, 16 << 20), response(503, (16 << 20) + 1),
                                 response(200, 99, sent=0, headers=padding(1100))]))
    report = Report(start(service.url, "3s 1", "--deadline", "500ms"))
    assert report.counts == {"completed": 1, "dropped": 0, "expired": 2, "canceled": 0}
    assert report.table("Status") == {"503": 1}
    assert list(report.table("Too large to read").items()) == [("200", 1), ("503", 1)]
    assert not report.table("Failed connection") and len(service.arrivals) == 3


def headers_are_read_up_to_their_limits():
    room = (256 << 10) - len(response(202, 0, headers=["x: "]))
    service = Service(by_number([
        response(200, 0, headers=padding(1023)),  # content-length is one more
        response(201, 0, headers=padding(1024)),
        response(202, 0, headers=["x: " + "y" * room]),
        response(203, 0, headers=["x: " + "y" * (room + 1)]),
    ]))
    report = Report(start(service.url, "100ms 40", "--deadline", "2s"))
    assert report.table("Status") == {"200": 1, "202": 1}
    assert report.table("Too large to read") == {"201": 1, "203": 1}
    assert report.counts["expired"] == 2 and len(service.arrivals) == 4


run_tests()
