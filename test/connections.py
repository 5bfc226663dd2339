#!/usr/bin/env python3
"""Tries how the built program reuses connections, and retries those that fail."""
from support.launcher import start
from support.report import Report
from support.runner import run_tests
from support.service import Ending, Service, always, hanging_up_once, in_batches, stalling


def a_connection_is_kept_for_each_request_in_flight():
    service = Service(in_batches(20))
    report = Report(start(service.url, "20ms 1000\n2s 0\n20ms 1000"))
    assert report.counts["completed"] == 40 and service.connections == 20


def a_connection_that_breaks_is_retried():
    service = Service(hanging_up_once)
    report = Report(start(service.url, "1s 20"))
    assert report.counts["completed"] == 20 and len(service.arrivals) == 40
    assert float(report.cell("p50")) >= 10
    assert list(report.table("Failed connection").values()) == [20]

    service = Service(always(b"this isn't HTTP\r\n\r\n", Ending.CLOSE))
    report = Report(start(service.url, "1s 1", "--deadline", "1s"))
    assert report.counts["expired"] == 1 and "Failed connection" in report.text


def running_out_of_files_is_reported_and_does_not_hold_up_the_timetable():
    service = Service(stalling)
    options = ["--max-in-flight", "400", "--deadline", "3s"]
    report = Report(start(service.url, "500ms 1000", *options, max_files=128))
    assert report.counts == {"completed": 0, "dropped": 100, "expired": 400, "canceled": 0}
    assert any("file descriptor" in reason for reason in report.table("Failed connection"))


run_tests()
