#!/usr/bin/env python3
"""Runs the built program through long waits.

Linux may end a wait late by a thousandth of its length, or five times that under nice, which makes
100 ms of these 20 s. Each is tried by several drivers at once, since a busy machine can delay any.
"""
import os
import statistics
from support.launcher import start
from support.report import Report
from support.runner import run_tests
from support.service import OK, Ending, Service, by_attempt, response

NICE = ["nice", "-n", "1"]


def _finish(driver):
    """Returns the report, having checked that the waiting took next to no CPU."""
    before = os.times()
    report = Report(driver)
    after = os.times()
    cpu = after.children_user + after.children_system - before.children_user - before.children_system
    assert cpu < 0.5, cpu
    return report


def a_request_goes_out_promptly_after_a_long_pause():
    service = Service()
    drivers = [start(service.url, "20s 0\n1s 1", under=NICE) for _ in range(7)]
    lags = [float(_finish(driver).cell("The driver was at most")) for driver in drivers]
    assert statistics.median(lags) < 20, lags


def a_retry_goes_out_promptly_after_a_long_wait():
    script = [[response(503, 0, headers=["retry-after: 20"]), OK]]
    services = [Service(by_attempt(script, Ending.CLOSE)) for _ in range(7)]
    drivers = [start(service.url, "1s 1", "--retry-busy", "1", "--deadline", "1m",
                     under=NICE) for service in services]
    for driver in drivers:
        assert _finish(driver).table("Status") == {"200": 1}
    gaps = [second - first for service in services for (_, first), (_, second) in [service.arrivals]]
    assert min(gaps) >= 20 and statistics.median(gaps) < 20.025, gaps


run_tests()
