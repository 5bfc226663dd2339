#!/usr/bin/env python3
"""Tries the built program's schedule, its cap and its deadlines."""
import signal
import time
from support.launcher import start
from support.report import Report
from support.runner import run_tests
from support.service import Service, stalling


def each_request_of_a_ramp_arrives_once_and_never_early():
    service = Service()
    began = time.monotonic()
    report = Report(start(service.url, "2s 0..500"))
    assert report.counts["completed"] == 500
    assert sorted(number for number, _ in service.arrivals) == list(range(500))
    assert all(at - began >= (number / 125) ** 0.5 for number, at in service.arrivals)
    assert service.connections < 500, "connections are reused"


def a_request_whose_deadline_has_come_does_not_take_the_next_ones_place():
    service = Service(stalling)
    options = ["--max-in-flight", "1", "--deadline", "100ms"]
    assert Report(start(service.url, "2s 10", *options)).counts["expired"] == 20


def a_stall_of_the_driver_itself_shows_in_the_times():
    service = Service()
    driver = start(service.url, "2s 100")
    service.wait_for_arrivals(1)
    driver.send_signal(signal.SIGSTOP)
    time.sleep(1.5)
    driver.send_signal(signal.SIGCONT)
    report = Report(driver)
    assert report.counts["completed"] == 200 and float(report.cell("max")) > 1400


def the_highest_rate_does_not_prolong_the_run():
    service = Service(stalling)
    options = ["--deadline", "1s", "--max-in-flight", "200"]
    report = Report(start(service.url, "2s 1000000", *options))
    assert report.due == 2_000_000 and report.counts["completed"] == 0


run_tests()
