#!/usr/bin/env python3
"""Sends the built program signals during a run."""
import os
import signal
import time
from support.launcher import start
from support.report import Report
from support.runner import run_tests
from support.service import Service, always, response, stalling


def an_interrupt_of_the_largest_timetable_still_reports():
    for interrupt in [signal.SIGINT, signal.SIGTERM]:
        service = Service(stalling)
        driver = start(service.url, "365d 1000000",
                       "--max-in-flight", "50", "--deadline", "1m", "--grace", "300ms")
        service.wait_for_arrivals(50)
        driver.send_signal(interrupt)
        report = Report(driver, exit_code=-interrupt)
        assert report.counts["canceled"] >= 50 and len(service.arrivals) == 50
        assert report.due == int(report.cell("Interrupted at").replace(".", "")) + 1


def a_suspended_driver_that_is_interrupted_does_not_send_its_backlog():
    service = Service()
    driver = start(service.url, "1s 1\n1s 0\n1m 100")
    service.wait_for_arrivals(1)
    driver.send_signal(signal.SIGSTOP)
    os.waitpid(driver.pid, os.WUNTRACED)
    time.sleep(2.5)
    driver.send_signal(signal.SIGTERM)
    driver.send_signal(signal.SIGCONT)
    report = Report(driver, exit_code=-signal.SIGTERM)
    assert len(service.arrivals) == 1, len(service.arrivals)
    assert report.counts["canceled"] >= 50 and not report.table("Failed connection")


def a_hangup_is_an_interrupt():
    service = Service(always(response(503, 20_000_000, sent=3)))
    driver = start(service.url, "1m 1", "--deadline", "30s", "--grace", "20s")
    service.wait_for_arrivals(2)
    time.sleep(0.3)
    driver.send_signal(signal.SIGHUP)
    driver.wait(timeout=10)
    report = Report(driver, exit_code=-signal.SIGHUP)
    assert report.text.startswith("Interrupted at ")
    assert report.counts["canceled"] == report.due == 2
    assert report.table("Too large to read") == {"503": 2}


def a_hangup_is_ignored_under_nohup():
    service = Service()
    driver = start(service.url, "2s 10", under=["nohup"])
    service.wait_for_arrivals(5)
    driver.send_signal(signal.SIGHUP)
    report = Report(driver)
    assert report.counts["completed"] == 20 and "Interrupted" not in report.text


run_tests()
