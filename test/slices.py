#!/usr/bin/env python3
"""Runs the built program with slices on."""
import signal
from support.launcher import start
from support.report import Report
from support.runner import run_tests
from support.service import Service, by_number, response, stalling


def the_report_names_the_rate_that_gave_way():
    service = Service(by_number([response(503 if n in [10, 11, 30, 31, 32, 33] else 200, 0)
                                 for n in range(70)]))
    driver = start(service.url, "1s 10\n1s 20\n1s 30\n1s 10",
                   "--within", "5s", "--share", "90")
    report = Report(driver, exit_code=3)
    assert [row["verdict"] for row in report.slices()] == ["pass", "pass", "fail", "pass"]
    assert ("Held 20.000 a second.\nGave way at 30.000 a second, in the slice from 2.000 s.\n"
            in report.text)


def an_early_stop_spares_the_service():
    service = Service(by_number([response(200 if n < 4 else 503, 0) for n in range(1000)]))
    driver = start(service.url, "1s 4\n100s 5", "--every", "1s", "--within", "5s",
                   "--stop-early")
    report = Report(driver, exit_code=3)
    assert report.text.startswith("Stopped at ") and report.cell("Held") == "4.000"
    assert len(service.arrivals) <= report.due < 30
    assert [row["verdict"] for row in report.slices()][:2] == ["pass", "fail"]


def the_most_slices_at_the_highest_rate_do_not_prolong_the_run():
    service = Service(stalling)
    options = ["--deadline", "1s", "--max-in-flight", "200", "--every", "200us", "--within", "1s"]
    rows = Report(start(service.url, "2s 1000000", *options), exit_code=3).slices()
    assert len(rows) == 10_000
    assert all(row["due"] == "200" and row["verdict"] == "fail" for row in rows)


def an_interrupt_of_the_largest_timetable_has_no_verdict_yet():
    service = Service(stalling)
    driver = start(service.url, "365d 1000000", "--max-in-flight", "50", "--grace", "0s",
                   "--every", "52m33s600ms", "--within", "1s", "--share", "50", "--stop-early")
    service.wait_for_arrivals(1)
    driver.send_signal(signal.SIGINT)
    [row] = Report(driver, exit_code=-signal.SIGINT).slices()
    assert row["rate"] == "1000000.000" and row["verdict"] == "-"


run_tests()
