#!/usr/bin/env python3
"""Tight limits on time, which only hold on an idle machine. Run it as `slow/idle.py tmp/main`."""
import os
import sys
import tempfile
import time

sys.path.insert(0, os.path.join(os.path.dirname(os.path.abspath(__file__)), "..", "test"))
from support.launcher import start
from support.report import Report
from support.runner import run_tests
from support.service import Service, https_service


def a_quick_https_service_holds_its_rate():
    service = https_service()
    report = Report(start(service.url, "1s 10\n1s 100\n1s 300", "--within", "10ms"))
    assert [row["verdict"] for row in report.slices()] == ["pass"] * 3
    assert "Held 300.000 a second." in report.text and len(service.arrivals) == 410


def a_quick_service_holds_its_rate_after_a_long_pause():
    def begin(service, within):
        return start(service.url, "1s 10\n2m 0\n1s 100", "--within", within, "--deadline", "50ms")

    secure = https_service()
    # TLS loads a certificate that's this new a second time, in the first handshake after the pause.
    drivers = [begin(secure, "50ms")]
    time.sleep(5)
    drivers += [begin(secure, "10ms"), begin(Service(), "10ms")]
    time.sleep(120)
    for driver in drivers:
        report = Report(driver)
        assert report.counts["completed"] == 110 and "Held 100.000 a second." in report.text
        assert float(report.cell("The driver was at most")) < 5


os.environ["PROGRAM"] = os.path.abspath(sys.argv[1])
with tempfile.TemporaryDirectory() as folder:
    os.chdir(folder)
    run_tests()
