#!/usr/bin/env python3
"""Looks for the built program's own start-up in its response times."""
import itertools
import os
import shutil
import statistics
import subprocess
from support.launcher import start
from support.report import Report
from support.runner import run_tests
from support.service import Ending, Service, always, https_service


def the_first_request_takes_as_long_as_any_other_on_a_new_connection():
    # A large folder of trusted certificates makes the driver's start-up long enough to stand out.
    unsized = always(b"HTTP/1.0 200 OK\r\n\r\nok", Ending.CLOSE)
    services = [Service(unsized), https_service(unsized)]
    certificate = os.environ["SSL_CERT_FILE"]
    os.mkdir("roots")
    for number in range(500):
        shutil.copy(certificate, f"roots/{number:08x}.0")
    environment = {**os.environ, "SSL_CERT_DIR": os.path.abspath("roots")}

    def extra_milliseconds(service, host, pause):
        os.utime(certificate)  # TLS loads all of them again a second later, if one is this new.
        connections, arrivals = service.connections, len(service.arrivals)
        driver = start(service.url.replace("127.0.0.1", host), pause + "200ms 20",
                       "--every", "50ms", env=environment, stderr=subprocess.PIPE)
        first, *later = [float(row["p50"]) for row in Report(driver).slices()]
        assert service.connections - connections == len(service.arrivals) - arrivals == 4
        assert driver.stderr.read() == ""
        return first - statistics.median(later)

    pauses = ["", "200ms 0\n", "1s 0\n", "2500ms 0\n"]
    for case in itertools.product(services, ["127.0.0.1", "localhost"], pauses):
        # A busy machine can delay any one run, but start-up would be in all of them.
        assert any(extra_milliseconds(*case) < 10 for _ in range(5)), (case[0].url, *case[1:])


run_tests()
