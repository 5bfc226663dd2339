#!/usr/bin/env python3
"""Runs the built program against services that use TLS, with certificates that openssl makes."""
import collections
import signal
import time
from support.launcher import start
from support.report import Report
from support.runner import run_tests
from support.service import Ending, Service, by_attempt, https_service


def a_trusted_service_gets_each_request_once():
    service = https_service()
    report = Report(start(service.url, "2s 50"))
    assert report.table("Status") == {"200": 100} and not report.table("Failed connection")
    assert sorted(number for number, _ in service.arrivals) == list(range(100))
    assert service.connections < 100, "connections are reused"


def a_service_with_a_bad_certificate_gets_no_request():
    stranger = https_service(is_trusted=False)
    misnamed = https_service(address="127.0.0.2")
    for service in [stranger, misnamed]:
        report = Report(start(service.url, "1s 1", "--deadline", "2s"))
        assert report.counts["expired"] == 1 and not service.arrivals
        [reason] = report.table("Failed connection")
        assert "certificate" in reason


def handshakes_that_time_out_do_not_lighten_the_load():
    # This service doesn't speak TLS, so it never answers a handshake. A pool that rationed its
    # connections would begin to once the first ten had timed out.
    service = Service()
    report = Report(start(service.url.replace("http:", "https:"), "5s 20", "--deadline", "2s"))
    assert report.counts["expired"] == 100 and not report.table("Failed connection")
    assert service.connections == 100, service.connections


def a_slow_handshake_is_waited_for_while_the_request_has_time():
    service = https_service()
    with service.frozen():
        driver = start(service.url, "1s 1", "--deadline", "40s")
        service.wait_for_a_caller()
        time.sleep(11)
    report = Report(driver)
    assert report.counts["completed"] == 1 and not report.table("Failed connection")
    assert service.connections == 1


def a_request_that_is_still_connecting_at_an_interrupt_is_not_sent():
    service = https_service()
    with service.frozen():
        driver = start(service.url, "1m 20", "--grace", "5s")
        service.wait_for_a_caller()
        time.sleep(0.3)
        driver.send_signal(signal.SIGINT)
        time.sleep(0.1)
    report = Report(driver, exit_code=-signal.SIGINT)
    assert not service.arrivals, len(service.arrivals)
    assert report.counts["canceled"] == report.due > 0 and not report.table("Failed connection")


def a_request_that_is_still_connecting_at_an_early_stop_is_not_sent():
    # The third request is dropped, which stops the run while the first two are in their handshakes.
    service = https_service()
    with service.frozen():
        driver = start(service.url, "1m 10", "--max-in-flight", "2", "--grace", "8s",
                       "--within", "10s", "--share", "100", "--stop-early")
        service.wait_for_a_caller()
        time.sleep(2)
    report = Report(driver, exit_code=3)
    assert not service.arrivals, len(service.arrivals)
    assert report.text.startswith("Stopped at ") and report.counts["canceled"] == 2
    assert not report.table("Failed connection")


def a_body_with_no_length_is_whole_whether_or_not_tls_was_closed():
    ok = b"HTTP/1.1 200 OK\r\n\r\nok"
    script = [[b"HTTP/1.1 503 X\r\nRetry-After: 2\r\n\r\nbusy", ok], [ok]]
    for ending in [Ending.CLOSE, Ending.CLOSE_WITHOUT_CLOSING_TLS]:
        service = https_service(by_attempt(script, ending))
        report = Report(start(service.url, "1s 2", "--retry-busy", "1", "--within", "3s"))
        first, second = [at for number, at in service.arrivals if number == 0]
        assert second - first >= 2, (ending, second - first)
        assert report.slices()[0]["good"] == "2" and "Broken off" not in report.text


def only_a_whole_response_is_good_wherever_and_however_its_connection_ends():
    def framings(ending):
        """Yields what follows the status line, and whether that's a whole response."""
        for header, body in [(b"content-length: 4", b"body"),
                             (b"transfer-encoding: chunked", b"4\r\nbody\r\n0\r\n\r\n")]:
            for size in range(len(body) + 1):
                yield header + b"\r\n\r\n" + body[:size], size == len(body)
        for body in [b"", b"body"]:
            yield b"\r\n" + body, ending is not Ending.RESET

    for service in [Service(), https_service()]:
        for ending in [Ending.CLOSE, Ending.CLOSE_WITHOUT_CLOSING_TLS, Ending.RESET]:
            cases = [(status, *framing) for status in [200, 302, 500] for framing in framings(ending)]
            script = [[b"HTTP/1.1 %d X\r\nconnection: close\r\n%s" % (status, rest)]
                      for status, rest, _ in cases]
            service.behavior = by_attempt(script, ending)
            service.arrivals.clear()
            driver = start(service.url, f"{len(cases) * 10}ms 100",
                           "--every", "10ms", "--within", "10s")
            report = Report(driver, exit_code=3)
            for (status, rest, is_whole), row in zip(cases, report.slices(), strict=True):
                expected = ("1", "0") if is_whole and status < 400 else ("0", "1")
                assert (row["good"], row["errors"]) == expected, (service.url, ending, status, rest)
            assert report.table("Broken off") == collections.Counter(
                str(status) for status, _, is_whole in cases if not is_whole)


run_tests()
