#!/usr/bin/env python3
"""Runs the built program against a real service. The limits on time allow for a busy machine."""
import fcntl
import os
import select
import signal
import subprocess
import termios
import time
from support.launcher import start
from support.report import Report
from support.runner import run_tests
from support.service import (
    Ending, Service, always, by_number, chunked, hanging_up_once, in_batches, megabytes, padding, response, stalling)


def each_request_of_a_ramp_arrives_once_and_never_early():
    service = Service()
    began = time.monotonic()
    report = Report(start(service.url, "2s 0..500"))
    assert report.counts["completed"] == 500
    assert sorted(number for number, _ in service.arrivals) == list(range(500))
    assert all(at - began >= (number / 125) ** 0.5 for number, at in service.arrivals)
    assert service.connections < 500, "connections are reused"


def an_odd_response_still_completes_its_request():
    cases = [(200, always(b"HTTP/1.0 200 OK\r\n\r\nok", Ending.CLOSE)),
             (200, megabytes(99, 200)), (500, megabytes(16, 500))]
    for status in [200, 500]:
        for broken in [response(status, 99, sent=4), chunked(status, "9\r\nhalf")]:
            cases.append((status, always(broken, Ending.CLOSE)))
    for status, behavior in cases:
        service = Service(behavior)
        report = Report(start(service.url, "1s 1"))
        assert report.counts["completed"] == 1 and report.table("Status") == {str(status): 1}
        assert len(service.arrivals) == 1


def a_stalled_response_expires_whatever_its_size_or_status():
    stalled = [response(status, size, sent=3)
               for status in [200, 302, 503] for size in [99, 20_000_000, 1 << 40, 1 << 70]]
    stalled.append(response(200, 99, sent=3, headers=padding(1100)))
    service = Service(by_number(stalled))
    report = Report(start(service.url, f"1s {len(stalled)}", "--deadline", "2s"))
    assert report.counts["expired"] == len(service.arrivals) == len(stalled)
    assert not report.table("Failed connection")


def a_stall_is_not_hidden_by_chunks_that_can_not_be_read():
    bodies = ["2\r\nok\r\n0\r\nx: " + "y" * 9000,  # a long trailer
              "2;x=" + "y" * 17000 + "\r\nok\r\n",  # a long chunk extension
              "not a size\r\n"]
    service = Service(by_number([chunked(status, body) for status in [200, 503] for body in bodies]))
    report = Report(start(service.url, "100ms 60", "--deadline", "2s"))
    assert report.counts["expired"] == len(service.arrivals) == 6
    assert report.table("Too large to read") == {"200": 3, "503": 3}
    assert not report.table("Failed connection")


def a_response_over_a_limit_never_arrives_even_if_it_is_whole():
    service = Service(by_number([response(503, 16 << 20), response(503, (16 << 20) + 1),
                                 response(200, 99, sent=0, headers=padding(1100))]))
    report = Report(start(service.url, "3s 1", "--deadline", "500ms"))
    assert report.counts == {"completed": 1, "dropped": 0, "expired": 2, "canceled": 0}
    assert report.table("Status") == {"503": 1}
    assert list(report.table("Too large to read").items()) == [("200", 1), ("503", 1)]
    assert not report.table("Failed connection") and len(service.arrivals) == 3


def headers_are_read_up_to_their_limits():
    room = (256 << 10) - len(response(202, 0, headers=["x: "]))
    service = Service(by_number([
        response(200, 0, headers=padding(1023)),  # content-length is one more
        response(201, 0, headers=padding(1024)),
        response(202, 0, headers=["x: " + "y" * room]),
        response(203, 0, headers=["x: " + "y" * (room + 1)]),
    ]))
    report = Report(start(service.url, "100ms 40", "--deadline", "2s"))
    assert report.table("Status") == {"200": 1, "202": 1}
    assert report.table("Too large to read") == {"201": 1, "203": 1}
    assert report.counts["expired"] == 2 and len(service.arrivals) == 4


def a_connection_is_kept_for_each_request_in_flight():
    service = Service(in_batches(20))
    report = Report(start(service.url, "20ms 1000\n2s 0\n20ms 1000"))
    assert report.counts["completed"] == 40 and service.connections == 20


def running_out_of_files_is_reported_and_does_not_hold_up_the_timetable():
    service = Service(stalling)
    options = ["--max-in-flight", "400", "--deadline", "3s"]
    report = Report(start(service.url, "500ms 1000", *options, max_files=128))
    assert report.counts == {"completed": 0, "dropped": 100, "expired": 400, "canceled": 0}
    assert any("file descriptor" in reason for reason in report.table("Failed connection"))


def a_request_whose_deadline_has_come_does_not_take_the_next_ones_place():
    service = Service(stalling)
    options = ["--max-in-flight", "1", "--deadline", "100ms"]
    assert Report(start(service.url, "2s 10", *options)).counts["expired"] == 20


def a_connection_that_breaks_is_retried():
    service = Service(hanging_up_once)
    report = Report(start(service.url, "1s 20"))
    assert report.counts["completed"] == 20 and len(service.arrivals) == 40
    assert float(report.cell("p50")) >= 10
    assert list(report.table("Failed connection").values()) == [20]

    service = Service(always(b"this isn't HTTP\r\n\r\n", Ending.CLOSE))
    report = Report(start(service.url, "1s 1", "--deadline", "1s"))
    assert report.counts["expired"] == 1 and "Failed connection" in report.text


def a_stall_of_the_driver_itself_shows_in_the_times():
    service = Service()
    driver = start(service.url, "2s 100")
    service.wait_for_arrivals(1)
    driver.send_signal(signal.SIGSTOP)
    time.sleep(1.5)
    driver.send_signal(signal.SIGCONT)
    report = Report(driver)
    assert report.counts["completed"] == 200 and float(report.cell("max")) > 1400


def a_suspended_driver_that_is_interrupted_does_not_send_its_backlog():
    service = Service()
    driver = start(service.url, "1s 1\n1s 0\n1m 100")
    service.wait_for_arrivals(1)
    driver.send_signal(signal.SIGSTOP)
    os.waitpid(driver.pid, os.WUNTRACED)
    time.sleep(2.5)
    driver.send_signal(signal.SIGTERM)
    driver.send_signal(signal.SIGCONT)
    report = Report(driver, exit_code=-signal.SIGTERM)
    assert len(service.arrivals) == 1, len(service.arrivals)
    assert report.counts["canceled"] >= 50 and not report.table("Failed connection")


def the_highest_rate_does_not_prolong_the_run():
    service = Service(stalling)
    options = ["--deadline", "1s", "--max-in-flight", "200"]
    report = Report(start(service.url, "2s 1000000", *options))
    assert report.due == 2_000_000 and report.counts["completed"] == 0


def an_interrupt_of_the_largest_timetable_still_reports():
    for interrupt in [signal.SIGINT, signal.SIGTERM]:
        service = Service(stalling)
        driver = start(service.url, "365d 1000000",
                       "--max-in-flight", "50", "--deadline", "1m", "--grace", "300ms")
        service.wait_for_arrivals(50)
        driver.send_signal(interrupt)
        report = Report(driver, exit_code=-interrupt)
        assert report.counts["canceled"] >= 50 and len(service.arrivals) == 50
        assert report.due == int(report.cell("Interrupted at").replace(".", "")) + 1


def a_hangup_is_an_interrupt():
    service = Service(always(response(503, 20_000_000, sent=3)))
    driver = start(service.url, "1m 1", "--deadline", "30s", "--grace", "20s")
    service.wait_for_arrivals(2)
    time.sleep(0.3)
    driver.send_signal(signal.SIGHUP)
    driver.wait(timeout=10)
    report = Report(driver, exit_code=-signal.SIGHUP)
    assert report.text.startswith("Interrupted at ")
    assert report.counts["canceled"] == report.due == 2
    assert report.table("Too large to read") == {"503": 2}


def a_hangup_is_ignored_under_nohup():
    service = Service()
    driver = start(service.url, "2s 10", under=["nohup"])
    service.wait_for_arrivals(5)
    driver.send_signal(signal.SIGHUP)
    report = Report(driver)
    assert report.counts["completed"] == 20 and "Interrupted" not in report.text


def closing_the_terminal_only_loses_a_report_that_was_going_to_it():
    for is_redirected in [True, False]:
        service = Service()
        window, terminal = os.openpty()
        output = {} if is_redirected else {"stdout": terminal}
        driver = start(service.url, "1m 10", stderr=terminal, **output,
                       start_new_session=True,
                       preexec_fn=lambda: fcntl.ioctl(2, termios.TIOCSCTTY, 0))
        os.close(terminal)
        service.wait_for_arrivals(1)
        os.close(window)
        if is_redirected:
            assert Report(driver, exit_code=-signal.SIGHUP).text.startswith("Interrupted at ")
        else:
            assert driver.wait(timeout=20) == 1, driver.returncode


def with_csv_each_stream_is_written_even_if_the_other_is_lost():
    reader, closed_pipe = os.pipe()
    os.close(reader)
    full_disk = os.open("/dev/full", os.O_WRONLY)
    for lost in [closed_pipe, full_disk]:
        arguments = ["http://127.0.0.1:1/", "1s 1", "--deadline", "1ms", "--within", "1ms", "--csv"]
        driver = start(*arguments, stderr=lost)
        assert driver.stdout.read().splitlines()[1:] == ["0.000,1.000,1,0,0,1,0,0,,,0,fail"]
        assert driver.wait(timeout=20) == 1, driver.returncode

        driver = start(*arguments, stdout=lost, stderr=subprocess.PIPE)
        printed = driver.stderr.read()
        assert "Gave way at 1.000" in printed and "was lost" in printed
        assert driver.wait(timeout=20) == 1, driver.returncode


def a_signal_while_an_early_stop_is_being_reported_ends_the_program():
    reader, writer = os.pipe()
    os.write(writer, bytes(fcntl.fcntl(writer, fcntl.F_GETPIPE_SZ)))  # so the report has to wait
    service = Service(always(response(503, 0)))
    driver = start(service.url, "1m 1", "--within", "5s", "--stop-early", stdout=writer)
    os.close(writer)
    service.wait_for_arrivals(1)
    time.sleep(0.5)
    driver.send_signal(signal.SIGTERM)
    with open(reader) as output:
        assert "The driver was at most" in output.read()
    assert driver.wait(timeout=20) == -signal.SIGTERM, driver.returncode


def _start_with_a_long_report(*options, **streams):
    """Returns once the driver has begun to write a table that doesn't fit in a pipe."""
    driver = start("http://127.0.0.1:1/", "400ms 10000", "--every", "100us", "--deadline", "10ms",
                   *options, **streams)
    assert select.select([driver.stderr or driver.stdout], [], [], 20)[0]
    return driver


def a_signal_during_the_report_ends_the_program_once_all_is_written():
    for interrupt in [signal.SIGTERM, signal.SIGINT, signal.SIGHUP]:
        for options in [[], ["--within", "10ms"]]:  # Otherwise these would exit with 0 and 3.
            driver = _start_with_a_long_report(*options)
            driver.send_signal(interrupt)
            time.sleep(0.1)
            assert len(Report(driver, exit_code=-interrupt).slices()) == 4000

        for stream in ["stderr", "stdout"]:
            driver = _start_with_a_long_report("--csv", stderr=subprocess.PIPE)
            if stream == "stderr":
                driver.send_signal(interrupt)
            assert any(line.startswith("The driver was at most") for line in driver.stderr)
            if stream == "stdout":
                driver.send_signal(interrupt)
            assert len(driver.stdout.readlines()) == 4001
            assert driver.wait(timeout=20) == -interrupt, (stream, driver.returncode)


def a_report_that_is_lost_after_a_signal_still_exits_with_1():
    driver = _start_with_a_long_report()
    driver.send_signal(signal.SIGTERM)
    time.sleep(0.1)
    driver.stdout.close()
    assert driver.wait(timeout=20) == 1, driver.returncode


run_tests()
