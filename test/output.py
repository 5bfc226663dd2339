#!/usr/bin/env python3
"""Tries how the built program ends if its output is lost, or a signal comes as it's written."""
import fcntl
import os
import select
import signal
import subprocess
import termios
import time
from support.launcher import start
from support.report import Report
from support.runner import run_tests
from support.service import Service, always, response


def _start_with_a_long_report(*options, **streams):
    """Returns once the driver has begun to write a table that doesn't fit in a pipe."""
    driver = start("http://127.0.0.1:1/", "400ms 10000", "--every", "100us", "--deadline", "10ms",
                   *options, **streams)
    assert select.select([driver.stderr or driver.stdout], [], [], 20)[0]
    return driver


def closing_the_terminal_only_loses_a_report_that_was_going_to_it():
    for is_redirected in [True, False]:
        service = Service()
        window, terminal = os.openpty()
        output = {} if is_redirected else {"stdout": terminal}
        driver = start(service.url, "1m 10", stderr=terminal, **output,
                       start_new_session=True,
                       preexec_fn=lambda: fcntl.ioctl(2, termios.TIOCSCTTY, 0))
        os.close(terminal)
        service.wait_for_arrivals(1)
        os.close(window)
        if is_redirected:
            assert Report(driver, exit_code=-signal.SIGHUP).text.startswith("Interrupted at ")
        else:
            assert driver.wait(timeout=20) == 1, driver.returncode


def with_csv_each_stream_is_written_even_if_the_other_is_lost():
    reader, closed_pipe = os.pipe()
    os.close(reader)
    full_disk = os.open("/dev/full", os.O_WRONLY)
    for lost in [closed_pipe, full_disk]:
        arguments = ["http://127.0.0.1:1/", "1s 1", "--deadline", "1ms", "--within", "1ms", "--csv"]
        driver = start(*arguments, stderr=lost)
        assert driver.stdout.read().splitlines()[1:] == ["0.000,1.000,1,0,0,1,0,0,,,0,fail"]
        assert driver.wait(timeout=20) == 1, driver.returncode

        driver = start(*arguments, stdout=lost, stderr=subprocess.PIPE)
        printed = driver.stderr.read()
        assert "Gave way at 1.000" in printed and "was lost" in printed
        assert driver.wait(timeout=20) == 1, driver.returncode


def a_signal_while_an_early_stop_is_being_reported_ends_the_program():
    reader, writer = os.pipe()
    os.write(writer, bytes(fcntl.fcntl(writer, fcntl.F_GETPIPE_SZ)))  # so the report has to wait
    service = Service(always(response(503, 0)))
    driver = start(service.url, "1m 1", "--within", "5s", "--stop-early", stdout=writer)
    os.close(writer)
    service.wait_for_arrivals(1)
    time.sleep(0.5)
    driver.send_signal(signal.SIGTERM)
    with open(reader) as output:
        assert "The driver was at most" in output.read()
    assert driver.wait(timeout=20) == -signal.SIGTERM, driver.returncode


def a_signal_during_the_report_ends_the_program_once_all_is_written():
    for interrupt in [signal.SIGTERM, signal.SIGINT, signal.SIGHUP]:
        for options in [[], ["--within", "10ms"]]:  # Otherwise these would exit with 0 and 3.
            driver = _start_with_a_long_report(*options)
            driver.send_signal(interrupt)
            time.sleep(0.1)
            assert len(Report(driver, exit_code=-interrupt).slices()) == 4000

        for stream in ["stderr", "stdout"]:
            driver = _start_with_a_long_report("--csv", stderr=subprocess.PIPE)
            if stream == "stderr":
                driver.send_signal(interrupt)
            assert any(line.startswith("The driver was at most") for line in driver.stderr)
            if stream == "stdout":
                driver.send_signal(interrupt)
            assert len(driver.stdout.readlines()) == 4001
            assert driver.wait(timeout=20) == -interrupt, (stream, driver.returncode)


def a_report_that_is_lost_after_a_signal_still_exits_with_1():
    driver = _start_with_a_long_report()
    driver.send_signal(signal.SIGTERM)
    time.sleep(0.1)
    driver.stdout.close()
    assert driver.wait(timeout=20) == 1, driver.returncode


run_tests()
