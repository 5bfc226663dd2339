"""Starts the built program."""
import os
import signal
import subprocess


def start(url, timetable, *options, max_files=None, under=(), stdout=subprocess.PIPE, **popen):
    # The tests may have been started with hangups ignored, which the driver would inherit.
    signal.signal(signal.SIGHUP, signal.SIG_DFL)
    command = [*under, os.environ["PROGRAM"], url, "-", *options]
    if max_files:
        command = ["sh", "-c", f'ulimit -n {max_files} && exec "$@"', "sh", *command]
    driver = subprocess.Popen(command, text=True, stdin=subprocess.PIPE, stdout=stdout, **popen)
    driver.stdin.write(timetable)
    driver.stdin.close()
    return driver
