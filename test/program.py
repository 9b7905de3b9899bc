# Starts the built program for the scripts beside it, and measures it.
import os
import re
import subprocess
import threading
from collections import namedtuple

# The time is the processor's, since scripts run side by side. The memory is the peak, which
# includes whatever the script had when it started the program, so a script tests memory first.
Run = namedtuple("Run", "output seconds megabytes")

Repair = namedtuple("Repair", "recipes marks traffic")


def run(layout, *options, timeout=60):
    """Pipes in a layout file's text, and expects the exit code to agree with what's printed."""
    command = [os.environ["PROGRAM"], "-", *map(str, options)]
    child = subprocess.Popen(command, stdin=subprocess.PIPE, stdout=subprocess.PIPE, text=True)
    watchdog = threading.Timer(timeout, child.kill)
    watchdog.start()
    try:
        with child.stdin:
            child.stdin.write(layout)
        output = child.stdout.read()
    finally:
        watchdog.cancel()

    _, status, usage = os.wait4(child.pid, 0)
    code = os.waitstatus_to_exitcode(status)
    assert code == int("LOSES DATA" in output), f"exit code {code}, with a limit of {timeout} s"
    assert "--layout-after" in options or "\nSummary\n" in output, "the report has no summary"
    return Run(output, seconds=usage.ru_utime + usage.ru_stime, megabytes=usage.ru_maxrss / 1000)


def sections(done):
    """A report's heading, its section for each failure, and its summary."""
    return done.output.split("\n\n")


def first_repair(done):
    """The first failure's recipes, how many are marked as out of tries, and the blocks fetched."""
    section = sections(done)[1]
    return Repair(
        recipes=re.findall(r"\d+\. (\w+ = .*)", section),
        marks=section.count("more --tries"),
        traffic=int(re.search(r"Traffic: ([\d,]+)", section)[1].replace(",", "")),
    )
