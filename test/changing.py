#!/usr/bin/env python3
"""Changes a file while the built program is partway through reading it."""
import os
import signal
import subprocess
import time

TITLE = b"Mayor\n"
LIST = b"candidates: Ada, Ben\n" + b"1: Ada\n" * 2_000_000 + b"1: Ben\n" * 3_000_000


def write(contents):
    with open("input", "wb") as file:
        file.write(contents)
    os.utime("input", (0, 0))  # So that a change can't come in the same tick of the disk's clock.


def start(command):
    return subprocess.Popen(command, shell=True, stdout=subprocess.PIPE, stderr=subprocess.PIPE)


def pause_partway(process, size):
    """Returns whether the process is now paused, with some of its input read and some to go."""
    while True:
        os.kill(process.pid, signal.SIGSTOP)
        event = os.waitid(os.P_PID, process.pid, os.WSTOPPED | os.WEXITED | os.WNOWAIT)
        if event.si_code != os.CLD_STOPPED:
            return False
        with open(f"/proc/{process.pid}/io") as counts:
            if 1_000_000 < int(counts.readline().removeprefix("rchar:")) < size:
                return True
        os.kill(process.pid, signal.SIGCONT)
        time.sleep(0.001)


def run_during(change, command, contents):
    """Returns the exit code, and what was printed on standard output and error."""
    for _ in range(100):
        write(contents)
        process = start(command)
        if is_paused := pause_partway(process, len(contents)):
            try:
                change()
            finally:
                process.send_signal(signal.SIGCONT)
        output, errors = process.communicate()
        if is_paused:
            return process.returncode, output, errors
        if os.path.exists("tree"):
            os.remove("tree")
    raise AssertionError(f"{command} always ended before it could be paused")


def empty():
    os.truncate("input", 0)


for command, contents in [
    ('{ read title; exec "$PROGRAM" count -; } < input', TITLE + LIST),
    ('exec "$PROGRAM" count - <> input', LIST),
]:
    exit_code, output, errors = run_during(empty, command, contents)
    assert (exit_code, output) == (2, b""), (command, exit_code, output, errors)
