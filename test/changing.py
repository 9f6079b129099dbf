#!/usr/bin/env python3
"""Changes a file while the built program is partway through reading it, for each way that the
file can be opened."""
import os
import signal
import subprocess
import time

TITLE = b"Mayor\n"
LIST = b"candidates: Ada, Ben\n" + b"1: Ada\n" * 2_000_000 + b"1: Ben\n" * 3_000_000
RECORDS = b"Rank 1,Rank 2\n" + b"Ada,\n" * 2_000_000 + b"Ben,\n" * 3_000_000

# Each has a command for the shell, and what comes before the ballots in the file.
OPENINGS = [
    ("{run} input", b""),
    ("{run} - < input", b""),
    ("{run} - <> input", b""),
    ("{{ read title; {run} -; }} < input", TITLE),
    ("{{ read title; {run} -; }} <> input", TITLE),
    ("{run} /dev/stdin < input", b""),
    ("{run} /dev/stdin <> input", b""),
    ("{run} /dev/fd/3 3< input", b""),
]


def write(contents):
    with open("input", "wb") as file:
        file.write(contents)
    os.utime("input", (0, 0))  # So that a change can't come in the same tick of the disk's clock.


def start(command):
    return subprocess.Popen(command, shell=True, stdout=subprocess.PIPE, stderr=subprocess.PIPE)


def pause_partway(process, size):
    """Returns whether the process is now paused, with some of its input read and some to go."""
    while True:
        os.kill(process.pid, signal.SIGSTOP)
        event = os.waitid(os.P_PID, process.pid, os.WSTOPPED | os.WEXITED | os.WNOWAIT)
        if event.si_code != os.CLD_STOPPED:
            return False
        with open(f"/proc/{process.pid}/io") as counts:
            if 1_000_000 < int(counts.readline().removeprefix("rchar:")) < size:
                return True
        os.kill(process.pid, signal.SIGCONT)
        time.sleep(0.001)


def run_during(change, command, contents):
    """Returns the exit code, and what was printed on standard output and error."""
    for _ in range(100):
        write(contents)
        process = start(command)
        if is_paused := pause_partway(process, len(contents)):
            try:
                change()
            finally:
                process.send_signal(signal.SIGCONT)
        output, errors = process.communicate()
        if is_paused:
            return process.returncode, output, errors
        if os.path.exists("tree"):
            os.remove("tree")
    raise AssertionError(f"{command} always ended before it could be paused")


def empty():
    os.truncate("input", 0)


def append():
    with open("input", "ab") as file:
        file.write(b"Ad")


def rewrite():
    with open("input", "r+b") as file:
        end = file.read()[-10_000_000:]
        file.seek(-len(end), os.SEEK_END)
        file.write(end.replace(b"Ben", b"Ada"))


def replace():
    with open("other", "wb") as file:
        file.write(b"candidates: Cy\nCy\n")
    os.replace("other", "input")


def check_refused(command, contents):
    for change in [empty, append, rewrite]:
        exit_code, output, errors = run_during(change, command, contents)
        assert (exit_code, output) == (2, b""), (command, change, exit_code, output, errors)
        assert b"has changed" in errors and not os.path.exists("tree"), (command, change, errors)


with open("names", "w") as file:
    file.write("Ada\nBen\n")
count, pack = 'exec "$PROGRAM" count', 'exec "$PROGRAM" pack -o tree'
load = 'exec "$PROGRAM" load --names names --ranks Rank -o tree'
report = subprocess.run(f"{count} -", shell=True, input=LIST, capture_output=True).stdout
assert b"Winner: Ben, with 3,000,000 of the 5,000,000" in report

for opening, title in OPENINGS:
    check_refused(opening.format(run=count), title + LIST)
    check_refused(opening.format(run=pack), title + LIST)
    if "{run} -" not in opening:
        check_refused(opening.format(run=load), RECORDS)

    # The open file is unchanged even if another takes its name, so it's counted from its position.
    for change in [lambda: None, replace]:
        assert run_during(change, opening.format(run=count), title + LIST) == (0, report, b"")
