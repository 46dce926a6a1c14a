#!/usr/bin/env python3
"""Tests the built program, $PROGRAM, with streams that nobody reads, and that it has no right to open,
as when they're another user's."""
import os
import pty
import re
import time

from harness import GRACE, SLACK, STOP_LIMIT, UNPRIVILEGED, read, run_tests, wait_until, wrapper

# Prints without end, and obeys a stop even while it's held up.
FLOODS = """
print("is ready", flush=True)
signal.signal(signal.SIGRTMIN + 3, lambda *_: os._exit(0))
signal.pthread_sigmask(signal.SIG_UNBLOCK, [signal.SIGRTMIN + 3])
while True: os.write(1, b"a request was served\\n")"""


def foreign_terminal():
    master, other = pty.openpty()
    os.fchmod(other, 0)
    return master, other


def wait_until_held_up():
    service = int(read("pid"))
    wait_until(lambda: int(re.search(r"wchar: (\d+)", read(f"/proc/{service}/io"))[1]) > 48 << 10)
    time.sleep(0.5)


def test_a_stop_is_delivered_while_the_terminal_is_frozen():
    for places in (["stdout"], ["stdout", "stderr"]):
        _, stream = foreign_terminal()
        with wrapper(FLOODS, through=UNPRIVILEGED, **dict.fromkeys(places, stream)) as process:
            wait_until_held_up()
            process.terminate()
            assert process.wait(STOP_LIMIT + GRACE + SLACK) == 0
        asked, sent = re.search(r"#1 TERM at (\S+)s while ready: delivered as \S+ at (\S+)s", read("log")).groups()
        assert asked == sent and "couldn't be passed on" in read("log")
        os.remove("log")


run_tests(globals())
