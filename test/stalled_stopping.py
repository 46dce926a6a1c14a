#!/usr/bin/env python3
"""Tests that the built program, $PROGRAM, stops its service and leaves in time while nobody reads the
output or the errors, whoever owns the stream that they go to."""
import contextlib
import os
import pty
import re
import subprocess
import time

from harness import (
    GRACE, SLACK, STOP_LIMIT, UNPRIVILEGED, each_in_new_folder, every_stream, expect_kill_at_limit, foreign,
    pipe, read, run_tests, stop_all, wait_until, wait_until_ready, wrapper,
)

# Prints without end, and obeys a stop even while it's held up.
FLOODS = """
print("is ready", flush=True)
signal.signal(signal.SIGRTMIN + 3, lambda *_: os._exit(0))
signal.pthread_sigmask(signal.SIG_UNBLOCK, [signal.SIGRTMIN + 3])
while True: os.write(1, b"a request was served\\n")"""


def wait_until_held_up():
    service = int(read("pid"))
    wait_until(lambda: int(re.search(r"wchar: (\d+)", read(f"/proc/{service}/io"))[1]) > 48 << 10)
    time.sleep(0.5)


def test_a_stalled_pipe_does_not_hold_up_a_stop():
    with wrapper("while True: print('x' * 1000)", stdout=subprocess.PIPE) as process:
        expect_kill_at_limit(process, 137, leaves_after=GRACE)
    assert "#1 TERM" in read("log") and "couldn't be passed on" in read("log")


def test_a_stray_process_and_a_stalled_pipe_do_not_hold_up_the_exit():
    code = "subprocess.Popen(['yes'], stdout=2); time.sleep(0.5); serve()"
    with wrapper(code, stderr=subprocess.PIPE) as process:
        wait_until_ready()
        process.terminate()
        assert process.wait(STOP_LIMIT + GRACE + SLACK) == 0


def test_a_stop_is_delivered_while_the_terminal_is_frozen():
    for places in each_in_new_folder((["stdout"], ["stdout", "stderr"])):
        _, stream = foreign(pty.openpty)
        with wrapper(FLOODS, through=UNPRIVILEGED, **dict.fromkeys(places, stream)) as process:
            wait_until_held_up()
            process.terminate()
            assert process.wait(STOP_LIMIT + GRACE + SLACK) == 0
        asked, sent = re.search(r"#1 TERM at (\S+)s while ready: delivered as \S+ at (\S+)s", read("log")).groups()
        assert asked == sent and "couldn't be passed on" in read("log")


def test_no_frozen_stream_holds_up_a_timeout_a_signal_a_limit_or_the_exit():
    code = """
for stream in (1, 2): os.write(stream, b"a request was served\\n" * 50_000)
time.sleep(60)"""
    with contextlib.ExitStack() as running:
        processes = {}
        for places in (["stdout"], ["stderr"], ["stdout", "stderr"]):
            for name, _, stream in every_stream():
                log = f"{name} as {' and '.join(places)}"
                processes[log] = running.enter_context(wrapper(
                    code,
                    log=log,
                    states=f"/dev/{places[-1]}",
                    timeouts="timeout starting 1s ready",
                    through=UNPRIVILEGED,
                    **{"stderr": subprocess.DEVNULL, **dict.fromkeys(places, stream)},
                ))

        time.sleep(1.5)
        codes = stop_all(processes, within=STOP_LIMIT + GRACE + GRACE / 2)

    said = ["taken as ready", "while ready: delivered", "limit ran out", "couldn't be passed on", "by KILL"]
    wrong = [log for log in codes if codes[log] != 137 or not all(words in read(log) for words in said)]
    assert not wrong, wrong


def test_a_pipe_that_freezes_while_another_program_writes_to_it_holds_up_no_stop():
    # The rival can take the room that the wrapper has just been told of. That's a race, so it's run often.
    with contextlib.ExitStack() as running:
        processes = {}
        for number in range(20):
            reader, stream = foreign(pipe)
            processes[number] = running.enter_context(wrapper(FLOODS, stdout=stream, through=UNPRIVILEGED))
            rival = running.enter_context(subprocess.Popen(["yes"], stdout=stream))
            running.callback(rival.kill)
            began = time.monotonic()
            while time.monotonic() - began < 0.1:
                os.read(reader, 4096)

        codes = stop_all(processes, within=STOP_LIMIT + GRACE)
    assert set(codes.values()) == {0}, codes


run_tests(globals())
