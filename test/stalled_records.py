#!/usr/bin/env python3
"""Tests that the built program, $PROGRAM, keeps its limits and leaves in time while nobody reads the
stream that its log or its states go to."""
import contextlib
import os
import signal
import socket
import subprocess
import time

from harness import (
    GRACE, LOG_PLACES, LOST, STATES_PLACES, STOP_LIMIT, UNPRIVILEGED, every_stream, expect_kill_at_limit,
    fill, pipe, read, read_to_end, run_tests, states_in, stop_all, to_stream, wrapper,
)


def test_no_stalled_stream_for_the_log_holds_up_the_exit():
    with contextlib.ExitStack() as running:
        processes = {}
        for kind, place in LOG_PLACES:
            _, stream = kind()
            fill(stream)
            options = {"stderr": subprocess.PIPE, **to_stream("log", stream, place)}
            processes[kind.__name__, place] = running.enter_context(wrapper("serve()", **options))

        codes = stop_all(processes, within=STOP_LIMIT + 2 * GRACE)
        assert set(codes.values()) == {125}, codes
        for process in processes.values():
            assert process.stderr is None or b"#1 TERM" in process.stderr.read()


def test_no_frozen_stream_for_the_log_holds_up_the_exit():
    code = "subprocess.Popen(['yes'], stdout=2); time.sleep(0.2); serve()"
    with contextlib.ExitStack() as running:
        processes = {
            name: running.enter_context(wrapper(code, log=None, stderr=stream, through=UNPRIVILEGED))
            for name, _, stream in every_stream()
        }
        time.sleep(1)
        codes = stop_all(processes, within=STOP_LIMIT + 2 * GRACE)
    assert set(codes.values()) == {125}, codes


def test_a_stalled_socket_holds_up_neither_a_stop_nor_the_exit():
    ours, theirs = socket.socketpair()  # as a journal that has hung would be
    with ours, wrapper("while True: print('x' * 1000, file=sys.stderr)", log=None, stderr=theirs) as process:
        expect_kill_at_limit(process, 125, leaves_after=2 * GRACE)


def test_a_log_on_a_stalled_standard_output_does_not_hold_up_the_exit():
    code = "while True: os.write(1, bytes(4096))"
    pipes = dict.fromkeys(["stdout", "stderr"], subprocess.PIPE)
    with wrapper(code, log="/dev/stdout", **pipes) as process:
        expect_kill_at_limit(process, 125, leaves_after=2 * GRACE)
        assert b"#1 TERM" in process.stderr.read()


def test_no_stalled_stream_for_the_states_holds_up_a_stop_or_changes_the_exit_code():
    with contextlib.ExitStack() as running:
        processes = {}
        for kind, place in STATES_PLACES:
            _, stream = kind()
            fill(stream)
            code = "signal.sigwait([signal.SIGRTMIN + 3])"
            options = to_stream("states", stream, place)
            processes[kind.__name__, place] = running.enter_context(wrapper(code, **options))

        codes = stop_all(processes, within=STOP_LIMIT + GRACE, request=signal.SIGINT)
        assert set(codes.values()) == {0}, codes
    assert read("log").count(LOST) == len(STATES_PLACES)


def test_a_flood_of_changes_behind_a_stalled_pipe_holds_up_no_stop_and_tears_no_line():
    reader, stream = pipe()
    code = "print('is ready', flush=True); os.execvp('yes', ['yes', 'rereading... is ready'])"
    with wrapper(code, stdout=subprocess.DEVNULL, **to_stream("states", stream, "descriptor")) as process:
        os.close(stream)
        time.sleep(0.5)
        expect_kill_at_limit(process, 137, leaves_after=GRACE)
    seen = read_to_end(reader).decode()
    assert seen.endswith("\n") and len(states_in(seen)) == seen.count("\n") > 1000 and LOST in read("log")


run_tests(globals())
