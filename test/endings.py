#!/usr/bin/env python3
"""Tests the built program, $PROGRAM, with a service that has exited while a worker that it left behind
is slow to die."""
import contextlib
import os
import re
import signal
import time

from harness import (
    GRACE, SLACK, STOP, STOP_LIMIT, each_in_new_folder, got, is_running, read, resume, run_tests, states_in,
    wait_for_mark, wait_until, wrapper,
)

LEFTOVERS = "processes that the service left behind were killed"


@contextlib.contextmanager
def with_slow_worker(code, **options):
    """Runs a service whose worker isn't gone until the block ends, because the runtime's process that
    kills leftovers is suspended. A worker with gigabytes of memory does the same for 0.2 s."""
    code = "subprocess.Popen(['sleep', '60']); mark('started')\n" + code
    with wrapper(code, states="states", **options) as process:
        wait_for_mark("started")
        killer = int(re.search(r"PPid:\s+(\d+)", read(f"/proc/{int(read('pid'))}/status"))[1])
        os.kill(killer, signal.SIGSTOP)
        try:
            yield process
        finally:
            with contextlib.suppress(ProcessLookupError):
                os.kill(killer, signal.SIGCONT)
        process.wait(20)


def let_it_exit():
    resume()
    wait_until(lambda: not is_running(int(read("pid"))))


def test_no_timeout_fires_after_the_exit():
    with with_slow_worker("pause(); sys.exit(3)", timeouts="timeout starting 3s stop WINCH") as process:
        let_it_exit()
        time.sleep(3.2)
    assert process.returncode == 3 and "timed out" not in read("log") and LEFTOVERS in read("log")


def test_a_reload_after_the_exit_is_dropped():
    with with_slow_worker("print('is ready'); pause(); sys.exit(3)") as process:
        let_it_exit()
        process.send_signal(signal.SIGHUP)
        time.sleep(0.2)
    assert process.returncode == 3 and states_in(read("states")) == ["starting", "ready", "ended"]
    assert "while ready: dropped because the service wasn't running" in read("log")


def test_the_stop_limit_does_not_run_out_after_the_exit():
    with with_slow_worker("serve()") as process:
        process.terminate()
        time.sleep(STOP_LIMIT + 0.3)
    assert process.returncode == 0 and "limit ran out" not in read("log") and LEFTOVERS in read("log")


PATHS = {
    "starting": [],
    "ready": ["is ready"],
    "reloading": ["is ready", "rereading"],
    "stopping": ["is ready", "shutting down"],
}


@contextlib.contextmanager
def expect_nothing_more(state, **options):
    """Whatever the block does, the run is accounted for as one that exited with 3 in that state."""
    with with_slow_worker(f"pause(); print(*{PATHS[state]}, sep='\\n'); sys.exit(3)", **options) as process:
        yield process
    entered = {"starting": [], "ready": ["ready"]}.get(state, ["ready", state])
    is_true = not re.search("delivered as|timed out|limit ran out", read("log")) and LEFTOVERS in read("log")
    assert is_true and process.returncode == 3, read("log")
    assert states_in(read("states")) == ["starting", *entered, "ended"], read("states")


def test_no_signal_reaches_a_service_that_exited_in_any_state():
    for state in each_in_new_folder(PATHS):
        with expect_nothing_more(state) as process:
            let_it_exit()
            for kind in (signal.SIGHUP, signal.SIGRTMIN + 5, signal.SIGTERM, signal.SIGINT):
                process.send_signal(kind)
                time.sleep(0.05)
            time.sleep(STOP_LIMIT)


def test_no_timeout_fires_for_a_service_that_exited_in_any_state():
    cases = [("starting", "ready"), ("reloading", "ready"), ("reloading", "stop KILL"), ("stopping", "stop KILL")]
    for state, remedy in each_in_new_folder(cases):
        length = SLACK if state == "starting" else 1
        with expect_nothing_more(state, timeouts=f"timeout {state} {length}s {remedy}"):
            let_it_exit()
            time.sleep(length + 0.2)


def test_last_lines_are_heard_but_release_nothing_that_was_held():
    for kind in each_in_new_folder((signal.SIGHUP, signal.SIGTERM)):
        with expect_nothing_more("ready") as process:
            process.send_signal(kind)
            time.sleep(0.1)
            process.send_signal(signal.SIGSTOP)  # so that the line and the exit are both there when it looks
            let_it_exit()
            process.send_signal(signal.SIGCONT)
            time.sleep(0.2)


def test_a_held_stop_is_not_sent_after_the_exit():
    with expect_nothing_more("starting") as process:
        process.terminate()
        let_it_exit()
        time.sleep(STOP_LIMIT + 0.2)


def test_a_worker_that_outlasts_the_wrapper_is_not_blamed_on_the_service():
    with with_slow_worker("serve()") as process:
        process.terminate()
        wait_until(lambda: read("log"))
    assert "limit ran out" not in read("log") and "KILL" not in read("log")
    assert "the service ended, but" in read("log") and process.returncode == 137


def test_a_service_whose_first_thread_has_exited_is_still_running():
    code = """
import ctypes, threading
threading.Thread(target=lambda: (time.sleep(0.2), serve(obeys=False))).start(); ctypes.CDLL(None).pthread_exit(0)"""
    with wrapper(code) as process:
        wait_until(lambda: "is ready" in read("out"))
        process.terminate()
        assert process.wait(STOP_LIMIT + GRACE + SLACK) == 137 and got() == [STOP]


run_tests(globals())
