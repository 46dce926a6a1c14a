#!/usr/bin/env python3
"""Tests the timeouts of the built program, $PROGRAM, with floods and a wrapper that's suspended."""
import fcntl
import os
import re
import signal
import subprocess
import time

from harness import (
    GIVES_UP, GRACE, OBEYS, SLACK, STOP, STOP_LIMIT, TIMEOUT, each_in_new_folder, got, is_paused,
    is_running, launch, outlast_timeout, read, resume, run_tests, wait_until, wrapper,
)


def while_suspended(code, act=lambda process: None):
    """Lets the service go on, and its time run out, while the wrapper is suspended. That catches the
    wrapper in the middle of a round, since it's busy with a flood of errors."""
    flood = "subprocess.Popen(['yes', ''], stdout=2); time.sleep(0.2); pause(); "
    with wrapper(flood + code, timeouts=GIVES_UP, stderr=subprocess.DEVNULL) as process:
        wait_until(is_paused)
        process.send_signal(signal.SIGSTOP)
        resume()
        act(process)
        outlast_timeout()
        process.send_signal(signal.SIGCONT)
        return process.wait(20)


def test_a_suspended_wrapper_hears_a_phrase_before_it_times_out():
    code = f"print('is ready', flush=True); time.sleep({TIMEOUT + 1.5}); sys.exit(len(signal.sigpending()))"
    assert while_suspended(code) == 0 and "timed out" not in read("log")


def test_a_suspended_wrapper_hears_a_line_that_a_closed_stream_ended_before_it_times_out():
    for size in each_in_new_folder((100, 1 << 20)):
        code = f"""
fcntl.fcntl(1, fcntl.F_SETPIPE_SZ, 1 << 20)
os.write(1, b"is ready".rjust({size})); os.close(1); time.sleep({TIMEOUT + 1.5}); os._exit(0)"""
        assert while_suspended(code) == 0 and "timed out" not in read("log")


def test_a_suspended_wrapper_sees_the_service_end_before_it_times_out():
    assert while_suspended("sys.exit(3)") == 3 and "timed out" not in read("log")


def test_a_suspended_wrapper_takes_a_stop_request_before_it_times_out():
    assert while_suspended(OBEYS, lambda process: process.terminate()) == 0
    assert got() == [STOP] and "timed out" not in read("log")


def test_floods_of_output_and_signals_do_not_hold_up_a_timeout():
    with wrapper("os.execvp('yes', ['yes'])", timeouts=GIVES_UP, stdout=subprocess.DEVNULL) as process:
        service, began = int(read("pid")), time.monotonic()
        while is_running(service):
            assert time.monotonic() - began < TIMEOUT + STOP_LIMIT + SLACK
            os.kill(process.pid, signal.SIGHUP)
        assert process.wait(20) == 124

    times = [float(at) for at in re.findall(r"^sigtrans: (?:#\d+ \S+|.* timed out) at (\S+)s", read("log"), re.M)]
    [fired] = re.findall(r"starting timed out at (\S+)s", read("log"))
    assert times == sorted(times) and float(fired) >= TIMEOUT


def test_a_lost_log_wins_over_a_timeout():
    options = {"timeouts": "timeout starting 100ms stop KILL", "stderr": subprocess.PIPE}
    with open("log", "w") as log:
        fcntl.flock(log, fcntl.LOCK_EX)
        with launch("time.sleep(60)", **options) as process:
            assert process.wait(STOP_LIMIT + GRACE + SLACK) == 125
            assert b"sent KILL" in process.stderr.read()


run_tests(globals())
