#!/usr/bin/env python3
"""Tests the timeouts of the built program, $PROGRAM, with stalled readers, floods and a wrapper that's
suspended. It starts in an empty folder."""
import fcntl
import os
import re
import signal
import subprocess
import time

from harness import (
    GRACE, SLACK, STOP, STOP_LIMIT, each_in_new_folder, got, is_paused, is_running, launch, peak_memory,
    read, resume, run_tests, wait_until, wrapper,
)

TIMEOUT = SLACK  # so that a busy machine still starts the service in time
GIVES_UP = f"timeout starting {TIMEOUT}s stop RTMIN+3"
OBEYS = "print(signal.sigwaitinfo(everything).si_signo, file=got)"


def outlast_timeout():
    time.sleep(TIMEOUT + 0.5)


def cpu_seconds(process):
    user, system = read(f"/proc/{process.pid}/stat").rpartition(")")[2].split()[11:13]
    return (int(user) + int(system)) / os.sysconf("SC_CLK_TCK")


def test_a_stalled_reader_does_not_make_a_service_time_out():
    code = "os.write(1, (b'x' * 99 + b'\\n') * 20_000); serve()"
    with wrapper(code, timeouts=GIVES_UP, stdout=subprocess.PIPE) as process:
        outlast_timeout()
        process.send_signal(signal.SIGHUP)
        wait_until(got)
        process.terminate()
        process.communicate(timeout=20)
        assert process.returncode == 0 and got() == [signal.SIGUSR1, STOP]
    assert "timed out" not in read("log") and "while ready: delivered as USR1" in read("log")


def test_a_full_backlog_holds_a_timeout_until_the_reader_moves_and_the_wrapper_sleeps():
    code = f"os.write(1, (b'x' * 99 + b'\\n') * 200_000); {OBEYS}"
    with wrapper(code, timeouts=GIVES_UP, stdout=subprocess.PIPE) as process:
        outlast_timeout()
        used = cpu_seconds(process)
        time.sleep(1)
        assert cpu_seconds(process) - used < 0.2 and peak_memory(process) < 64 << 20

        output, _ = process.communicate(timeout=20)
        assert process.returncode == 124 and got() == [STOP] and len(output) == 20_000_000
    assert float(re.search(r"starting timed out at (\S+)s: sent RTMIN\+3", read("log"))[1]) > TIMEOUT + 1


def test_a_stalled_reader_holds_up_the_service_while_no_timeout_is_counting():
    code = "os.write(1, b'is ready\\n'); stall(); pause()"
    with wrapper(code, timeouts=GIVES_UP, stdout=subprocess.PIPE) as process:
        wait_until(is_paused)
        written = re.search(r"wchar: (\d+)", read(f"/proc/{int(read('pid'))}/io"))[1]
        assert int(written) < 2 << 20


def while_suspended(code, act=lambda process: None):
    """Lets the service go on, and its time run out, while the wrapper is suspended. That catches the
    wrapper in the middle of a round, since it's busy with a flood of errors."""
    flood = "subprocess.Popen(['yes', ''], stdout=2); time.sleep(0.2); pause(); "
    with wrapper(flood + code, timeouts=GIVES_UP, stderr=subprocess.DEVNULL) as process:
        wait_until(is_paused)
        process.send_signal(signal.SIGSTOP)
        resume()
        act(process)
        outlast_timeout()
        process.send_signal(signal.SIGCONT)
        return process.wait(20)


def test_a_suspended_wrapper_hears_a_phrase_before_it_times_out():
    code = f"print('is ready', flush=True); time.sleep({TIMEOUT + 1.5}); sys.exit(len(signal.sigpending()))"
    assert while_suspended(code) == 0 and "timed out" not in read("log")


def test_a_suspended_wrapper_hears_a_line_that_a_closed_stream_ended_before_it_times_out():
    for size in each_in_new_folder((100, 1 << 20)):
        code = f"""
fcntl.fcntl(1, fcntl.F_SETPIPE_SZ, 1 << 20)
os.write(1, b"is ready".rjust({size})); os.close(1); time.sleep({TIMEOUT + 1.5}); os._exit(0)"""
        assert while_suspended(code) == 0 and "timed out" not in read("log")


def test_a_suspended_wrapper_sees_the_service_end_before_it_times_out():
    assert while_suspended("sys.exit(3)") == 3 and "timed out" not in read("log")


def test_a_suspended_wrapper_takes_a_stop_request_before_it_times_out():
    assert while_suspended(OBEYS, lambda process: process.terminate()) == 0
    assert got() == [STOP] and "timed out" not in read("log")


def test_floods_of_output_and_signals_do_not_hold_up_a_timeout():
    with wrapper("os.execvp('yes', ['yes'])", timeouts=GIVES_UP, stdout=subprocess.DEVNULL) as process:
        service, began = int(read("pid")), time.monotonic()
        while is_running(service):
            assert time.monotonic() - began < TIMEOUT + STOP_LIMIT + SLACK
            os.kill(process.pid, signal.SIGHUP)
        assert process.wait(20) == 124

    times = [float(at) for at in re.findall(r"^sigtrans: (?:#\d+ \S+|.* timed out) at (\S+)s", read("log"), re.M)]
    [fired] = re.findall(r"starting timed out at (\S+)s", read("log"))
    assert times == sorted(times) and float(fired) >= TIMEOUT


def test_a_lost_log_wins_over_a_timeout():
    options = {"timeouts": "timeout starting 100ms stop KILL", "stderr": subprocess.PIPE}
    with open("log", "w") as log:
        fcntl.flock(log, fcntl.LOCK_EX)
        with launch("time.sleep(60)", **options) as process:
            assert process.wait(STOP_LIMIT + GRACE + SLACK) == 125
            assert b"sent KILL" in process.stderr.read()


run_tests(globals())
