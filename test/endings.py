#!/usr/bin/env python3
"""Tests the built program, $PROGRAM, with a service that has exited while a worker that it left behind
is slow to die."""
import contextlib
import os
import re
import signal
import time

from harness import STOP_LIMIT, is_running, read, run_tests, wait_until, wrapper

LEFTOVERS = "processes that the service left behind were killed"


@contextlib.contextmanager
def with_slow_worker(code, **options):
    """Runs a service whose worker isn't gone until the block ends, because the runtime's process that
    kills leftovers is suspended. A worker with gigabytes of memory does the same for 0.2 s."""
    code = "subprocess.Popen(['sleep', '60']); open('started', 'w').close()\n" + code
    with wrapper(code, log=("--log", "log", "--states", "states"), **options) as process:
        wait_until(lambda: os.path.exists("started"))
        killer = int(re.search(r"PPid:\s+(\d+)", read(f"/proc/{int(read('pid'))}/status"))[1])
        os.kill(killer, signal.SIGSTOP)
        try:
            yield process
        finally:
            with contextlib.suppress(ProcessLookupError):
                os.kill(killer, signal.SIGCONT)
        process.wait(20)


def let_it_exit():
    open("go", "w").close()
    wait_until(lambda: not is_running(int(read("pid"))))


def states():
    return re.findall(r"sigtrans: (\w+) at", read("states"))


def test_no_timeout_fires_after_the_exit():
    with with_slow_worker("pause(); sys.exit(3)", timeouts="timeout starting 3s stop WINCH") as process:
        let_it_exit()
        time.sleep(3.2)
    assert process.returncode == 3 and "timed out" not in read("log") and LEFTOVERS in read("log")


def test_a_reload_after_the_exit_is_dropped():
    with with_slow_worker("print('is ready'); pause(); sys.exit(3)") as process:
        let_it_exit()
        process.send_signal(signal.SIGHUP)
        time.sleep(0.2)
    assert process.returncode == 3 and states() == ["starting", "ready", "ended"]
    assert "while ready: dropped because the service wasn't running" in read("log")


def test_the_stop_limit_does_not_run_out_after_the_exit():
    with with_slow_worker("serve()") as process:
        process.terminate()
        time.sleep(STOP_LIMIT + 0.3)
    assert process.returncode == 0 and "limit ran out" not in read("log") and LEFTOVERS in read("log")


run_tests(globals())
