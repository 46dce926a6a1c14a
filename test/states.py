#!/usr/bin/env python3
"""Tests the built program, $PROGRAM, with each kind of place that --states can name."""
import contextlib
import fcntl
import os
import random
import re
import resource
import signal
import subprocess
import time

from harness import (
    GRACE, LOST, SLACK, STATES_PLACES, STOP, STOP_LIMIT, each_in_new_folder, file, got, is_paused, launch,
    pipe, read, read_to_end, resume, run_tests, states_in, terminal, to_stream, wait_until, wrapper, write,
)

WHOLE_RUN = ["starting", "ready", "reloading", "ready", "stopping", "ended"]


def reload_and_stop(process):
    process.send_signal(signal.SIGHUP)
    wait_until(got)
    process.terminate()
    wait_until(lambda: got() == [signal.SIGUSR1, STOP])


@contextlib.contextmanager
def reading_fifo(*command):
    os.mkfifo("fifo")
    with open("seen", "w") as seen:
        reader = subprocess.Popen([*command, "fifo"], stdout=seen)
    try:
        yield reader
    finally:
        reader.kill()
        reader.wait()


def test_a_named_pipe_gets_each_line_as_it_comes_and_ends_with_the_run():
    with reading_fifo("cat") as cat, wrapper("pause(); serve()", states="fifo") as process:
        wait_until(lambda: states_in(read("seen")) == ["starting"])
        resume()
        wait_until(lambda: states_in(read("seen")) == ["starting", "ready"])
        reload_and_stop(process)
        assert process.wait(20) == 0 and cat.wait(20) == 0
    assert states_in(read("seen")) == WHOLE_RUN and read("seen").count("\n") == 6 and LOST not in read("log")


def test_one_reader_of_a_named_pipe_gets_the_states_and_then_the_log():
    with reading_fifo("cat") as cat, wrapper("serve()", states="fifo", log="fifo") as process:
        reload_and_stop(process)
        assert process.wait(20) == 0 and cat.wait(20) == 0
    states, log = read("seen").split("sigtrans: closing log")
    assert states_in(states) == WHOLE_RUN and "2 received: 2 delivered" in log


def test_a_reader_that_leaves_costs_only_the_states():
    with reading_fifo("head", "-n", "1") as head, wrapper("pause(); serve()", states="fifo") as process:
        assert head.wait(20) == 0
        resume()
        reload_and_stop(process)
        assert process.wait(20) == 0
    assert states_in(read("seen")) == ["starting"]
    assert read("log").endswith(LOST + "sigtrans: the service exited with code 0\n")


def test_lines_wait_for_a_named_pipe_to_get_a_reader():
    os.mkfifo("fifo")
    with wrapper("serve()", states="fifo") as process:
        reload_and_stop(process)
        seen = subprocess.run(["cat", "fifo"], stdout=subprocess.PIPE, text=True, timeout=20).stdout
        assert states_in(seen) == WHOLE_RUN and process.wait(20) == 0 and LOST not in read("log")


def test_lines_wait_for_a_lock_and_nothing_else_does():
    with open("states", "w") as states:
        fcntl.flock(states, fcntl.LOCK_EX)
        with wrapper("serve()", stderr=subprocess.PIPE, states="states") as process:
            reload_and_stop(process)
            assert read("states") == ""
            states.close()
            assert process.wait(20) == 0 and process.stderr.read() == b""
    assert states_in(read("states")) == WHOLE_RUN and LOST not in read("log")


def test_a_lock_or_a_pipe_with_no_reader_is_given_up_on_and_signals_are_logged_until_then():
    os.mkfifo("fifo")
    with open("states", "w") as states:
        fcntl.flock(states, fcntl.LOCK_EX)
        for name in ("states", "fifo"):
            with wrapper("sys.exit(3)", states=name, log=f"{name}.log") as process:
                time.sleep(0.5)
                process.send_signal(signal.SIGHUP)
                assert process.wait((STOP_LIMIT + GRACE) / 2 + SLACK) == 3
            assert LOST in read(f"{name}.log") and "#1 HUP" in read(f"{name}.log")


def test_the_states_reach_any_stream_that_is_read():
    files = [(file, place) for place in ("stdout", "stderr", "descriptor")]
    for kind, place in each_in_new_folder(STATES_PLACES + files):
        reader, stream = kind()
        with wrapper("serve()", **to_stream("states", stream, place)) as process:
            os.close(stream)
            reload_and_stop(process)
            assert process.wait(20) == 0, (kind, place)
        assert states_in(read_to_end(reader).decode()) == WHOLE_RUN, (kind, place)
        assert LOST not in read("log"), (kind, place)


def test_the_states_and_the_output_can_share_a_file_by_its_name():
    with wrapper("serve()", states="out") as process:
        reload_and_stop(process)
        assert process.wait(20) == 0
    assert states_in(read("out")) == WHOLE_RUN and read("out").count("service is ready\n") == 2


def empty(name):
    os.truncate(name, 0)


def test_a_file_that_is_emptied_or_removed_at_ready_gets_the_later_lines():
    for wipe in each_in_new_folder([empty, os.remove] * 5):
        with launch("time.sleep(0.05); serve()", stderr=subprocess.PIPE, states="states") as process:
            deadline = time.monotonic() + 20
            while "ready" not in read("states"):
                assert time.monotonic() < deadline
            wipe("states")
            reload_and_stop(process)
            assert process.wait(20) == 0 and process.stderr.read() == b"", wipe
        assert states_in(read("states")) == WHOLE_RUN[2:] and read("states").count("\n") == 4, wipe
        assert LOST not in read("log")


def move(name):
    os.rename(name, "moved")


def replace(name):
    write("new", "")
    os.rename("new", name)


WIPES = [empty, os.remove, move, replace]
CHANGES = "print('is ready')\nfor _ in range(200): print('rereading... is ready', flush=True); time.sleep(0.001)\n"


def wipe_until(is_done, wipe, rng):
    deadline = time.monotonic() + 20
    while not is_done():
        assert time.monotonic() < deadline
        with contextlib.suppress(FileNotFoundError):
            wipe("states")
        if rng.random() < 0.1:
            time.sleep(rng.random() / 1000)


def test_no_wipe_at_any_moment_costs_a_later_line():
    for seed, wipe in each_in_new_folder(enumerate(WIPES)):
        code = CHANGES + "time.sleep(0.5); pause(); print('shutting down')"
        with launch(code, stderr=subprocess.PIPE, states="states") as process:
            wipe_until(lambda: is_paused() or process.poll(), wipe, random.Random(seed))
            resume()
            assert process.wait(20) == 0 and process.stderr.read() == b"", wipe
        assert re.fullmatch(r"(sigtrans: \w+ at \S+\n)+", read("states")), wipe
        assert states_in(read("states"))[-2:] == ["stopping", "ended"] and LOST not in read("log"), wipe


def test_no_wipe_refuses_a_run_or_fails_a_log_in_the_same_file():
    for seed, wipe in enumerate(WIPES * 10):
        with launch("sys.exit(3)", stderr=subprocess.PIPE, states="states", log="states") as process:
            wipe_until(process.poll, wipe, random.Random(seed))
            assert (process.returncode, process.stderr.read()) == (3, b""), wipe


def test_a_script_that_takes_the_lines_under_the_lock_gets_each_once():
    for seed, wipe in each_in_new_folder(enumerate(WIPES)):
        taken = []

        def take(name):
            with open(name) as states:
                fcntl.flock(states, fcntl.LOCK_EX)
                taken.append(states.read())
                if taken[-1]:
                    wipe(name)
            time.sleep(0.001)

        with launch(CHANGES + "sys.exit(3)", states="states") as process:
            wipe_until(process.poll, take, random.Random(seed))
        seen = states_in("".join(taken) + read("states"))
        assert seen == ["starting", "ready"] + ["reloading", "ready"] * 200 + ["ended"], wipe


def test_lines_begin_on_a_new_line_and_one_that_does_not_fit_leaves_nothing():
    earlier = "x" * 2000
    write("states", earlier)
    limit = lambda: resource.setrlimit(resource.RLIMIT_FSIZE, (2040, 2040))
    with wrapper("pause(); serve()", preexec_fn=limit, stderr=subprocess.PIPE, states="states") as process:
        wait_until(lambda: "starting" in read("states"))
        resume()
        reload_and_stop(process)
        assert process.wait(20) == 0 and process.stderr.read() == b""
    assert read("states") == f"{earlier}\nsigtrans: starting at 0.000s\n" and LOST in read("log")


def test_the_states_can_be_thrown_away():
    with wrapper("", states="/dev/null") as process:
        assert process.wait(20) == 0 and LOST not in read("log")


def test_states_that_are_lost_on_standard_output_do_not_change_the_exit_code():
    def full_disk():
        return os.open("/dev/null", os.O_RDONLY), os.open("/dev/full", os.O_WRONLY)

    for kind in each_in_new_folder((full_disk, terminal, pipe)):
        reader, stream = kind()
        with wrapper("pause()", **to_stream("states", stream, "stdout")) as process:
            os.close(reader)
            resume()
            assert process.wait(20) == 0 and LOST in read("log"), kind


def test_a_burst_of_changes_is_reported_whole():
    count = 200_000
    code = f"sys.stdout.write('is ready\\n' + 'rereading... is ready\\n' * {count})"
    expected = ["starting", "ready"] + ["reloading", "ready"] * count + ["ended"]
    with reading_fifo("cat") as cat:
        for name in ("states", "fifo"):
            with wrapper(code, states=name) as process:
                assert process.wait(60) == 0
        assert cat.wait(20) == 0
    is_whole = states_in(read("states")) == states_in(read("seen")) == expected
    assert is_whole and LOST not in read("log")


run_tests(globals())
