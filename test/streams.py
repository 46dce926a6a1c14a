#!/usr/bin/env python3
"""Tests the built program, $PROGRAM, with each kind of place that its output and its log can go."""
import fcntl
import itertools
import os
import random
import re
import signal
import subprocess
import time

from harness import (
    GRACE, LOG_PLACES, SLACK, STOP, STOP_LIMIT, UNPRIVILEGED, each_in_new_folder, file, foreign, got,
    is_paused, journal, launch, pipe, read, read_to_end, resume, run_tests, terminal, to_stream, wait_until,
    wait_until_ready, wrapper,
)


def test_the_log_reaches_any_stream_that_is_read():
    for kind, place in LOG_PLACES:
        reader, stream = kind()
        with wrapper("serve()", **to_stream("log", stream, place)) as process:
            os.close(stream)
            process.terminate()
            assert read_to_end(reader).count(b"#1 TERM") == 1 and process.wait(20) == 0, (kind, place)


def test_a_locked_log_file_holds_up_neither_the_exit_nor_the_account():
    with wrapper("serve()", stderr=subprocess.PIPE) as process, open("log") as log:
        fcntl.flock(log, fcntl.LOCK_EX)
        wait_until_ready()
        process.terminate()
        assert process.wait(STOP_LIMIT + GRACE + SLACK) == 125
        assert b"#1 TERM" in process.stderr.read()


def test_a_locked_log_file_neither_exposes_the_wrapper_to_signals_nor_delays_a_stop():
    with open("log", "w") as log:
        fcntl.flock(log, fcntl.LOCK_EX)
        with launch("serve()") as process:
            time.sleep(1)
            began = time.monotonic()
            process.send_signal(signal.SIGHUP)
            wait_until(lambda: got() or process.poll())
            assert process.poll() is None

            process.terminate()
            wait_until(lambda: got() == [signal.SIGUSR1, STOP])
            assert time.monotonic() - began < SLACK
            log.close()
            assert process.wait(20) == 0 and "2 received: 2 delivered" in read("log")


def test_a_log_on_standard_error_does_not_wait_for_a_lock():
    with open("log", "w") as log, open("log") as other:
        fcntl.flock(other, fcntl.LOCK_EX)
        with wrapper("", **to_stream("log", log, "stderr")) as process:
            assert process.wait(20) == 0 and read("log").count("closing log") == 1


def test_a_named_pipe_for_the_log_needs_no_reader_until_the_end():
    os.mkfifo("fifo")
    reader, stream = os.open("fifo", os.O_RDONLY | os.O_NONBLOCK), os.open("fifo", os.O_WRONLY)
    os.close(reader)
    for name in ("fifo", f"/dev/fd/{stream}"):
        with wrapper("serve()", log=name, pass_fds=[stream]) as process:
            reader = os.open("fifo", os.O_RDONLY | os.O_NONBLOCK)
            process.terminate()
            assert process.wait(20) == 0 and b"#1 TERM" in os.read(reader, 4096)
            os.close(reader)


def test_phrases_on_streams_that_go_to_one_place_are_heard_in_order():
    code = """
pause()
os.write(2, b"is ready\\n"); os.write(1, b"rereading\\n"); time.sleep(0.5)
sys.exit(len(signal.sigpending()))"""
    with wrapper(code, stderr=subprocess.STDOUT) as process:
        process.send_signal(signal.SIGHUP)
        process.send_signal(signal.SIGSTOP)  # so that both lines are waiting when it looks
        resume()
        time.sleep(0.2)
        process.send_signal(signal.SIGCONT)
        assert process.wait(20) == 0 and "0 delivered" in read("log")


def test_streams_that_go_to_one_place_arrive_just_as_they_were_written():
    for seed, kind in enumerate([pipe, journal, terminal, file]):
        rng = random.Random(seed)
        writes = [(rng.choice([1, 2]), b"%d %s\n" % (n, b"x" * rng.randrange(200))) for n in range(10_000)]
        with open("writes", "w") as saved:
            print(writes, file=saved)

        reader, stream = kind()
        code = "for stream, line in eval(open('writes').read()): os.write(stream, line)"
        with wrapper(code, stdout=stream, stderr=stream) as process:
            os.close(stream)
            if kind is file:
                process.wait(20)
            is_same = read_to_end(reader, pause=0.001) == b"".join(line for _, line in writes)
            assert is_same and process.wait(20) == 0, kind


def test_a_service_that_closes_its_streams_runs_on_and_gets_its_signals():
    code = """
sys.stdout = None
os.write(1, b"is ready\\n"); os.close(1); os.close(2); serve()"""
    with wrapper(code) as process:
        wait_until_ready()
        time.sleep(0.2)
        process.send_signal(signal.SIGHUP)
        wait_until(got)
        process.terminate()
        assert process.wait(20) == 0 and got() == [signal.SIGUSR1, STOP]


def test_a_stream_that_closes_ends_its_last_line():
    for stream in each_in_new_folder((1, 2)):
        code = f"""
sys.stdout = None
os.write(1, b"is ready\\n"); time.sleep(0.2); os.write({stream}, b"shutting down... ")
pause()
os.close({stream}); time.sleep(0.5); os._exit(len(signal.sigpending()))"""
        with wrapper(code, stderr=subprocess.DEVNULL) as process:
            wait_until(is_paused)
            process.send_signal(signal.SIGHUP)
            time.sleep(0.5)
            resume()
            assert process.wait(20) == 0
        assert "while ready: dropped because the service began to stop" in read("log")


def test_a_foreign_stream_that_is_read_gets_the_output_the_states_and_the_log():
    code = "for n in range(30_000): os.write(1 + n % 2, b'%d,' % n)"
    for kind, blocks in itertools.product((pipe, terminal), (True, False)):
        reader, stream = foreign(kind)
        os.set_blocking(stream, blocks)
        options = {"stdout": stream, "stderr": stream, "log": None, "states": "/dev/stdout"}
        with wrapper(code, through=UNPRIVILEGED, **options) as process:
            os.close(stream)
            seen = read_to_end(reader, pause=0.005).decode()
            assert process.wait(20) == 0, (kind, blocks)
        is_same = re.sub(r"\n?sigtrans: .*\n", "", seen) == "".join(f"{n}," for n in range(30_000))
        assert is_same and "starting at" in seen and "ended at" in seen, (kind, blocks)
        assert seen.endswith("0 dropped\nsigtrans: the service exited with code 0\n"), (kind, blocks)


def test_a_foreign_stream_that_closes_is_treated_as_any_other():
    for kind, exit_code in ((pipe, 0), (terminal, 101)):
        for reader, stream in each_in_new_folder((kind(), foreign(kind))):
            options = {"stdout": stream, "stderr": subprocess.DEVNULL}
            with wrapper("pause(); print('last words')", through=UNPRIVILEGED, **options) as process:
                os.close(reader)
                resume()
                assert process.wait(20) == exit_code and "couldn't be passed on" in read("log"), kind


run_tests(globals())
