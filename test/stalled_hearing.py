#!/usr/bin/env python3
"""Tests that the built program, $PROGRAM, hears its service's phrases while nobody reads the output,
and that a reload or a timeout waits when it can't."""
import os
import re
import signal
import subprocess
import time

from harness import (
    GIVES_UP, OBEYS, STOP, TIMEOUT, got, is_paused, outlast_timeout, peak_memory, read, resume, run_tests,
    wait_for_mark, wait_until, wrapper,
)


def expect_reload_to_wait(output):
    """Sends HUP to a service that has printed its way into a reload of its own, with no reader."""
    code = f"""
def say(text, stream=1): os.write(stream, text.encode() + b"\\n")
say("is ready"); time.sleep(0.2)
{output}
pause()
if signal.sigpending(): print(0, file=got)
serve()"""
    with wrapper(code, stdout=subprocess.PIPE, stderr=subprocess.PIPE) as process:
        wait_until(is_paused)
        process.send_signal(signal.SIGHUP)
        time.sleep(0.5)
        resume()
        wait_until(got)
        process.terminate()
        process.communicate(timeout=20)
        assert process.returncode == 0 and got() == [signal.SIGUSR1, STOP]
    assert re.search(r"#1 HUP at \S+ while reloading: delivered as USR1", read("log"))
    assert "couldn't be passed on" not in read("log")


def test_a_phrase_is_heard_while_a_write_waits_for_the_reader():
    expect_reload_to_wait("say('x' * 70_000); time.sleep(0.2); say('rereading')")


def test_a_phrase_is_heard_while_the_service_is_held_up():
    expect_reload_to_wait("stall(); say('rereading')")


def test_a_phrase_is_heard_at_the_end_of_an_enlarged_pipe():
    enlarge = "fcntl.fcntl(1, fcntl.F_SETPIPE_SZ, 1 << 20)"
    expect_reload_to_wait(f"stall(); {enlarge}; say('x' * 900_000); say('rereading')")


def test_a_phrase_does_not_overtake_one_on_a_stream_that_is_held_up():
    expect_reload_to_wait("say('rereading'); stall(); say('is ready'); say('rereading', 2); time.sleep(0.2)")


def test_a_full_backlog_stops_growing_and_holds_a_reload_until_the_reader_moves():
    # The first HUP is held, so the wrapper reads all that it may, and leaves the last line unread.
    code = """
pause()
os.write(1, b"is ready\\nrereading\\n"); stall(); os.write(2, b"is ready\\n"); time.sleep(0.2)
os.write(1, b"rereading\\n"); time.sleep(0.2)
if signal.sigpending(): print(0, file=got)
mark("stalled")
serve()"""
    with wrapper(code, stdout=subprocess.PIPE, stderr=subprocess.DEVNULL) as process:
        wait_until(is_paused)
        process.send_signal(signal.SIGHUP)
        resume()
        wait_for_mark("stalled")
        for _ in range(1000):
            process.send_signal(signal.SIGHUP)
        time.sleep(0.5)
        assert got() == [] and peak_memory(process) < 64 << 20

        os.set_blocking(process.stdout.fileno(), False)
        wait_until(lambda: (process.stdout.read(), got())[1])
        assert got() == [signal.SIGUSR1]


def test_a_stalled_reader_does_not_make_a_service_time_out():
    code = "os.write(1, (b'x' * 99 + b'\\n') * 20_000); serve()"
    with wrapper(code, timeouts=GIVES_UP, stdout=subprocess.PIPE) as process:
        outlast_timeout()
        process.send_signal(signal.SIGHUP)
        wait_until(got)
        process.terminate()
        process.communicate(timeout=20)
        assert process.returncode == 0 and got() == [signal.SIGUSR1, STOP]
    assert "timed out" not in read("log") and "while ready: delivered as USR1" in read("log")


def cpu_seconds(process):
    user, system = read(f"/proc/{process.pid}/stat").rpartition(")")[2].split()[11:13]
    return (int(user) + int(system)) / os.sysconf("SC_CLK_TCK")


def test_a_full_backlog_holds_a_timeout_until_the_reader_moves_and_the_wrapper_sleeps():
    code = f"os.write(1, (b'x' * 99 + b'\\n') * 200_000); {OBEYS}"
    with wrapper(code, timeouts=GIVES_UP, stdout=subprocess.PIPE) as process:
        outlast_timeout()
        used = cpu_seconds(process)
        time.sleep(1)
        assert cpu_seconds(process) - used < 0.2 and peak_memory(process) < 64 << 20

        output, _ = process.communicate(timeout=20)
        assert process.returncode == 124 and got() == [STOP] and len(output) == 20_000_000
    assert float(re.search(r"starting timed out at (\S+)s: sent RTMIN\+3", read("log"))[1]) > TIMEOUT + 1


def test_a_stalled_reader_holds_up_the_service_while_no_timeout_is_counting():
    code = "os.write(1, b'is ready\\n'); stall(); pause()"
    with wrapper(code, timeouts=GIVES_UP, stdout=subprocess.PIPE) as process:
        wait_until(is_paused)
        written = re.search(r"wchar: (\d+)", read(f"/proc/{int(read('pid'))}/io"))[1]
        assert int(written) < 2 << 20


run_tests(globals())
