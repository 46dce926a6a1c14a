#!/usr/bin/env python3
"""Tests the built program, $PROGRAM, with streams that nobody reads, and that it has no right to open,
as when they're another user's."""
import contextlib
import itertools
import os
import pty
import re
import subprocess
import time

from harness import (
    GRACE, SLACK, STOP_LIMIT, UNPRIVILEGED, each_in_new_folder, journal, pipe, read, read_to_end, resume,
    run_tests, stop_all, terminal, wait_until, wrapper,
)

# Prints without end, and obeys a stop even while it's held up.
FLOODS = """
print("is ready", flush=True)
signal.signal(signal.SIGRTMIN + 3, lambda *_: os._exit(0))
signal.pthread_sigmask(signal.SIG_UNBLOCK, [signal.SIGRTMIN + 3])
while True: os.write(1, b"a request was served\\n")"""


def master_end():
    return terminal()[::-1]


def foreign(kind):
    reader, stream = kind()
    os.fchmod(stream, 0)
    return reader, stream


def every_stream():
    """Yields a name, an end for reading and one for writing, for each kind of stream and owner."""
    for kind in (pipe, journal, terminal, pty.openpty):
        yield kind.__name__, *kind()
        yield f"foreign {kind.__name__}", *foreign(kind)
    yield "master end", *master_end()


def wait_until_held_up():
    service = int(read("pid"))
    wait_until(lambda: int(re.search(r"wchar: (\d+)", read(f"/proc/{service}/io"))[1]) > 48 << 10)
    time.sleep(0.5)


def test_a_stop_is_delivered_while_the_terminal_is_frozen():
    for places in each_in_new_folder((["stdout"], ["stdout", "stderr"])):
        _, stream = foreign(pty.openpty)
        with wrapper(FLOODS, through=UNPRIVILEGED, **dict.fromkeys(places, stream)) as process:
            wait_until_held_up()
            process.terminate()
            assert process.wait(STOP_LIMIT + GRACE + SLACK) == 0
        asked, sent = re.search(r"#1 TERM at (\S+)s while ready: delivered as \S+ at (\S+)s", read("log")).groups()
        assert asked == sent and "couldn't be passed on" in read("log")


def test_no_frozen_stream_holds_up_a_timeout_a_signal_a_limit_or_the_exit():
    code = """
for stream in (1, 2): os.write(stream, b"a request was served\\n" * 50_000)
time.sleep(60)"""
    with contextlib.ExitStack() as running:
        processes = {}
        for places in (["stdout"], ["stderr"], ["stdout", "stderr"]):
            for name, _, stream in every_stream():
                log = f"{name} as {' and '.join(places)}"
                processes[log] = running.enter_context(wrapper(
                    code,
                    log=log,
                    states=f"/dev/{places[-1]}",
                    timeouts="timeout starting 1s ready",
                    through=UNPRIVILEGED,
                    **{"stderr": subprocess.DEVNULL, **dict.fromkeys(places, stream)},
                ))

        time.sleep(1.5)
        codes = stop_all(processes, within=STOP_LIMIT + GRACE + GRACE / 2)

    said = ["taken as ready", "while ready: delivered", "limit ran out", "couldn't be passed on", "by KILL"]
    wrong = [log for log in codes if codes[log] != 137 or not all(words in read(log) for words in said)]
    assert not wrong, wrong


def test_no_frozen_stream_for_the_log_holds_up_the_exit():
    code = "subprocess.Popen(['yes'], stdout=2); time.sleep(0.2); serve()"
    with contextlib.ExitStack() as running:
        processes = {
            name: running.enter_context(wrapper(code, log=None, stderr=stream, through=UNPRIVILEGED))
            for name, _, stream in every_stream()
        }
        time.sleep(1)
        codes = stop_all(processes, within=STOP_LIMIT + 2 * GRACE)
    assert set(codes.values()) == {125}, codes


def test_a_pipe_that_freezes_while_another_program_writes_to_it_holds_up_no_stop():
    # The rival can take the room that the wrapper has just been told of. That's a race, so it's run often.
    with contextlib.ExitStack() as running:
        processes = {}
        for number in range(20):
            reader, stream = foreign(pipe)
            processes[number] = running.enter_context(wrapper(FLOODS, stdout=stream, through=UNPRIVILEGED))
            rival = running.enter_context(subprocess.Popen(["yes"], stdout=stream))
            running.callback(rival.kill)
            began = time.monotonic()
            while time.monotonic() - began < 0.1:
                os.read(reader, 4096)

        codes = stop_all(processes, within=STOP_LIMIT + GRACE)
    assert set(codes.values()) == {0}, codes


def test_a_foreign_stream_that_is_read_gets_the_output_the_states_and_the_log():
    code = "for n in range(30_000): os.write(1 + n % 2, b'%d,' % n)"
    for kind, blocks in itertools.product((pipe, terminal), (True, False)):
        reader, stream = foreign(kind)
        os.set_blocking(stream, blocks)
        options = {"stdout": stream, "stderr": stream, "log": None, "states": "/dev/stdout"}
        with wrapper(code, through=UNPRIVILEGED, **options) as process:
            os.close(stream)
            seen = read_to_end(reader, pause=0.005).decode()
            assert process.wait(20) == 0, (kind, blocks)
        is_same = re.sub(r"\n?sigtrans: .*\n", "", seen) == "".join(f"{n}," for n in range(30_000))
        assert is_same and "starting at" in seen and "ended at" in seen, (kind, blocks)
        assert seen.endswith("0 dropped\nsigtrans: the service exited with code 0\n"), (kind, blocks)


def test_a_foreign_stream_that_closes_is_treated_as_any_other():
    for kind, exit_code in ((pipe, 0), (terminal, 101)):
        for reader, stream in each_in_new_folder((kind(), foreign(kind))):
            options = {"stdout": stream, "stderr": subprocess.DEVNULL}
            with wrapper("pause(); print('last words')", through=UNPRIVILEGED, **options) as process:
                os.close(reader)
                resume()
                assert process.wait(20) == exit_code and "couldn't be passed on" in read("log"), kind


run_tests(globals())
