#!/usr/bin/env python3
"""Tests the built program, $PROGRAM, against what only a real system does: signals of every kind,
terminals, floods and stray processes."""
import os
import pty
import re
import signal
import subprocess
import time

from harness import (
    GRACE, SLACK, STOP, STOP_LIMIT, each_in_new_folder, expect_kill_at_limit, got, is_running, peak_memory,
    read, resume, run_tests, wait_for_mark, wait_until, wait_until_ready, wrapper,
)


def test_real_time_signals_arrive_as_themselves():
    with wrapper("serve()") as process:
        wait_until_ready()
        process.send_signal(signal.SIGRTMIN + 5)
        wait_until(got)
        process.terminate()
        assert process.wait(20) == 0 and got() == [signal.SIGRTMAX, STOP]


def test_no_unlisted_signal_harms_the_wrapper_or_reaches_the_service():
    names = "QUIT USR1 USR2 ALRM WINCH CONT XCPU IO PROF VTALRM PWR RTMIN RTMAX TSTP".split()
    with wrapper("serve()") as process:
        wait_until_ready()
        for name in names:
            process.send_signal(signal.Signals["SIG" + name])
            # The kernel discards a CONT that's still pending when a TSTP is sent.
            wait_until(lambda: re.search(r"ShdPnd:\s+0+\n", read(f"/proc/{process.pid}/status")))
        process.terminate()
        assert process.wait(20) == 0 and got() == [STOP]
    assert read("log").count("it isn't in the table") == len(names)


def test_ctrl_c_goes_through_the_table():
    master, terminal = pty.openpty()
    take_terminal = lambda: os.close(os.open(os.ttyname(terminal), os.O_RDWR))
    with wrapper("sys.stdin.read(); serve()", stdin=terminal, start_new_session=True, preexec_fn=take_terminal) as process:
        wait_until_ready()
        os.write(master, b"\x03")
        assert process.wait(20) == 0 and got() == [STOP]


def test_input_and_output_pass_through_unchanged():
    data = os.urandom(1 << 20).replace(b"\n", b"") * 64  # one huge line that isn't text
    code = "data = sys.stdin.buffer.read(); sys.stdout.buffer.write(data); sys.stderr.buffer.write(data[::-1])"
    pipes = dict.fromkeys(["stdin", "stdout", "stderr"], subprocess.PIPE)
    with wrapper(code, **pipes) as process:
        assert process.communicate(data, 60) == (data, data[::-1]) and process.returncode == 0
    assert "couldn't be passed on" not in read("log")


def test_phrases_are_heard_after_the_reader_has_gone():
    with wrapper("serve()", stdout=subprocess.PIPE) as process:
        process.stdout.close()
        for count in (1, 2, 3):
            process.send_signal(signal.SIGHUP)
            wait_until(lambda: len(got()) == count)
        process.terminate()
        assert process.wait(20) == 0 and got() == [signal.SIGUSR1] * 3 + [STOP]
    assert "some of the service's output couldn't be passed on" in read("log")


def test_every_line_of_one_write_to_an_enlarged_pipe_is_heard_in_order():
    for last_line, reloads in each_in_new_folder(((b"rereading\n", 0), (b"", 1))):
        code = f"""
fcntl.fcntl(1, fcntl.F_SETPIPE_SZ, 1 << 20)
pause()
os.write(1, b"is ready\\n" + (b"x" * 99 + b"\\n") * 1000 + {last_line})
if {reloads}: signal.sigtimedwait([signal.SIGUSR1], 20)
time.sleep(0.5)"""
        with wrapper(code) as process:
            process.send_signal(signal.SIGHUP)
            resume()
            assert process.wait(30) == 0 and f"1 received: {reloads} delivered" in read("log")


def test_a_stop_that_is_sent_while_output_is_read_still_cancels_a_held_reload():
    # The service itself asks for the stop, just before it's ready, and amid lines that are slow to scan.
    code = """
wrapper = int(pause())
os.write(1, b"\\n" * 300_000); os.kill(wrapper, signal.SIGTERM); serve()"""
    with wrapper(code) as process:
        process.send_signal(signal.SIGHUP)
        resume(str(process.pid))
        assert process.wait(20) == 0 and got() == [STOP]


def test_a_flood_of_phrases_does_not_hold_up_a_stop():
    with wrapper("os.execvp('yes', ['yes', 'is ready'])", stdout=subprocess.DEVNULL) as process:
        expect_kill_at_limit(process, 137, leaves_after=GRACE)


def test_a_line_that_never_ends_holds_a_reload_but_takes_no_memory_and_does_not_hold_up_a_stop():
    code = """
os.write(1, b"is ready\\nrereading... "); mark("began")
while True: os.write(1, b"is ready" * 8192)"""
    with wrapper(code, stdout=subprocess.DEVNULL) as process:
        wait_for_mark("began")
        process.send_signal(signal.SIGHUP)
        time.sleep(1)
        assert peak_memory(process) < 64 << 20
        expect_kill_at_limit(process, 137, leaves_after=GRACE)
    assert "while ready: dropped because a stop request canceled it" in read("log")
    assert re.search(r"#2 TERM at \S+ while ready: delivered", read("log"))


def test_a_suspended_service_is_killed_at_the_limit():
    with wrapper("serve()") as process:
        wait_until_ready()
        os.kill(int(read("pid")), signal.SIGSTOP)
        expect_kill_at_limit(process, 137, leaves_after=0)


def test_a_flood_of_signals_is_accounted_for_and_does_not_hold_up_a_stop():
    with wrapper("serve(obeys=False)") as process:
        wait_until_ready()
        began = time.monotonic()
        while time.monotonic() - began < 1:
            for kind in (signal.SIGHUP, signal.SIGUSR2):
                os.kill(process.pid, kind)

        service, began = int(read("pid")), time.monotonic()
        while is_running(service):
            assert time.monotonic() - began < STOP_LIMIT + SLACK
            for kind in (signal.SIGTERM, signal.SIGHUP, signal.SIGUSR2) * 10:
                os.kill(process.pid, kind)
        assert process.wait(20) == 137

    log = read("log")
    lines = re.findall(r"^sigtrans: #(\d+) .*: (?:delivered|merged|dropped) ", log, re.M)
    assert [int(number) for number in lines] == list(range(1, len(lines) + 1))
    assert f"sigtrans: {len(lines)} received" in log
    assert log.count("delivered as USR1") == got().count(signal.SIGUSR1) > 0
    assert got().count(STOP) == 1 and got()[-1] == STOP


STRAY = "print(subprocess.Popen(['sleep', '60'], start_new_session=True).pid, file=got); serve()"


def test_nothing_outlives_the_service():
    with wrapper(STRAY) as process:
        wait_until_ready()
        process.terminate()
        assert process.wait(20) == 0 and not is_running(got()[0])
    assert "processes that the service left behind were killed" in read("log")


def test_nothing_outlives_a_killed_wrapper():
    with wrapper(STRAY):
        wait_until_ready()
    wait_until(lambda: not is_running(got()[0]) and not is_running(int(read("pid"))))


run_tests(globals())
