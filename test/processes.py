#!/usr/bin/env python3
"""Tests the built program, $PROGRAM, against what only a real system does: stalled readers,
terminals, floods and stray processes. It starts in an empty folder."""
import fcntl
import os
import pty
import re
import signal
import socket
import subprocess
import time

from harness import (
    GRACE, SLACK, STOP, STOP_LIMIT, each_in_new_folder, expect_kill_at_limit, got, is_paused, is_running,
    peak_memory, read, resume, run_tests, wait_for_mark, wait_until, wait_until_ready, wrapper,
)


def test_real_time_signals_arrive_as_themselves():
    with wrapper("serve()") as process:
        wait_until_ready()
        process.send_signal(signal.SIGRTMIN + 5)
        wait_until(got)
        process.terminate()
        assert process.wait(20) == 0 and got() == [signal.SIGRTMAX, STOP]


def test_no_unlisted_signal_harms_the_wrapper_or_reaches_the_service():
    names = "QUIT USR1 USR2 ALRM WINCH CONT XCPU IO PROF VTALRM PWR RTMIN RTMAX TSTP".split()
    with wrapper("serve()") as process:
        wait_until_ready()
        for name in names:
            process.send_signal(signal.Signals["SIG" + name])
            # The kernel discards a CONT that's still pending when a TSTP is sent.
            wait_until(lambda: re.search(r"ShdPnd:\s+0+\n", read(f"/proc/{process.pid}/status")))
        process.terminate()
        assert process.wait(20) == 0 and got() == [STOP]
    assert read("log").count("it isn't in the table") == len(names)


def test_ctrl_c_goes_through_the_table():
    master, terminal = pty.openpty()
    take_terminal = lambda: os.close(os.open(os.ttyname(terminal), os.O_RDWR))
    with wrapper("sys.stdin.read(); serve()", stdin=terminal, start_new_session=True, preexec_fn=take_terminal) as process:
        wait_until_ready()
        os.write(master, b"\x03")
        assert process.wait(20) == 0 and got() == [STOP]


def test_input_and_output_pass_through_unchanged():
    data = os.urandom(1 << 20).replace(b"\n", b"") * 64  # one huge line that isn't text
    code = "data = sys.stdin.buffer.read(); sys.stdout.buffer.write(data); sys.stderr.buffer.write(data[::-1])"
    pipes = dict.fromkeys(["stdin", "stdout", "stderr"], subprocess.PIPE)
    with wrapper(code, **pipes) as process:
        assert process.communicate(data, 60) == (data, data[::-1]) and process.returncode == 0
    assert "couldn't be passed on" not in read("log")


def test_phrases_are_heard_after_the_reader_has_gone():
    with wrapper("serve()", stdout=subprocess.PIPE) as process:
        process.stdout.close()
        for count in (1, 2, 3):
            process.send_signal(signal.SIGHUP)
            wait_until(lambda: len(got()) == count)
        process.terminate()
        assert process.wait(20) == 0 and got() == [signal.SIGUSR1] * 3 + [STOP]
    assert "some of the service's output couldn't be passed on" in read("log")


def expect_reload_to_wait(output):
    """Sends HUP to a service that has printed its way into a reload of its own, with no reader."""
    code = f"""
def say(text, stream=1): os.write(stream, text.encode() + b"\\n")
say("is ready"); time.sleep(0.2)
{output}
pause()
if signal.sigpending(): print(0, file=got)
serve()"""
    with wrapper(code, stdout=subprocess.PIPE, stderr=subprocess.PIPE) as process:
        wait_until(is_paused)
        process.send_signal(signal.SIGHUP)
        time.sleep(0.5)
        resume()
        wait_until(got)
        process.terminate()
        process.communicate(timeout=20)
        assert process.returncode == 0 and got() == [signal.SIGUSR1, STOP]
    assert re.search(r"#1 HUP at \S+ while reloading: delivered as USR1", read("log"))
    assert "couldn't be passed on" not in read("log")


def test_a_phrase_is_heard_while_a_write_waits_for_the_reader():
    expect_reload_to_wait("say('x' * 70_000); time.sleep(0.2); say('rereading')")


def test_a_phrase_is_heard_while_the_service_is_held_up():
    expect_reload_to_wait("stall(); say('rereading')")


def test_a_phrase_is_heard_at_the_end_of_an_enlarged_pipe():
    enlarge = "fcntl.fcntl(1, fcntl.F_SETPIPE_SZ, 1 << 20)"
    expect_reload_to_wait(f"stall(); {enlarge}; say('x' * 900_000); say('rereading')")


def test_a_phrase_does_not_overtake_one_on_a_stream_that_is_held_up():
    expect_reload_to_wait("say('rereading'); stall(); say('is ready'); say('rereading', 2); time.sleep(0.2)")


def test_every_line_of_one_write_to_an_enlarged_pipe_is_heard_in_order():
    for last_line, reloads in each_in_new_folder(((b"rereading\n", 0), (b"", 1))):
        code = f"""
fcntl.fcntl(1, fcntl.F_SETPIPE_SZ, 1 << 20)
pause()
os.write(1, b"is ready\\n" + (b"x" * 99 + b"\\n") * 1000 + {last_line})
if {reloads}: signal.sigtimedwait([signal.SIGUSR1], 20)
time.sleep(0.5)"""
        with wrapper(code) as process:
            process.send_signal(signal.SIGHUP)
            resume()
            assert process.wait(30) == 0 and f"1 received: {reloads} delivered" in read("log")


def test_a_full_backlog_stops_growing_and_holds_a_reload_until_the_reader_moves():
    # The first HUP is held, so the wrapper reads all that it may, and leaves the last line unread.
    code = """
pause()
os.write(1, b"is ready\\nrereading\\n"); stall(); os.write(2, b"is ready\\n"); time.sleep(0.2)
os.write(1, b"rereading\\n"); time.sleep(0.2)
if signal.sigpending(): print(0, file=got)
mark("stalled")
serve()"""
    with wrapper(code, stdout=subprocess.PIPE, stderr=subprocess.DEVNULL) as process:
        wait_until(is_paused)
        process.send_signal(signal.SIGHUP)
        resume()
        wait_for_mark("stalled")
        for _ in range(1000):
            process.send_signal(signal.SIGHUP)
        time.sleep(0.5)
        assert got() == [] and peak_memory(process) < 64 << 20

        os.set_blocking(process.stdout.fileno(), False)
        wait_until(lambda: (process.stdout.read(), got())[1])
        assert got() == [signal.SIGUSR1]


def test_a_stop_that_is_sent_while_output_is_read_still_cancels_a_held_reload():
    # The service itself asks for the stop, just before it's ready, and amid lines that are slow to scan.
    code = """
wrapper = int(pause())
os.write(1, b"\\n" * 300_000); os.kill(wrapper, signal.SIGTERM); serve()"""
    with wrapper(code) as process:
        process.send_signal(signal.SIGHUP)
        resume(str(process.pid))
        assert process.wait(20) == 0 and got() == [STOP]


def test_a_stalled_pipe_does_not_hold_up_a_stop():
    with wrapper("while True: print('x' * 1000)", stdout=subprocess.PIPE) as process:
        expect_kill_at_limit(process, 137, leaves_after=GRACE)
    assert "#1 TERM" in read("log") and "couldn't be passed on" in read("log")


def test_a_stalled_socket_holds_up_neither_a_stop_nor_the_exit():
    ours, theirs = socket.socketpair()  # as a journal that has hung would be
    with ours, wrapper("while True: print('x' * 1000, file=sys.stderr)", log=None, stderr=theirs) as process:
        expect_kill_at_limit(process, 125, leaves_after=2 * GRACE)


def test_a_locked_log_file_holds_up_neither_the_exit_nor_the_account():
    with wrapper("serve()", stderr=subprocess.PIPE) as process, open("log") as log:
        fcntl.flock(log, fcntl.LOCK_EX)
        wait_until_ready()
        process.terminate()
        assert process.wait(STOP_LIMIT + GRACE + SLACK) == 125
        assert b"#1 TERM" in process.stderr.read()


def test_a_flood_of_phrases_does_not_hold_up_a_stop():
    with wrapper("os.execvp('yes', ['yes', 'is ready'])", stdout=subprocess.DEVNULL) as process:
        expect_kill_at_limit(process, 137, leaves_after=GRACE)


def test_a_line_that_never_ends_holds_a_reload_but_takes_no_memory_and_does_not_hold_up_a_stop():
    code = """
os.write(1, b"is ready\\nrereading... "); mark("began")
while True: os.write(1, b"is ready" * 8192)"""
    with wrapper(code, stdout=subprocess.DEVNULL) as process:
        wait_for_mark("began")
        process.send_signal(signal.SIGHUP)
        time.sleep(1)
        assert peak_memory(process) < 64 << 20
        expect_kill_at_limit(process, 137, leaves_after=GRACE)
    assert "while ready: dropped because a stop request canceled it" in read("log")
    assert re.search(r"#2 TERM at \S+ while ready: delivered", read("log"))


def test_a_suspended_service_is_killed_at_the_limit():
    with wrapper("serve()") as process:
        wait_until_ready()
        os.kill(int(read("pid")), signal.SIGSTOP)
        expect_kill_at_limit(process, 137, leaves_after=0)


def test_a_flood_of_signals_is_accounted_for_and_does_not_hold_up_a_stop():
    with wrapper("serve(obeys=False)") as process:
        wait_until_ready()
        began = time.monotonic()
        while time.monotonic() - began < 1:
            for kind in (signal.SIGHUP, signal.SIGUSR2):
                os.kill(process.pid, kind)

        service, began = int(read("pid")), time.monotonic()
        while is_running(service):
            assert time.monotonic() - began < STOP_LIMIT + SLACK
            for kind in (signal.SIGTERM, signal.SIGHUP, signal.SIGUSR2) * 10:
                os.kill(process.pid, kind)
        assert process.wait(20) == 137

    log = read("log")
    lines = re.findall(r"^sigtrans: #(\d+) .*: (?:delivered|merged|dropped) ", log, re.M)
    assert [int(number) for number in lines] == list(range(1, len(lines) + 1))
    assert f"sigtrans: {len(lines)} received" in log
    assert log.count("delivered as USR1") == got().count(signal.SIGUSR1) > 0
    assert got().count(STOP) == 1 and got()[-1] == STOP


STRAY = "print(subprocess.Popen(['sleep', '60'], start_new_session=True).pid, file=got); serve()"


def test_nothing_outlives_the_service():
    with wrapper(STRAY) as process:
        wait_until_ready()
        process.terminate()
        assert process.wait(20) == 0 and not is_running(got()[0])
    assert "processes that the service left behind were killed" in read("log")


def test_a_stray_process_and_a_stalled_pipe_do_not_hold_up_the_exit():
    code = "subprocess.Popen(['yes'], stdout=2); time.sleep(0.5); serve()"
    with wrapper(code, stderr=subprocess.PIPE) as process:
        wait_until_ready()
        process.terminate()
        assert process.wait(STOP_LIMIT + GRACE + SLACK) == 0


def test_nothing_outlives_a_killed_wrapper():
    with wrapper(STRAY):
        wait_until_ready()
    wait_until(lambda: not is_running(got()[0]) and not is_running(int(read("pid"))))


run_tests(globals())
