#!/usr/bin/env python3
"""Tests the built program, $PROGRAM, behind the example's table: what the service is given, how its end
is reported, and what's refused."""
import os
import re
import shutil
import signal
import subprocess

from harness import UNPRIVILEGED, read, run_tests, wait_until, write

EXAMPLE = os.path.abspath(os.path.dirname(__file__) + "/../example/old-service.table")
PROGRAM = os.environ["PROGRAM"]
RUN = [PROGRAM, "run", "-t", EXAMPLE]
LOG_OF_TRUE = (
    r"sigtrans: closing log of the run that began at \S+\n"
    r"sigtrans: 0 received: 0 delivered, 0 merged, 0 dropped\n"
    r"sigtrans: the service exited with code 0\n"
)
START_AND_END = r"sigtrans: starting at \S+\nsigtrans: ended at \S+\n"


def finish(*command, **options):
    """Runs a command to its end. Returns its exit code, its output and its errors."""
    pipes = dict.fromkeys(["stdout", "stderr"], subprocess.PIPE)
    done = subprocess.run(command, text=True, timeout=20, **{**pipes, **options})
    return done.returncode, done.stdout, done.stderr


def test_the_service_gets_the_environment_without_the_variables_of_stet():
    environment = {**os.environ, "COLOR": "blue", "STET_COLOR": "red"}
    assert finish(*RUN, "sh", "-c", 'echo "$COLOR,$STET_COLOR"', env=environment)[:2] == (0, "blue,\n")


def test_all_that_follows_the_program_is_the_services():
    result = finish(*RUN, "-l", "log", "printf", r"%s\n", "--log", "other", "--states", "s", "", "a b")
    assert result == (0, "--log\nother\n--states\ns\n\na b\n", "")
    assert re.fullmatch(LOG_OF_TRUE, read("log")) and os.listdir() == ["log"]


def test_a_table_can_come_through_a_pipe():
    assert finish(PROGRAM, "check", "/dev/stdin", input=read(EXAMPLE)) == (0, "/dev/stdin: no gaps\n", "")


def test_a_service_that_may_not_be_executed_still_gets_its_log_and_its_states():
    write("notes.txt", "notes\n")
    code, _, log = finish(*RUN, "--states", "states", "./notes.txt")
    assert code == 126 and log.endswith("the service couldn't be started: access is denied\n")
    assert re.fullmatch(START_AND_END, read("states"))


def test_a_crash_is_reported_as_a_shell_would():
    code, _, log = finish(*RUN, "sh", "-c", "kill -SEGV $$")
    assert code == 139 and log.endswith("the service was ended by SEGV\n")


def test_a_signal_goes_to_the_service_and_not_to_its_group():
    service = """
(trap 'echo worker >> got' USR2; : > working; while :; do sleep 0.05; done) &
trap 'echo service >> got' USR2
until [ -e working ]; do sleep 0.05; done
echo accepting connections
until [ -s got ]; do sleep 0.05; done
sleep 0.5"""
    with subprocess.Popen([*RUN, "-l", "log", "sh", "-c", service], stdout=subprocess.PIPE) as process:
        assert process.stdout.readline() == b"accepting connections\n"
        process.send_signal(signal.SIGUSR1)
        assert process.wait(20) == 0 and read("got") == "service\n"
    assert "1 received: 1 delivered" in read("log") and "delivered as USR2" in read("log")
    assert "processes that the service left behind were killed" in read("log")


def test_some_signals_are_never_observed():
    with subprocess.Popen([*RUN, "-l", "log", "--states", "states", "sleep", "1"]) as process:
        wait_until(lambda: read("states"))
        for kind in (signal.SIGCHLD, signal.SIGPIPE, signal.SIGURG, signal.SIGXFSZ):
            process.send_signal(kind)
        assert process.wait(20) == 0 and re.fullmatch(LOG_OF_TRUE, read("log"))


def test_a_signal_that_is_never_observed_can_have_no_row():
    for name in "CHLD PIPE URG XFSZ TTIN ABRT".split():
        write("table", read(EXAMPLE) + f"{name} | drop | drop | drop | drop\n")
        code, _, message = finish(PROGRAM, "run", "-t", "table", "touch", "started")
        assert code == 2 and message.startswith("sigtrans: table: line 13: ") and name in message
        assert name != "CHLD" or message.endswith("line 13: CHLD can't be translated\n")
        assert not os.path.exists("started")


def test_the_log_begins_on_a_new_line():
    write("log", "earlier")
    assert finish(*RUN, "--log", "log", "true")[0] == 0
    assert re.fullmatch("earlier\n" + LOG_OF_TRUE, read("log"))


def test_a_file_that_may_not_be_read_takes_the_states_and_the_log():
    write("both", "earlier\n")
    os.chmod("both", 0o200)
    assert finish(*UNPRIVILEGED, *RUN, "--log", "both", "--states", "both", "true")[0] == 0
    os.chmod("both", 0o600)
    assert re.fullmatch("earlier\n" + START_AND_END + LOG_OF_TRUE, read("both"))


def test_a_descriptor_whose_file_was_removed_takes_the_log():
    script = 'exec 3> gone 4< gone; rm gone; "$@"; cat <&4'
    code, log, _ = finish("bash", "-ec", script, "bash", *RUN, "--log", "/dev/fd/3", "true")
    assert code == 0 and re.fullmatch(LOG_OF_TRUE, log) and os.listdir() == []


def test_no_link_to_the_table_takes_the_log_or_the_states():
    shutil.copy(EXAMPLE, "table")
    os.symlink("table", "soft")
    os.link("table", "hard")
    for option, link, name in (("--log", "soft", "the log"), ("--states", "hard", "the states' file")):
        code, _, message = finish(PROGRAM, "run", "-t", "table", option, link, "touch", "started")
        assert code == 2 and f"{name} can't be the table's file" in message
    assert read("table") == read(EXAMPLE) and not os.path.exists("started")


def test_output_that_meets_a_full_disk_only_changes_an_exit_code_of_0():
    for own_code, exit_code in ((0, 101), (3, 3)):
        with open("/dev/full", "w") as full:
            assert finish(*RUN, "--log", "log", "sh", "-c", f"echo hi; exit {own_code}", stdout=full)[0] == exit_code
        assert read("log").endswith(
            "sigtrans: some of the service's output couldn't be passed on\n"
            f"sigtrans: the service exited with code {own_code}\n"
        )


run_tests(globals())
