#!/usr/bin/env python3
"""Tests the built program, $PROGRAM, with each kind of place that its output and its log can go."""
import subprocess

from harness import GRACE, expect_kill_at_limit, run_tests, wrapper


def test_a_log_on_a_stalled_standard_output_does_not_hold_up_the_exit():
    code = "while True: os.write(1, bytes(4096))"
    pipes = dict.fromkeys(["stdout", "stderr"], subprocess.PIPE)
    with wrapper(code, log=("--log", "/dev/stdout"), **pipes) as process:
        expect_kill_at_limit(process, 125, leaves_after=2 * GRACE)
        assert b"#1 TERM" in process.stderr.read()


run_tests(globals())
