#!/usr/bin/env python3
"""Tests the built program, $PROGRAM, with a log or states in a file that others write to through a
descriptor that the wrapper inherits."""
import re
import subprocess

from harness import TABLE, read, run_tests

LOG = ["closing", "0", "the"]


def shell(script):
    """Runs a script in which `run` starts the wrapper. Returns the first word of each line of `file`."""
    with open("table", "w") as table:
        table.write(TABLE)
    command = ["bash", "-ec", 'run() { "$PROGRAM" run --table table "$@"; }\n' + script]
    subprocess.run(command, stdin=subprocess.DEVNULL, check=True, timeout=20)
    return [re.sub("^sigtrans: ", "", line).split()[0] for line in read("file").splitlines()]


def test_the_log_and_the_states_keep_their_lines_on_descriptor_3():
    for opening, first in (("3>", []), ("3>>", ["earlier"])):
        begin = f"echo earlier > file; exec {opening} file; "
        assert shell(begin + "run --log /dev/fd/3 true; echo deploy finished >&3") == first + LOG + ["deploy"]
        seen = shell(begin + "run --log log --states /dev/fd/3 sh -c 'sleep 0.2; echo mine >&3'")
        assert seen == first + ["starting", "mine", "ended"]


run_tests(globals())
