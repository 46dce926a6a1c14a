#!/usr/bin/env python3
"""Tests the built program, $PROGRAM, with a log or states in a file that others write to through a
descriptor that the wrapper inherits."""
import itertools
import re
import subprocess

from harness import TABLE, read, run_tests, write

LOG = ["closing", "0", "the"]


def shell(script):
    """Runs a script in which `run` starts the wrapper. Returns the first word of each line of `file`."""
    write("table", TABLE)
    command = ["bash", "-ec", 'run() { "$PROGRAM" run --table table "$@"; }\n' + script]
    subprocess.run(command, stdin=subprocess.DEVNULL, check=True, timeout=20)
    return [re.sub("^sigtrans: ", "", line).split()[0] for line in read("file").splitlines()]


def test_the_log_and_the_states_keep_their_lines_on_descriptor_3():
    for opening, first in (("3>", []), ("3>>", ["earlier"])):
        begin = f"echo earlier > file; exec {opening} file; "
        assert shell(begin + "run --log /dev/fd/3 true; echo deploy finished >&3") == first + LOG + ["deploy"]
        seen = shell(begin + "run --log log --states /dev/fd/3 sh -c 'sleep 0.2; echo mine >&3'")
        assert seen == first + ["starting", "mine", "ended"]


def test_every_line_is_kept_whatever_the_descriptor_and_however_it_is_named_or_opened():
    names = ["/dev/fd/{}", "/proc/self/fd/{}", "/proc/$$/fd/{}", "/dev/./fd//{}", "link", "file"]
    for number, name, opening in itertools.product((0, 1, 2, 3, 9, 200), names, (">", ">>", "<>")):
        name = name.format(number)
        seen = shell(f"""
            echo earlier > file; ln -sfn /dev/fd/{number} link; exec {number}{opening} file
            [ '{opening}' = '<>' ] || echo before >&{number}
            run --log {name} --states {name} bash -c 'echo mine >&{number}; echo other >> file'
            echo after >&{number}""")
        first = {">": ["before"], ">>": ["earlier", "before"], "<>": ["earlier"]}[opening]
        during, rest = seen[len(first):len(first) + 3], seen[len(first) + 3:]
        is_whole = sorted(during) == ["mine", "other", "starting"] and rest == ["ended", *LOG, "after"]
        assert seen[:len(first)] == first and is_whole, (number, name, opening, seen)


def test_each_descriptor_on_the_file_keeps_its_lines():
    script = "exec 3> file 4> file; run --log /dev/fd/4 true; echo three >&3; echo four >&4"
    assert shell(script) == LOG + ["three", "four"]


def test_a_descriptor_can_have_its_file_emptied():
    service = "until [ -s file ]; do sleep 0.01; done; : > file; echo mine >&3"
    assert shell(f"run --log log --states /dev/fd/3 sh -c '{service}' 3> file") == ["mine", "ended"]


def test_a_descriptor_that_is_only_for_reading_still_names_its_file():
    assert shell("echo earlier > file; run --log /dev/fd/3 true 3< file") == ["earlier"] + LOG


def test_a_descriptor_on_another_file_is_left_as_it_is():
    assert shell("echo old > file; run --log /dev/fd/3 sh -c 'echo new >&4' 3> log 4<> file") == ["new"]


run_tests(globals())
