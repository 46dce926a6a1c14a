"""What the scripts share: a table, a service that records its signals, and a way to run the built
program, $PROGRAM, in front of it.

Every test in which a reader has stopped reading is in a stalled_*.py, by what must still work: hearing
phrases, stopping the service, or finishing with a record (the log or the states). Any other test goes in
the script for its subject."""
import contextlib
import os
import pty
import re
import signal
import socket
import subprocess
import sys
import tempfile
import time
import tty

STOP_LIMIT = 2
SLACK = 3  # for a busy machine
GRACE = 2

TABLE = f"""
HUP     | hold          | reload USR1   | hold          | drop
TERM    | hold          | stop RTMIN+3  | hold          | merge
INT     | stop RTMIN+3  | stop RTMIN+3  | stop RTMIN+3  | merge
RTMIN+5 | drop          | send RTMAX    | send RTMAX    | drop
starting  -> ready "is ready"
reloading -> ready "is ready"
ready -> reloading "rereading"
ready -> stopping "shutting down"
stop-wait 1s
stop-limit {STOP_LIMIT}s
"""

# Writes the number of each signal that it gets to the file `got`, and then runs a test's code.
SERVICE = """
import fcntl, os, signal, subprocess, sys, termios, time
everything = signal.valid_signals()
signal.pthread_sigmask(signal.SIG_BLOCK, everything)
got = open("got", "w", buffering=1)

def serve(obeys=True):
    print("service is ready", flush=True)
    while True:
        number = signal.sigwaitinfo(everything).si_signo
        print(number, file=got)
        if number == signal.SIGUSR1: print("service is ready", flush=True)
        if number == signal.SIGRTMIN + 3 and obeys: sys.exit(0)

# Prints until the wrapper has stopped reading, and leaves its pipe with room for a phrase.
def stall(stream=1):
    def unread(): return int.from_bytes(fcntl.ioctl(stream, termios.FIONREAD, bytes(4)), sys.byteorder)
    while True:
        os.write(stream, b"x" * 16383 + b"\\n")
        deadline = time.monotonic() + 1
        while unread():
            if time.monotonic() > deadline: return
            time.sleep(0.001)

# Tells the test that the service has got this far.
def mark(name): open(name, "w").close()

# Waits for the test's `resume`, and returns its message.
def pause():
    mark("paused")
    while not os.path.exists("go"): time.sleep(0.01)
    return open("go").read()

with open("pid.new", "w") as file: print(os.getpid(), file=file)
os.rename("pid.new", "pid")
"""

STOP = signal.SIGRTMIN + 3
LOST = "sigtrans: some states couldn't be reported\n"

TIMEOUT = SLACK  # so that a busy machine still starts the service in time
GIVES_UP = f"timeout starting {TIMEOUT}s stop RTMIN+3"
OBEYS = "print(signal.sigwaitinfo(everything).si_signo, file=got)"

# Runs a program without root's right to open anything.
UNPRIVILEGED = ["setpriv", "--bounding-set=-all", "--inh-caps=-all"] if os.geteuid() == 0 else []


def read(name):
    with contextlib.suppress(FileNotFoundError), open(name, errors="replace") as file:
        return file.read()
    return ""


def write(name, text):
    with open(name, "w") as file:
        file.write(text)


def wait_until(is_true):
    deadline = time.monotonic() + 20
    while not is_true():
        assert time.monotonic() < deadline, "waited for too long"
        time.sleep(0.01)


def is_running(pid):
    with contextlib.suppress(ProcessLookupError):
        return re.search(r"State:\s+[^Z\s]", read(f"/proc/{pid}/status")) is not None
    return False


def peak_memory(process):
    return int(re.search(r"VmHWM:\s+(\d+) kB", read(f"/proc/{process.pid}/status"))[1]) << 10


def got():
    return [int(line) for line in read("got").split()]


def states_in(text):
    lines = re.findall(r"sigtrans: (\w+) at \d+\.\d{3}s( after a timeout)?\n", text)
    return [state + cause for state, cause in lines]


@contextlib.contextmanager
def launch(code, log="log", states=None, timeouts="", through=(), **options):
    """Starts the wrapper in front of SERVICE and `code`. With no `log`, that goes to standard error.
    `through` is a command that runs the wrapper, and the other options are Popen's."""
    with contextlib.suppress(FileNotFoundError):
        os.remove("pid")
    write("table", TABLE + timeouts)
    records = (["--log", log] if log else []) + (["--states", states] if states else [])
    service = [sys.executable, "-c", SERVICE + code]
    command = [*through, os.environ["PROGRAM"], "run", "--table", "table", *records, *service]
    with open("out", "w") as out:
        process = subprocess.Popen(command, **{"stdin": subprocess.DEVNULL, "stdout": out, **options})
    try:
        yield process
    finally:
        process.kill()
        process.wait()


@contextlib.contextmanager
def wrapper(code, **options):
    """Launches the wrapper, and waits until its service is running."""
    with launch(code, **options) as process:
        wait_until(lambda: read("pid"))
        yield process


def wait_until_ready():
    # The wrapper hears a line before it passes that line on.
    wait_until(lambda: "is ready" in read("out"))


def outlast_timeout():
    time.sleep(TIMEOUT + 0.5)


def wait_for_mark(name):
    wait_until(lambda: os.path.exists(name))


def is_paused():
    return os.path.exists("paused")


def resume(message=""):
    """Ends the service's `pause`, even one that it hasn't reached yet."""
    write("go.new", message)
    os.rename("go.new", "go")


def stop_all(processes, within, request=signal.SIGTERM):
    """Returns the exit code for each key, or None for a wrapper that didn't leave in time."""
    for process in processes.values():
        process.send_signal(request)
    deadline = time.monotonic() + within + SLACK
    wait_until(lambda: time.monotonic() > deadline or all(each.poll() is not None for each in processes.values()))
    return {key: process.poll() for key, process in processes.items()}


def expect_kill_at_limit(process, exit_code, leaves_after):
    service = int(read("pid"))
    began = time.monotonic()
    process.terminate()
    wait_until(lambda: not is_running(service))
    assert STOP_LIMIT <= time.monotonic() - began < STOP_LIMIT + SLACK
    assert process.wait(leaves_after + SLACK) == exit_code


# Each of these returns a stream's ends for reading and for writing.
def pipe():
    return os.pipe()


def journal():
    return [end.detach() for end in socket.socketpair()]


def terminal():
    master, other = pty.openpty()
    tty.setraw(other)
    return master, other


def file():
    stream = os.open("file", os.O_WRONLY | os.O_CREAT)
    return os.open("file", os.O_RDONLY), stream


def master_end():
    return terminal()[::-1]


def foreign(kind):
    """One that an UNPRIVILEGED wrapper has no right to open, as when it's another user's."""
    reader, stream = kind()
    os.fchmod(stream, 0)
    return reader, stream


def every_stream():
    """Yields a name, an end for reading and one for writing, for each kind of stream and owner."""
    for kind in (pipe, journal, terminal, pty.openpty):
        yield kind.__name__, *kind()
        yield f"foreign {kind.__name__}", *foreign(kind)
    yield "master end", *master_end()


def fill(stream):
    """Leaves no room in a stream. A terminal makes a little more soon after it's first full."""
    os.set_blocking(stream, False)
    for _ in range(3):
        with contextlib.suppress(BlockingIOError):
            while True:
                os.write(stream, b"x")
        time.sleep(0.02)
    os.set_blocking(stream, True)


def read_to_end(stream, pause=0):
    chunks = []
    with contextlib.suppress(OSError):  # which is how a terminal ends
        while chunk := os.read(stream, 4096):
            chunks.append(chunk)
            time.sleep(pause)
    return b"".join(chunks)


# The system can't open a socket by the name of its descriptor.
LOG_PLACES = [
    (kind, place)
    for kind in (pipe, journal, terminal)
    for place in ("default", "stderr", "stdout", "descriptor")
    if (kind, place) != (journal, "descriptor")
]
STATES_PLACES = [(kind, place) for kind, place in LOG_PLACES if place != "default"]


def to_stream(record, stream, place):
    """Returns the options for `launch` that send a record, "log" or "states", to a stream."""
    if place == "default":
        return {record: None, "stderr": stream}
    if place == "descriptor":
        return {record: f"/dev/fd/{stream}", "pass_fds": [stream]}
    return {record: f"/dev/{place}", place: stream}


def each_in_new_folder(cases):
    """Yields each case in an empty folder, so that it meets no files from an earlier one."""
    top = os.getcwd()
    for case in cases:
        os.chdir(tempfile.mkdtemp(dir=top))
        yield case
    os.chdir(top)


def run_tests(definitions):
    """Runs each test that has the command line's words in its name, in an empty folder."""
    names = [name for name in definitions if name.startswith("test_") and all(word in name for word in sys.argv[1:])]
    for name in each_in_new_folder(names):
        print(name, flush=True)
        definitions[name]()
