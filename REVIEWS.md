# Reviews

## 2027-01-07, at f4a889c
I read the code and ran the built program with real processes. I tried the ticket's cases 2 to 4, and
runs like its cases 1 and 5 to 7. I put `--states` and `--log` on files, links, pipes, sockets, terminals
and busy shared streams, and on a file that was full, emptied, removed, renamed or shared by 40 wrappers.
I also tried one wrapper inside another, ignored and blocked signals, floods of signals, a service ended
by each fatal signal, odd arguments, limits of centuries, and a slow disk.

I found three bugs. None is in how signals are held, merged or delivered. The commands are for bash,
after `stet build` and `run="tmp/main run --table example/old-service.table"`.

### 1. Emptying the `--states` file just after reading a line ends the reporting for good
A deploy script waits for `ready`, and clears the file so that the next `ready` will be its reload's:

    : > s
    $run --log log --states s example/old-service.sh 0.3 & w=$!
    grep -q ready < <(timeout 2 tail -n +1 -f s); : > s
    kill -HUP $w; sleep 1; kill -TERM $w; wait $w; cat s log

- **Right:** `s` has reloading, ready, stopping and ended. Reporting only stops if a line can't be
  written, but the script has read every line so far, and the file can still be written. That's also
  what happens if the script empties it 5 ms later.
- **Seen,** in 12 runs of 15 like this: `s` stays empty, so a script that waits for the reload would
  hang. The only notice is "some states couldn't be reported", once the service has ended. Removing the
  file at that moment does the same, and prints two warnings about `Disk.unlink` and `Disk.close`.
  Renaming it is harmless.

### 2. States and the log are silently overwritten in a file that's given as /dev/fd/N
    $run --states /dev/fd/3 sh -c 'sleep 0.2; echo "a line that the service wrote itself" >&3' 3> s
    { $run --log /dev/fd/3 true; echo "deploy finished" >&3; } 3> l

- **Right:** each file has all of the wrapper's lines and the other line, as it does with /dev/stdout in
  place of descriptor 3. On a shared stream a line may fall inside another, but none may be missing
  unless the closing log says so (rule 11 in NOTES.md).
- **Seen:** `s` has the service's line and `ended`, but no `starting`, and the log reports no loss. `l`
  has "deploy finished" and then "g log of the run that began…". Both runs exit with 0.

### 3. A signal just as the wrapper exits replaces the service's exit code
    $run --log log sh -c 'sleep 0.2; exit 3' & w=$!
    sleep 0.1; while kill -USR1 $w 2>/dev/null; do :; done; wait $w

- **Right:** 3, since the exit code is the service's, and USR1 has a row in the table.
- **Seen,** in 20 runs of 20: USR1 kills the wrapper, so the shell reports 138, while the log says "the
  service exited with code 3". The moment is brief: with USR1 every 0.2 ms it took 2 runs of 25, and TERM
  and HUP at that rate never did it.

### For the owner to decide
These follow README.md or NOTES.md, or look deliberate, but could hurt. I saw each with the example's
table and any line named.
- **A dead service can stay `ready` in FILE.** The service printed 200 KB to a stalled reader and exited
  at once. FILE still ended with `ready` 5 s later, and a HUP was dropped with no sign there. `ended` only
  came 12 s after a TERM. Should `ended` wait for the reader?
- **A killed wrapper leaves FILE at `ready` too.** After KILL or ABRT there's no `ended` and no log, so a
  script that follows FILE needs its own time limit.
- **A reload can follow "shutting down" on the same line.** With a HUP held, a starting service printed
  "accepting connections; shutting down". It was sent the HUP and died of it, since only a ready
  service's line is judged twice. It also died of a HUP that came after the half phrase "shutting d".
- **One look-alike line costs the graceful stop.** After "worker 3 shutting down", a HUP was dropped, and
  TERM merged into a stop that wasn't under way. The service never got WINCH, and was killed 10 s later.
- **Phrases on two streams can leave the service reloading for good.** With `ready -> reloading
  "rereading"`, it printed that on its errors, and "configuration loaded" on its output straight after.
  They were heard the other way round, and a later HUP was held until the service ended.
- **Asking for a stop can put off the kill.** In the ticket's case 4, the hung service is killed at 1.5 s.
  With a TERM at 1 s it's killed at 11 s, and the exit code is 137 and not 124.
- **A slow disk makes lines late, and the exit too.** With each sync delayed by 3 s through strace, `ready`
  reached FILE over 5 s late. With `stop-limit 1s`, the wrapper left 11 s after TERM, though the signals
  were on time. Neither README.md nor NOTES.md says that the limits leave out the disk. On a real disk
  under heavy writes, the worst delay was 63 ms.
- **A link to /dev/stdout is refused** for `--log` or `--states` when standard output is a terminal or a
  socket, though it works for a pipe or a file, and /dev/fd/1 works for all four.

## 2027-01-07, at efc9947
A second review of the same code, in places that the first left out. I tried files, pipes and terminals
that the wrapper has no right to open, closed standard streams, few descriptors, job control and a
terminal that hangs up. I tried services that leave workers behind, filter their own output, prompt, or
signal their parent or group, and I compared a service's environment and limits with and without the
wrapper. I also tried odd table text, the longest limits, log rotation, a reader that restarts, 2 GB of
output, and a steady stream of lines, in which memory stayed flat.

I found four bugs. I didn't run as another user: `$plain` takes away root's special rights, so that
permissions apply. The commands are for bash, as root, with `$run` as above and
`plain="setpriv --bounding-set=-all --inh-caps=-all"`.

### 1. A stop waits without limit when the output is another user's terminal that isn't being read
This stands in for a service that's started by `su -c` from an ssh session, which then freezes:

    python3 - $plain $run --log log sh -c 'trap "exit 0" WINCH; echo accepting connections
      while :; do echo a request was served; done' <<'END'
    import os, pty, subprocess, sys, time
    _, terminal = pty.openpty(); os.fchown(terminal, 12345, 12345)
    w = subprocess.Popen(sys.argv[1:], stdout=terminal); time.sleep(1); w.terminate()
    time.sleep(25); print(w.poll()); w.kill()
    END

- **Right:** WINCH is sent at once, and the wrapper exits with 0 within 12 s of TERM, as it does without
  the `fchown`. A stop never waits beyond its limit, whoever reads the output (SPEC.md, and rule 4 in
  NOTES.md). NOTES.md only makes an exception for standard error, and this is standard output.
- **Seen,** in every run: it prints `None`. 25 s after TERM, with `stop-limit 10s`, the service has been
  neither sent WINCH nor killed, and killing the wrapper loses the log. A few hundred lines a second do
  it too. Another user's pipe is fine, and so is a terminal that's the wrapper's controlling one.

### 2. A service that has exited still times out, and is still "reloaded", while its workers are killed
    { cat example/old-service.table; echo 'timeout starting 5s stop WINCH'; } > t
    tmp/main run --table t sh -c 'python3 -c "import time; x = b\"x\" * (3 << 30); time.sleep(30)" &
      sleep 4.9; exit 3'

- **Right:** exit code 3 and no timeout, as with a small worker. The service ended about 85 ms before its
  time was up, and a timeout never fires once it has ended (rule 7).
- **Seen,** in 6 runs of 6: exit code 124, and "starting timed out at 5.001s: sent WINCH". Likewise, a HUP
  that came 0.1 s after a ready service had exited was logged as "delivered as HUP", and `--states` got
  `reloading`. A service that obeyed a stop in 0.85 s of its 1 s was logged with "the stop limit ran out".
  This lasts as long as the workers take to die: about 0.1 s for 1 GB, 0.2 s for 3 GB, and 25 ms for 300
  small ones.

### 3. A named pipe that the wrapper may not write isn't refused
    mkfifo -m 444 f; $plain $run --log f echo started

- **Right:** exit code 2 and no service, as for a read-only file. NOTES.md says that a `--log` or
  `--states` that can't be written is refused before the service starts.
- **Seen:** the service runs, and "access is denied" only comes when it has ended, with exit code 125.
  With `--states f`, no state is reported, and nothing says so until the closing log.

### 4. `--log /dev/null` fails if standard output or standard error is closed
    $run --log /dev/null true 2>&-

- **Right:** exit code 0, as with `2>/dev/null`. The log can be written, and nothing else was printed.
- **Seen:** 125 in place of the service's code, and the same with `>&-`. With `--states /dev/null >&-`,
  the log says "some states couldn't be reported".

### For the owner to decide
- **A service that filters its own output can lose its last words.** The script began with `exec > >(while
  read l; do echo "$(date +%T) $l"; done)`, and later printed 50 lines and a fatal error, and exited. All 51
  arrive without the wrapper. With it none did, since the filter is killed as a leftover. The log says that
  processes were killed, but not that output was lost. Should leftovers get a moment to finish?
- **A comment after a phrase can become part of it.** `starting -> ready "accepting connections"  # v1 says
  "listening"` passes `check` with "no gaps", but the phrase runs to the last quote. The service was never
  ready, and a HUP was never delivered. `"one" | "other"` passes too. Other trailing comments are refused.
- **A service that prompts on /dev/tty, as for a key's passphrase, hangs.** It shows its prompt, never gets
  the answer, and stays `starting`. Nothing says why.
- **Two wrapped services on one pipe tear each other's lines.** Of 40,000 short lines, each in one write,
  up to 41 were mixed with the other service's. None was without the wrappers, or with `>>` to a file.
- **`kill -9 $(pidof /path/to/sigtrans)` leaves the service's workers running,** though NOTES.md says that
  they die with the wrapper. That `pidof` also lists a helper process. When only the helper was killed, the
  service died, and the wrapper stayed until the workers had ended by themselves.
- **systemd's `LISTEN_PID` and `WATCHDOG_PID` still name the wrapper,** so a service that checks them would
  ignore its sockets and its watchdog. I saw the variables, but didn't run systemd.
- **A talkative service costs the wrapper most of a core.** With a short line every 50 µs it used over 90%
  of one, in the `stet build` program. An idle service costs nothing.
