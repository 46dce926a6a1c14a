# Reviews

## 2027-01-07, at f4a889c
I read the code and ran the built program with real processes. I tried the ticket's cases 2 to 4, and
runs like its cases 1 and 5 to 7. I put `--states` and `--log` on files, links, pipes, sockets, terminals
and busy shared streams, and on a file that was full, emptied, removed, renamed or shared by 40 wrappers.
I also tried one wrapper inside another, ignored and blocked signals, floods of signals, a service ended
by each fatal signal, odd arguments, limits of centuries, and a slow disk.

I found three bugs. None is in how signals are held, merged or delivered. The commands are for bash,
after `stet build` and `run="tmp/main run --table example/old-service.table"`.

### 1. Emptying the `--states` file just after reading a line ends the reporting for good
A deploy script waits for `ready`, and clears the file so that the next `ready` will be its reload's:

    : > s
    $run --log log --states s example/old-service.sh 0.3 & w=$!
    grep -q ready < <(timeout 2 tail -n +1 -f s); : > s
    kill -HUP $w; sleep 1; kill -TERM $w; wait $w; cat s log

- **Right:** `s` has reloading, ready, stopping and ended. Reporting only stops if a line can't be
  written, but the script has read every line so far, and the file can still be written. That's also
  what happens if the script empties it 5 ms later.
- **Seen,** in 12 runs of 15 like this: `s` stays empty, so a script that waits for the reload would
  hang. The only notice is "some states couldn't be reported", once the service has ended. Removing the
  file at that moment does the same, and prints two warnings about `Disk.unlink` and `Disk.close`.
  Renaming it is harmless.

### 2. States and the log are silently overwritten in a file that's given as /dev/fd/N
    $run --states /dev/fd/3 sh -c 'sleep 0.2; echo "a line that the service wrote itself" >&3' 3> s
    { $run --log /dev/fd/3 true; echo "deploy finished" >&3; } 3> l

- **Right:** each file has all of the wrapper's lines and the other line, as it does with /dev/stdout in
  place of descriptor 3. On a shared stream a line may fall inside another, but none may be missing
  unless the closing log says so (rule 11 in NOTES.md).
- **Seen:** `s` has the service's line and `ended`, but no `starting`, and the log reports no loss. `l`
  has "deploy finished" and then "g log of the run that began…". Both runs exit with 0.

### 3. A signal just as the wrapper exits replaces the service's exit code
    $run --log log sh -c 'sleep 0.2; exit 3' & w=$!
    sleep 0.1; while kill -USR1 $w 2>/dev/null; do :; done; wait $w

- **Right:** 3, since the exit code is the service's, and USR1 has a row in the table.
- **Seen,** in 20 runs of 20: USR1 kills the wrapper, so the shell reports 138, while the log says "the
  service exited with code 3". The moment is brief: with USR1 every 0.2 ms it took 2 runs of 25, and TERM
  and HUP at that rate never did it.

### For the owner to decide
These follow README.md or NOTES.md, or look deliberate, but could hurt. I saw each with the example's
table and any line named.
- **A dead service can stay `ready` in FILE.** The service printed 200 KB to a stalled reader and exited
  at once. FILE still ended with `ready` 5 s later, and a HUP was dropped with no sign there. `ended` only
  came 12 s after a TERM. Should `ended` wait for the reader?
- **A killed wrapper leaves FILE at `ready` too.** After KILL or ABRT there's no `ended` and no log, so a
  script that follows FILE needs its own time limit.
- **A reload can follow "shutting down" on the same line.** With a HUP held, a starting service printed
  "accepting connections; shutting down". It was sent the HUP and died of it, since only a ready
  service's line is judged twice. It also died of a HUP that came after the half phrase "shutting d".
- **One look-alike line costs the graceful stop.** After "worker 3 shutting down", a HUP was dropped, and
  TERM merged into a stop that wasn't under way. The service never got WINCH, and was killed 10 s later.
- **Phrases on two streams can leave the service reloading for good.** With `ready -> reloading
  "rereading"`, it printed that on its errors, and "configuration loaded" on its output straight after.
  They were heard the other way round, and a later HUP was held until the service ended.
- **Asking for a stop can put off the kill.** In the ticket's case 4, the hung service is killed at 1.5 s.
  With a TERM at 1 s it's killed at 11 s, and the exit code is 137 and not 124.
- **A slow disk makes lines late, and the exit too.** With each sync delayed by 3 s through strace, `ready`
  reached FILE over 5 s late. With `stop-limit 1s`, the wrapper left 11 s after TERM, though the signals
  were on time. Neither README.md nor NOTES.md says that the limits leave out the disk. On a real disk
  under heavy writes, the worst delay was 63 ms.
- **A link to /dev/stdout is refused** for `--log` or `--states` when standard output is a terminal or a
  socket, though it works for a pipe or a file, and /dev/fd/1 works for all four.
