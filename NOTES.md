# Notes

## Open questions about the spec
None.

## Rules that must always hold
1. My service is never told to reload unless it's ready. Nor is it once the wrapper has read a phrase
   that takes it out of ready, even on an unfinished line, until it's ready again. A `ready` timeout
   is my word that it's ready.
2. A held reload is delivered once when the service is known to be ready, however many were merged
   into it, and wherever its output was cut into pieces. It waits while an unfinished line has a phrase
   that would end it.
3. Once I ask for a stop, no reload is delivered, not even one that was already held, and the stop never
   waits beyond its limit. That's so whatever the service does, whoever owns or reads its output or its
   errors, and whatever an unfinished line or a timeout says.
4. Every signal that was observed is in the closing log once, as delivered, merged or dropped, and
   "delivered" means that it was really sent.
5. A table with a gap never starts my service.
6. A timeout never fires early, or once my service has printed a whole line that takes it out of that
   state. One that's due fires once, and is in the closing log once. It only waits for the lines and
   signals that have already arrived, and for a reader that has left 16 MiB unread.
7. Once my service has ended, no timeout fires, and neither the log nor the exit code reports a later
   delivery or timeout, however long its workers take to die.
8. The `--states` file shows only states that the wrapper entered, each entry once and in order.
9. No line of the log or of the states is lost unless I'm told so, or wiped it myself.

## Other rules
- Phrases are case-sensitive, and a line may be of any length. Only a line that finds the service ready
  when it ends can change the state twice.
- Held signals leave oldest first. Those behind a reload wait until it has been sent and the service is
  ready again, even if that reload is itself waiting for an unfinished line or an unread stream.
- Both stop limits count from the first stop request, which may be a `stop` timeout. `stop-wait` limits
  how long it's held, and `stop-limit` how long the service may take to obey it.
- A `stop` timeout whose signal the system won't send leaves the state as it was. It's still a stop
  request, and the exit code is still 124.
- A timeout is logged at the time that it fired, and after a signal that arrived at the same time.
- If a stop cancels a held signal #N, those that merged into it stay "merged into #N", and #N is logged
  as dropped.
- After a stop request, nothing but a stop is held. A `send` cell still applies.
- If the service begins to stop while signals are held, a held stop is merged and the rest are dropped.
  A service that stops by itself has no limit until a stop is requested, or `timeout stopping` fires.
- Signals go to the service's own process, and not to its group. One that the system won't send is
  logged as dropped.
- When the service ends, the processes that it left behind are killed. If the wrapper is killed, so
  are they and the service, and there's no log. But if the wrapper's helper process is killed with it,
  the workers run on.
- If those are still dying 2 s after the stop limit, the service's exit code can't be learned. The log
  says so, and the wrapper exits with 137.
- Quick repeats of a signal, even a real-time one, may be observed as one. Signals that arrive together
  may be logged in either order. Those that arrive while the log is written aren't observed.
- Some signals are never observed and can't have a row. CHLD, PIPE, URG and XFSZ are ignored. STOP, TTIN
  and TTOU suspend the wrapper, and no limit or timeout is enforced until it's continued, though their
  time runs on. KILL, ABRT, STKFLT, the faults, and 32 and 33 kill it. HUP is observed even under
  nohup.
- Signals are caught from when the table has been read. Until then they have their usual effect, so
  Ctrl-C ends the wait for a table that comes through a pipe.
- The log is only written when the run closes. Until then it takes about 32 bytes of memory a signal,
  and about 240 while it's written.
- A `--log` or `--states` that can't be written is refused before the service starts, unless it's a
  pipe. A pipe isn't tried then, so one that may not be written, or has no reader yet, is accepted. So
  is a file that's locked, without a wait.
- The service gets the wrapper's environment, except for variables whose names begin with STET_.
- The service gets the wrapper's input, unless that's a terminal. Its output and errors pass through
  unchanged. If the wrapper's own two lead to one place, as on a terminal or after `2>&1`, the service
  gets one pipe for both, so they count as one stream and keep their order. Streams that go to
  different places stay apart.
- A reader that's 256 KiB behind holds up the service, but no signal or limit. When a signal arrives
  or is held, a timeout is counting, or the other stream has a phrase, the wrapper reads on, and keeps
  up to about 16 MiB of each stream. A `stop` timeout no longer counts after a stop request.
- With 16 MiB of a stream unread, the service isn't known to be ready, so a reload waits until the
  reader moves. So does a timeout, and the service gets no extra time for having been held up. Other
  signals go by the last state heard.
- The wrapper waits at most 2 s past the stop limit for its output to be read, and 2 s more for the
  log. If no stop was requested, it waits for the output without a limit, and for the log as long as
  the stop limit and 2 s.
- If output is lost, the service runs on and the log says so. If that's because standard output failed,
  as on a full disk, an exit code of 0 becomes 101.
- If the `--log` file can't be written in the end, the log goes to standard error, with exit code 125.
  A file that's locked, or a stream such as /dev/stdout that isn't read, gets half of the log's time.
- A `--states` file that's locked, has no reader yet or isn't being read holds up neither the service
  nor a signal or a limit. Its lines keep their times, and wait in memory at about 16 bytes each, however
  many there are.
- When the run closes, those lines get the first half of the log's time, and the log gets what they
  leave. Any that are still waiting then count as not written. Signals are observed until then.
- `ended` comes once the service's output has been passed on or given up on, so it can be later than
  the service's exit. A held stop that's sent at `stop-wait` isn't "after a timeout".
- A `--states` line that's lost may leave its first part on a terminal, a socket or a failing disk. One
  that's lost on standard output doesn't make the exit code 101.
- Emptying or removing the `--log` file isn't a failure either. A line that's being written at that
  moment may be wiped with the rest, unless the wipe is done under the file's lock (flock).
- A `--states` pipe stays open until the log has been written, so one reader can take both.
