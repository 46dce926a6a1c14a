# Notes

## Open questions about the spec
None.

## Rules that must always hold
1. My service is never told to reload unless it's ready. Nor is it once the wrapper has read a phrase
   that takes it out of ready, even on an unfinished line, until it's ready again. A `ready` timeout
   is my word that it's ready.
2. A held reload is delivered once when the service is known to be ready, however many were merged
   into it, and wherever its output was cut into pieces. It waits while an unfinished line has a phrase
   that would end it.
3. Once I ask for a stop, no reload is delivered, not even one that was already held, and the stop never
   waits beyond its limit. That's so whatever the service does, whoever owns or reads its output or its
   errors, and whatever an unfinished line or a timeout says.
4. Every signal that was observed is in the closing log once, as delivered, merged or dropped, and
   "delivered" means that it was really sent.
5. A table with a gap never starts my service.
6. A timeout never fires early, or once my service has printed a whole line that takes it out of that
   state. One that's due fires once, and is in the closing log once. It only waits for the lines and
   signals that have already arrived, and for a reader that has left 16 MiB unread.
7. Once my service has ended, no timeout fires, and neither the log nor the exit code reports a later
   delivery or timeout, however long its workers take to die.
8. The `--states` file shows only states that the wrapper entered, each entry once and in order.
9. No line of the log or of the states is lost unless I'm told so, or wiped it myself.

## Other rules
### Phrases
- Phrases are case-sensitive, and a line may be of any length. A stream that closes ends its last line.
- If a line takes a ready service to reloading or starting, the text after the last occurrence of the
  winning phrase is judged once more, in the new state. So "rereading... configuration loaded" can begin a
  reload and end it. No other line changes the state twice, and none does so three times.
- A reload waits while an unfinished line, on either stream, has a phrase that leads out of ready, or from
  reloading to ready, even if the line never ends. It merges and is canceled like any held reload. Other
  signals go by the last state heard, as they do with 16 MiB of a stream unread.

### Signals
- Held signals leave oldest first. Those behind a reload wait until it has been sent and the service is
  ready again, even if that reload is itself waiting for an unfinished line or an unread stream.
- If a stop cancels a held signal #N, those that merged into it stay "merged into #N", and #N is logged
  as dropped.
- After a stop request, nothing but a stop is held. A `send` cell still applies.
- If the service begins to stop while signals are held, a held stop is merged and the rest are dropped.
  A service that stops by itself has no limit until a stop is requested, or `timeout stopping` fires.
- Signals go to the service's own process, and not to its group. One that the system won't send is
  logged as dropped.
- Quick repeats of a signal, even a real-time one, may be observed as one. Signals that arrive together
  may be logged in either order. Those that arrive while the log is written aren't observed.
- Some signals are never observed and can't have a row. CHLD, PIPE, URG and XFSZ are ignored. STOP, TTIN
  and TTOU suspend the wrapper, and no limit or timeout is enforced until it's continued, though their
  time runs on. KILL, ABRT, STKFLT, the faults, and 32 and 33 kill it. HUP is observed even under
  nohup.
- Signals are caught from when the table has been read. Until then they have their usual effect, so
  Ctrl-C ends the wait for a table that comes through a pipe.

### Timeouts
- A state's time starts when the wrapper hears its line. An unfinished line neither starts nor delays a
  timeout, and the service gets no extra time for having been held up by a reader.
- A `ready` timeout still fires after a stop request, and so releases a held stop.
- A `stop` timeout whose signal the system won't send leaves the state as it was. It's still a stop
  request, the exit code is still 124, and its line in the log ends as in "couldn't send WINCH".
- A timeout is logged at the time that it fired, as in "starting timed out at 30.001s: sent WINCH" or
  "…: taken as ready". Its line has no number, isn't in the totals, and follows a signal of the same time.

### The service's process and streams
- The service gets the wrapper's environment, except for variables whose names begin with STET_. It gets
  the wrapper's input, unless that's a terminal.
- If the wrapper's output and errors lead to one place, as on a terminal or after `2>&1`, the service gets
  one pipe for both, so they count as one stream and keep their order. Otherwise they stay apart.
- The wrapper reads on past a slow reader, and keeps up to about 16 MiB of each stream, when a signal
  arrives or is held, a timeout is counting, or the other stream has a phrase.
- If output is lost, the service runs on and the log says so.
- The service's own process has ended once the system has freed its memory. From then on signals are
  dropped and `stop-limit` no longer runs out, but its last lines are still heard.
- When the service ends, the processes that it left behind are killed. If the wrapper is killed, so are
  they and the service, unless its helper process is killed with it.
- If those are still dying 2 s after the stop limit, the service's exit code can't be learned. The log
  says so, and the wrapper exits with 137.
- The wrapper waits at most 2 s past the stop limit for its output to be read, and 2 s more for the
  log. If no stop was requested, it waits for the output without a limit, and for the log as long as
  the stop limit and 2 s.
- A TERM ends the wait for the runtime's notice at the exit within a few seconds, unless the errors go to a
  terminal that the wrapper can't open, and that has room for just a part of the notice.

### The log and the states
- A `--log` or `--states` that's the table's file is refused before the service starts. So is one that
  can't be written, unless it's a pipe, which isn't tried then. A locked file is accepted without a wait.
- Each descriptor that the wrapper inherits for writing to either file is switched to append, and stays
  that way after the run. If the system won't allow the switch, the run is refused.
- Emptying or removing either file isn't a failure. Later lines go to the file that has its name, which is
  made again if it's gone. A line that's being written at that moment may be wiped with the rest, unless
  the wipe is done under the file's lock (flock).
- The two may share a file. A `--states` pipe stays open until the log has been written, so one reader can
  take both.
- The log is only written when the run closes. Until then it takes about 32 bytes of memory a signal,
  and about 240 while it's written.
- If the `--log` file can't be written in the end, the log goes to standard error. A file that's locked, or
  a stream such as /dev/stdout that isn't read, gets half of the log's time.
- A `--states` file that's locked, has no reader yet or isn't being read holds up nothing while the service
  runs. Its lines keep their times, and wait in memory at about 16 bytes each, however many there are.
- When the run closes, those lines get the first half of the log's time, and the log gets what they
  leave. Any that are still waiting then count as not written. Signals are observed until then.
- "after a timeout" only marks a state that a timeout led to directly, and so not a held stop that's sent
  at `stop-wait`.
- A `--states` line that's lost may leave its first part on a terminal, a socket or a failing disk. The
  log's notice of the loss comes just before its last line.
