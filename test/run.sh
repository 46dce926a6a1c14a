#!/bin/sh
# Runs the example behind the built program, $PROGRAM. It starts in an empty folder.
set -eu
example=$(dirname "$0")/../example

# wait_for TEXT: waits up to twenty seconds for the service to print it.
wait_for() {
  for _ in $(seq 400); do
    if grep -qs "$1" out; then return; fi
    sleep 0.05
  done
  echo "the service never printed: $1"
  exit 1
}

"$PROGRAM" check "$example/old-service.table" | grep -q 'no gaps'

# nohup makes the wrapper start with HUP ignored, and it has to get its reloads all the same.
nohup "$PROGRAM" run --table "$example/old-service.table" "$example/old-service.sh" 3 > out 2> log &
wrapper=$!
trap 'kill -KILL $wrapper 2> /dev/null || true' EXIT

wait_for 'warming up'
for _ in 1 2 3; do
  kill -HUP $wrapper
  sleep 0.2
done
wait_for 'configuration loaded'
kill -TERM $wrapper
wait $wrapper
trap - EXIT

diff - out <<'END'
warming up
accepting connections
reloading
configuration loaded
shutting down
END
grep -q '4 received: 2 delivered, 2 merged, 0 dropped' log
grep -q 'the service exited with code 0' log
