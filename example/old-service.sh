#!/bin/sh
# A stand-in for an older service. It dies of HUP or TERM during startup, and it stops gracefully
# only at WINCH. Its argument is how many seconds it takes to start, or to reload.
set -e
delay=${1:-2}

echo "warming up"
sleep "$delay"

trap 'echo "reloading"; sleep "$delay"; echo "configuration loaded"' HUP
trap 'echo "logs reopened"' USR2
trap 'echo "shutting down"; exit 0' WINCH
echo "accepting connections"

while true; do sleep 0.1; done
