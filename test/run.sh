#!/bin/sh
# Tests the built program, $PROGRAM, on the example. It runs in an empty folder.
set -eu
example=$(dirname "$0")/../example

"$PROGRAM" check "$example/old-service.table" | grep -q 'no gaps'
