#!/bin/sh
# Runs the built program, $PROGRAM, in an empty folder.
set -eu

"$PROGRAM" > out
[ "$(grep -c 'Now serving' out)" = 12 ]
