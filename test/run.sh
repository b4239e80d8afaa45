#!/bin/sh
# Checks that the built program, $PROGRAM, explains itself and refuses a wrong command line.
set -e

"$PROGRAM" --help | grep -q usage

code=0
"$PROGRAM" --no-such-option 2> err || code=$?
test "$code" = 2
