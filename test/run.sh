#!/bin/sh
# Runs each command of the built program, $PROGRAM, in an empty folder.
set -eu

"$PROGRAM" book init 2027-01
test "$("$PROGRAM" book status)" = '2027-01 open, 0 complete imports'
