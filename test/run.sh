#!/bin/sh
# Runs the built program, $PROGRAM, on real files. It starts in an empty folder.
set -eu

"$PROGRAM" camp init
"$PROGRAM" camp add-bed attic
"$PROGRAM" camp add-guest Åsa attic
"$PROGRAM" camp guests > out
printf 'Åsa\tplaced\tattic\tattic\n' | diff - out
