#!/bin/sh
# Tries the built program, $PROGRAM, on a real disk. It runs in an empty folder.
set -eu

export DISPATCH_DATA=library/dispatch
"$PROGRAM" --help | grep -q usage
"$PROGRAM" init
test -f library/dispatch/ledger
"$PROGRAM" init 2>&1 | grep -q "there's a ledger already"
"$PROGRAM" show ada 2>&1 | grep -q "no orders for ada"

# A file is in the way of the ledger's folder.
echo "a file" > data
status=0
DISPATCH_DATA=data "$PROGRAM" init 2> error || status=$?
test "$status" = 3
grep -q folder error
