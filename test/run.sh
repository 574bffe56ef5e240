#!/bin/sh
# Runs the built program on the example, and checks the exit codes that need a real machine.
set -eu
examples=$(dirname "$0")/../examples

"$PROGRAM" "$examples/shop.json" > report
diff "$examples/shop.txt" report

if [ -w /dev/full ]; then
  code=0
  "$PROGRAM" < "$examples/shop.json" > /dev/full 2> message || code=$?
  [ "$code" = 3 ]
  grep -q 'the output is incomplete' message

  # Lost output outranks a broken test.
  code=0
  sed s/480/0/ "$examples/shop.json" | "$PROGRAM" > /dev/full 2> message || code=$?
  [ "$code" = 3 ]
fi
