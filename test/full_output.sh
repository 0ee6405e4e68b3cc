#!/bin/sh
# Gives the built program an output that's full, which has to exit with 3.
set -eu
example=$(dirname "$0")/../example
if [ ! -w /dev/full ]; then
  echo "There's no device that's always full." > "$SKIP_FILE"
  exit 0
fi

status=0
"$PROGRAM" "$example/contract.json" "$example/schedule.json" "$example/delivery.json" \
  > /dev/full 2> message || status=$?
test "$status" -eq 3
grep '^rebate: the output is incomplete' message
