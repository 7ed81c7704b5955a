#!/bin/sh
# Tries the built program, $PROGRAM, on the example config. It runs in an empty folder.
set -eu

example=$(dirname "$0")/../example
test "$("$PROGRAM" check --config "$example/config")" = "2 of 2 sites loaded"

# Output that can't be written is work that couldn't be done.
mkdir state
for command in check "summary --state state"; do
  code=0
  "$PROGRAM" $command --config "$example/config" > /dev/full || code=$?
  test "$code" = 2
done
