#!/bin/sh
# Tries the built program, $PROGRAM, on the example config. It runs in an empty folder.
set -eu

example=$(dirname "$0")/../example
test "$("$PROGRAM" check --config "$example/config")" = "2 of 2 sites loaded"
