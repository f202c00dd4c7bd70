#!/bin/sh
# Runs the built program, $PROGRAM, on the load that it's tuned for. To compare two builds:
#   stet profile tmp/old tmp/main --command 'sh bench/load.sh'
set -eu
study="$(dirname "$0")/study.sh"

sh "$study" 6000 1 | "$PROGRAM" - --trials 10000
sh "$study" 6000 3 | "$PROGRAM" - --trials 10000
sh "$study" 6000 | "$PROGRAM" - --trials 10000
sh "$study" 240000 3 | "$PROGRAM" - --trials 200
