#!/bin/sh
# Fails unless the built program, $PROGRAM, explains README's example in under a second. It isn't in
# test/, where a script may be given a build that isn't optimized.
set -eu
timeout 1 "$PROGRAM" "$(dirname "$0")/../examples/checkout.json" --why
