#!/bin/sh
# Plans the example party with the full effort, with the built program, $PROGRAM.
set -e
examples=$(dirname "$0")/../examples

"$PROGRAM" plan "$examples/block-party.txt" party > report
cat report

# Tuning has to save at least a fifth of the shared prizes.
awk '/^Shared prizes/ { saved = $3 <= 0.8 * $9 } END { exit !saved }' report
