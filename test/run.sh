#!/bin/sh
# Plans the example party with the built program, $PROGRAM, in fewer games than full-size.sh.
set -e
examples=$(dirname "$0")/../examples

"$PROGRAM" plan "$examples/block-party.txt" party --passes 9 --games 30000 > report
cat report

# Even this much tuning has to save a tenth of the shared prizes.
awk '/^Shared prizes/ { saved = $3 <= 0.9 * $9 } END { exit !saved }' report
