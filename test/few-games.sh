#!/bin/sh
# Plans the example party with a small --games, with the built program, $PROGRAM.
set -e
examples=$(dirname "$0")/../examples

# The last round ties least, as near as the report's 4,000 games can tell.
"$PROGRAM" plan "$examples/block-party.txt" party --games 100 > report
awk '/^ +[1-6] / { ties[$1] = $(NF - 1) + 0 }
  END { for (round = 1; round < 6; round++) if (!ties[round] || ties[6] > ties[round] + 1.6) exit 1 }' report ||
  { cat report; exit 1; }

sed 's/^minutes: .*/minutes: 25/' "$examples/block-party.txt" > short.txt
"$PROGRAM" plan short.txt short --games 2 2>&1 | grep -q 'needs 30 minutes'
