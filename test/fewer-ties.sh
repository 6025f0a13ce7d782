#!/bin/sh
# Plans the example party with the built program, $PROGRAM, to see that tuning saves enough prizes.
set -e
examples=$(dirname "$0")/../examples

# Takes a folder, the share of the untuned cards' shared prizes that may be left, and any options.
expect_at_most() {
  folder=$1 share=$2
  shift 2
  "$PROGRAM" plan "$examples/block-party.txt" "$folder" "$@" > report
  cat report
  awk -v share="$share" '/^Shared prizes/ { is_enough = $3 <= share * $9 } END { exit !is_enough }' report
}

expect_at_most full-effort 0.8
expect_at_most low-effort 0.9 --passes 9 --games 30000
