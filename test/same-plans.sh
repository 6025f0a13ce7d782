#!/bin/sh
# A party and a seed always give the same cards, so no change for speed may alter a byte of a plan.
# A party's checksums are of plan.json, of the report with the cards, and of the caller's page.
set -e
examples=$(dirname "$0")/../examples

compare() {
  what=$1 expected=$2
  shift 2
  found=$(cat "$@" | cksum)
  [ "${found% *}" = "$expected" ] || { echo "$what has changed: $found"; failed=1; }
}

check() {
  name=$1 plan=$2 printout=$3 caller=$4
  shift 4
  "$PROGRAM" plan "$name.txt" "$name" "$@" > "$name.report"
  compare "$name's plan" "$plan" "$name/plan.json"
  compare "$name's printout" "$printout" "$name.report" "$name/cards.html"
  compare "$name's caller's page" "$caller" "$name/caller.html"
}

# Takes a name, and the party's lines apart from its time and its prizes.
party() {
  name=$1
  shift
  printf '%s\n' 'minutes: 65535' 'prize: a' 'prize: b' 'prize: c' 'prize: d' "$@" > "$name.txt"
}

cp "$examples/block-party.txt" "$examples/animals.txt" .
check block-party 2509309159 2999433844 3643955674 --passes 3 --games 20000
check animals 2214021949 1909867023 1254049792 --passes 6 --games 9001 --seed -7

# These three are the load that the program was tuned on, at the full effort.
cp block-party.txt load-200.txt
sed 's/^players: .*/players: 1000/' block-party.txt > load-1000.txt
{
  printf '%s\n' 'title: Animal Bingo' 'players: 200' 'minutes: 60'
  grep '^prize' block-party.txt
  grep '^picture' animals.txt
} > load-pictures.txt
check load-200 2133300009 3018857506 1986796571
check load-1000 2966438623 3633523543 2654706003
check load-pictures 2228359766 3128925608 567300610

party crowd 'players: 3000' 'numbers: 75 by column'
check crowd 3327290511 1548518201 3203045354 --passes 3 --games 3000

party alone 'players: 1' 'numbers: 1' 'grid: 1x1'
check alone 2519119377 887388184 126558316 --passes 3 --games 1000

party crowded 'players: 700' 'numbers: 8' 'grid: 3x3'
check crowded 65573626 417685560 1749295098 --passes 3 --games 3000

party wide 'players: 90' 'numbers: 90 by column' 'grid: 3x9'
check wide 182018563 3708522511 255242267 --passes 3 --games 5000

party large-cards 'players: 20' 'numbers: 128' 'grid: 11x11'
check large-cards 2410235087 208233483 471846999 --passes 3 --games 2000

party many-numbers 'players: 60' 'numbers: 2000' 'grid: 4x4'
check many-numbers 574141923 2282369996 955157994 --passes 3 --games 700

[ -z "$failed" ]
