#!/bin/sh
# A party and a seed always give the same cards, so no change for speed may alter a byte of a plan.
# Each checksum is of all that the program prints and writes.
set -e
examples=$(dirname "$0")/../examples

check() {
  name=$1 expected=$2
  shift 2
  "$PROGRAM" plan "$name.txt" "$name" "$@" > "$name.report"
  found=$(cat "$name.report" "$name/plan.json" "$name/cards.html" "$name/caller.html" | cksum)
  [ "${found% *}" = "$expected" ] || { echo "$name has changed: $found"; failed=1; }
}

# Takes a name, and the party's lines apart from its time and its prizes.
party() {
  name=$1
  shift
  printf '%s\n' 'minutes: 65535' 'prize: a' 'prize: b' 'prize: c' 'prize: d' "$@" > "$name.txt"
}

cp "$examples/block-party.txt" "$examples/animals.txt" .
check block-party 1103023770 --passes 3 --games 20000
check animals 3668159908 --passes 6 --games 9001 --seed -7

# These three are the load that the program was tuned on, at the full effort.
cp block-party.txt load-200.txt
sed 's/^players: .*/players: 1000/' block-party.txt > load-1000.txt
{
  printf '%s\n' 'title: Animal Bingo' 'players: 200' 'minutes: 60'
  grep '^prize' block-party.txt
  grep '^picture' animals.txt
} > load-pictures.txt
check load-200 759888863
check load-1000 4274038350
check load-pictures 2463848185

party crowd 'players: 3000' 'numbers: 75 by column'
check crowd 3072079579 --passes 3 --games 3000

party alone 'players: 1' 'numbers: 1' 'grid: 1x1'
check alone 313540196 --passes 3 --games 1000

party crowded 'players: 700' 'numbers: 8' 'grid: 3x3'
check crowded 246033802 --passes 3 --games 3000

party wide 'players: 90' 'numbers: 90 by column' 'grid: 3x9'
check wide 553727057 --passes 3 --games 5000

party large-cards 'players: 20' 'numbers: 128' 'grid: 11x11'
check large-cards 868364320 --passes 3 --games 2000

party many-numbers 'players: 60' 'numbers: 2000' 'grid: 4x4'
check many-numbers 895694094 --passes 3 --games 700

[ -z "$failed" ]
