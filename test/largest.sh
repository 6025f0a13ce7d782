#!/bin/sh
# Plans the most players and the most symbols that a party may have, with the built program,
# $PROGRAM, and checks claims and plays a round by what was saved.
set -e

# Takes the exit code that `check` should give, and then its arguments.
check() {
  expected=$1 found=0
  shift
  "$PROGRAM" check "$@" > verdict 2>&1 || found=$?
  [ "$found" = "$expected" ] || { echo "check $* gave $found:"; head -c 500 verdict; exit 1; }
}

plan() {
  name=$1
  shift
  printf '%s\n' 'minutes: 65535' 'prize: a' 'pattern: blackout' "$@" > "$name.txt"
  "$PROGRAM" plan "$name.txt" "$name" --passes 1 --games 50 > /dev/null
}

plan crowd 'players: 65535' 'numbers: 75 by column'
seq 75 > calls
check 1 crowd --round 1 --card 65535 1 2 3
check 0 crowd --round 1 --card 65535 --calls calls
[ "$(tail -n 1 verdict)" = "Other cards that have the pattern: $(seq -s ', ' 65534)" ]
check 2 crowd --round 1 --card 65536
code=$(sed -n 's/.*<p>Card 65535-\(....\)<.*/\1/p' crowd/cards.html)
check 0 crowd --round 1 --card "65535-$code" --calls calls
check 2 crowd --round 1 --card "65534-$code" --calls calls

"$PROGRAM" call crowd --round 1 $(seq 74) > /dev/null
[ "$("$PROGRAM" call crowd --round 1)" = "Call 75: O75" ]
check 0 crowd --round 1 --card "65535-$code"
"$PROGRAM" award crowd --round 1 $(sed -n 's/.*<p>Card \([^<]*\)<.*/\1/p' crowd/cards.html) > awarded
[ "$(sed -n 65535p awarded)" = "$(tail -n 1 verdict)" ]
[ "$("$PROGRAM" calls crowd --round 1 | sed -n 76p)" = "$(tail -n 1 awarded)" ]

# A correction after an award looks at every winner. Here, thousands share who need the 74.
rm crowd/round-1.json
"$PROGRAM" call crowd --round 1 $(seq 74) > /dev/null
"$PROGRAM" award crowd --round 1 $(sed -n 's/^Card \([0-9]*\) .* call 74 .*/\1/p' awarded) > /dev/null
"$PROGRAM" correct crowd --round 1 --call 74 75 2>&1 | grep -q 'would lack the pattern'

# The card rules are checked to the end of the file. This makes the last card a copy of the first.
python3 - <<'END'
import json
plan = json.load(open("crowd/plan.json"))
plan["cards"][-1] = plan["cards"][0]
json.dump(plan, open("crowd/plan.json", "w"))
END
check 2 crowd --round 1 --card 2
grep -q 'two of its cards are the same' verdict

plan symbols 'players: 3' 'numbers: 65535' 'seconds per call: 1'
seq 65535 > calls
check 1 symbols --round 1 --card 3 65535
check 0 symbols --round 1 --card 3 --calls calls

"$PROGRAM" call symbols --round 1 $(seq 65534) > /dev/null
[ "$("$PROGRAM" correct symbols --round 1 --call 65534 65535)" = "Call 65534: 65535 (was 65534)" ]
"$PROGRAM" correct symbols --round 1 --call 65534 65534 > /dev/null
[ "$("$PROGRAM" call symbols --round 1)" = "Call 65535: 65535" ]
check 0 symbols --round 1 --card 3
"$PROGRAM" award symbols --round 1 3 > /dev/null
[ "$("$PROGRAM" calls symbols --round 1 | sed -n 65536p)" = "a goes to card 3." ]
[ "$("$PROGRAM" calls symbols --round 1 | sed -n 65534p)" = "Call 65534: 65534 (was 65534, 65535)" ]
