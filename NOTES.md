# Notes

## Open questions
- **When are two cards the same?** Here, when every square matches. Two cards may hold the same
  symbols in different places, because a party with 24 pictures and 24 squares has no other choice.
- **Is a late claim good?** Here it is. The spec accepts a claim whenever the calls complete the
  pattern, so the last call needn't be the one that completed it.

## Rules that must always hold
1. No card shows a symbol twice.
2. No two players get the same card.
3. A claim is accepted exactly when the called symbols complete the round's pattern.
4. The card that's checked is the card that was printed.
5. The tie rates that I'm told come from games that weren't used to tune my cards.
6. The simulated games end as real ones would, on the same call and with the same winners.
7. Every prize gets one round, and the timetable fits in the time that I have.
