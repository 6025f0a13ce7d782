# Notes

## Rules that must always hold
1. No card in a new plan shows a symbol twice, however it's spelled, or a second FREE.
2. No two players get the same card.
3. A claim is accepted exactly when the called symbols complete the round's pattern.
4. The card that's checked is the card that was printed. Its code is always accepted by the plan
   that it was printed from, and a claim with any other code is never judged.
5. The tie rates that I'm told come from at least 4,000 games that had no part in tuning or
   choosing my cards.
6. The simulated games end as real ones would, on the same call and with the same winners.
7. Every prize gets one round, and the timetable fits in the time that I have.
8. Tuning never makes two cards need the same calls for a round.
9. No symbol is called twice in a round, though an older record may have one with two hyphens.
10. A call, a correction or an award that has been shown is never lost, even after a crash or with
    two terminals at once.
11. A prize is awarded once, and only to cards that the recorded calls complete.
12. A correction changes no other call and no call's number, and `calls` always shows all that the
    call was before, oldest first.
13. Plans and records that I already have still open, and their printed codes are still accepted.

## Other rules

### The party file
- Numbers in a party file go up to 65,535, and so does the count of symbols.
- A party is refused if its symbols can't make a different card for each player, or if a pattern
  would win before the first call.
- Two symbols can't share a name or a picture, even in two files with the same bytes. A name that's
  listed twice, in any spelling, is refused at the later line.
- The ban on "free" beside a free center covers any spelling of it, and a picture that is that word,
  as in `picture: FREE gift`.
- A picture is a file if a word on its line has a picture's extension, and the file's name runs to
  the end of that word. With no known extension, the line is refused as a file that browsers may not
  show if its first word has an ASCII letter or digit, and it has a dot followed by an ASCII letter.
- If a party names no patterns, those that are the same on its grid count as one, under the first
  name in README.md's list.

### Planning
- Two cards are the same only when every square matches, so two may hold the same symbols in
  different places. A blackout that everybody wins at once is still planned if it's the only
  pattern.
- A round is given the time in which nine in ten of its games end, measured when the patterns are
  chosen. If even the quickest pattern doesn't fit, the plan is refused, with the minutes it needs.
- The patterns are those that share the fewest prizes, even if the party then ends early. For
  variety, each earlier round with the same pattern counts against a round as ten more points of tie
  rate would.
- Rounds go from the pattern that ties most to the one that ties least, so the biggest prize is the
  safest.
- Tuning counts only ties, and every round the same, so it may make some cards luckier than others.
  The report gives the luckiest card and the unluckiest.
- The games that order the rounds also decide whether the untuned cards are saved, and then the
  report says "0 swaps". With the default effort, the saved cards tie at most half a point more than
  the untuned ones, averaged over the rounds. One round may be worse by more.
- Patterns are chosen, timed and ordered on `--games` games of each, or 20,000 if that's more, which
  the report's "Tuning played" leaves out. The report plays four times `--games` for each round, or
  4,000 if that's more, and says how many it played.
- In the report, a tie is two or more cards that first have the pattern on the same call, even if
  `award` would settle it. The figures suppose that every card is in play, that nobody misses a
  call, and that each round starts afresh.
- `plan` never writes to a folder that has a plan.json, since its cards may have been printed. In
  any other, it replaces cards.html and caller.html and leaves records alone, but a different
  picture in pictures/ stops the plan.

### The printed pages
- A card's code is four capitals or digits, never 0, 1, I, L or O. It follows from where the rows
  break and from what each square shows, as it's spelled. For a picture file, that's its name and
  its caption, and not its contents.
- A word or a caption gets the largest type that fits, up to the usual size. A line can end after
  any kind of hyphen, even a non-breaking one, though a word of up to six letters is never made to.

### On the day
- A call can be given by its name or by what's on the card, in any case. Every kind of space is the
  same, and a character that prints as nothing doesn't count. Cards, verdicts and records have the
  list's own spelling of the name. A call that's given to `check` twice counts once.
- A late claim is good: the last call needn't be the one that completed the pattern. `check` lists a
  card that won earlier just as it would one that tied.
- Nothing removes a call, and two calls can't trade places. Correcting a call to what it already is,
  in any spelling, changes nothing. Correcting it back to what it once was is listed like any other.
- After a correction, `check` goes by the corrected calls, even if a card that wasn't awarded the
  prize now finishes first.
- `call`, `correct` and `award` wait for each other, and record before they print. So one that was
  cut short, or couldn't print, may still have counted, as `calls` will show.
- A record belongs to one round of one plan: its grid, symbols, cards and all of its rounds, however
  plan.json is laid out. A change to what a record says is damage, and stops only its own round.
- A plan.json that breaks a card rule gives no verdict at all, even on a sound card.
- A record that's refused is reported first, then a prize that's awarded (except by `correct`), and
  then any other mistake. A wrong code comes before an unknown round or call, and so does a code
  with a number that the plan doesn't have. The message never gives the right code.
- An option that's given twice is a mistake, so `check` takes at most one file of calls.

### Older plans and records
- An older plan is still used if it has "free" beside a free center, or lists a name with two kinds
  of apostrophe, quote or hyphen. Such a name is one call, which marks both squares, is drawn no
  more often than any other, and is recorded in the spelling that's listed first. An older record
  that called it with two kinds of hyphen keeps both calls and their numbers. The earlier one marks
  both squares, and either can be corrected.
