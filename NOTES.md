# Notes

## Rules that must always hold
1. No card in a new plan shows a symbol twice, whichever hyphens it's spelled with, or a second FREE.
2. No two players get the same card.
3. A claim is accepted exactly when the called symbols complete the round's pattern.
4. The card that's checked is the card that was printed.
5. The tie rates that I'm told come from at least 4,000 games that had no part in tuning or
   choosing my cards.
6. The simulated games end as real ones would, on the same call and with the same winners.
7. Every prize gets one round, and the timetable fits in the time that I have.
8. Tuning never makes two cards need the same calls for a round.
9. A card's printed code is always accepted by the plan that it was printed from, and a claim with
   any other code is never judged.
10. No symbol is called twice in a round, though an older record may have one with two hyphens.
11. A call, a correction or an award that has been shown is never lost, even after a crash or with
    two terminals at once.
12. A prize is awarded once, and only to cards that the recorded calls complete.
13. A correction changes no other call, and no call's number.
14. `calls` always shows what a corrected call was before.
15. Plans and records that I already have still open, and their printed codes are still accepted.

## Other rules
- Two cards are the same only when every square matches, so two may hold the same symbols in
  different places. A blackout that everybody wins at once is still planned if it's the only pattern.
- A late claim is good: the last call needn't be the one that completed the pattern. `check` lists a
  card that won earlier just as it would one that tied.
- The party's time is only a limit. If the patterns that tie least are short, the party ends early.
- Tuning counts only ties, so it may make some cards luckier than others. The report gives the
  luckiest card and the unluckiest.
- If the tuned cards share more prizes than the untuned ones, in the games that order the rounds, the
  untuned ones are saved, and the report says "0 swaps". So with the default effort, the saved cards
  tie at most half a point more, averaged over the rounds. One round may be worse by more.
- In the report, a tie is two or more cards that first have the pattern on the same call, even if
  `award` would settle it. The figures suppose that every card is in play, that nobody misses a
  call, and that each round starts afresh.
- A round is given the time in which nine in ten of its games end, measured when the patterns are
  chosen. If even the quickest pattern doesn't fit, the plan is refused, with the minutes it needs.
- The patterns are those that share the fewest prizes. For variety, each earlier round with the same
  pattern counts against a round as ten more points of tie rate would.
- If a party names no patterns, those that are the same on its grid count as one, under the first
  name in README.md's list.
- Rounds go from the pattern that ties most to the one that ties least, so the biggest prize is the
  safest. Tuning counts every round the same.
- Patterns are chosen, timed and ordered on `--games` games of each, or 20,000 if that's more. The
  report's "Tuning played" leaves those out.
- The report plays four times `--games` for each round, or 4,000 games if that's more, and says how
  many it played.
- `plan` never writes to a folder that has a plan.json, since its cards may have been printed. In
  any other, cards.html and caller.html are replaced, but a different picture in pictures/ stops
  the plan.
- `check` judges no claim at all from a plan.json in which a card repeats a symbol or two cards are
  the same, even on a sound card.
- A card's code is four capitals or digits, never 0, 1, I, L or O. It follows from what each square
  shows, as it's spelled, and from where the rows break. It must stay the same in later versions.
- A code covers a picture file's name and its caption, and not its contents. So renaming a file
  changes the codes, and putting another picture under the same name doesn't.
- A wrong code is reported before an unknown round or call, as is a code with a number that the
  plan doesn't have. The message never gives the right code.
- A call can be given by its name or by what's on the card, in any case. One that's given to
  `check` twice counts once. Two symbols can't share a name or a picture, even in two files with the
  same bytes.
- In a name, every kind of space is the same, and a character that prints as nothing doesn't count.
- In a symbol or a call, ' ‘ ’ and ʼ are one character, " “ and ” are another, and the hyphens -,
  U+2010 to U+2013 and U+2212 are a third. Cards and verdicts keep the list's spelling. A list with
  both spellings is refused at the later line.
- An older plan that lists a name with two kinds of apostrophe, quote or hyphen is still used, though
  a card may show that name twice. It's one call, which marks both squares and is drawn no more often
  than any other. Typed in either spelling, it's recorded in the one that's listed first.
- An older record that called a name with two kinds of hyphen keeps both calls and their numbers. The
  earlier one marks both squares, and either can be corrected.
- Where the center is free, a word or a picture that's named "free", in any spelling that counts as
  the same, is refused at its line. So is a picture that is that word, as in `picture: FREE gift`.
  An older plan that has one is still judged.
- A picture is a file if a word on its line has a picture's extension, and the file's name runs to
  the end of that word. A kind that browsers may not show, such as HEIC, TIFF or PDF, is refused.
- A picture with no known extension is refused in the same words, if its first word has an ASCII
  letter or digit, and its line has a dot followed by an ASCII letter.
- A word or a caption gets the largest type, up to the usual size, at which its longest word fits the
  width of its square and its slip, and its lines fit their height. A line can end after any kind of
  hyphen, even a non-breaking one, though a word of up to six letters is never made to.
- An option that's given twice is a mistake, so `check` takes at most one file of calls.
- Numbers in a party file go up to 65,535, and so does the count of symbols.
- A party is refused if its symbols can't make a different card for each player, or if a pattern
  would win before the first call.
- A call is recorded as its symbol's name, however it was typed, and marks just what that name would.
- Of the cards that are named to `award`, the earliest finish wins, and then the most squares marked
  at that call, counting a free one. Cards that are still level share.
- Nothing removes a call or takes back an award. A corrected call counts as its new symbol, at the
  same number. The mistaken one marks nothing, and can be called or drawn later.
- A corrected call lists all that it was, oldest first, even if it has come back to one of those.
  Correcting it to what it already is, in any spelling, changes nothing.
- A closed round can be corrected, and stays closed. Its award stands even if another card now
  finishes first, though `check` goes by the corrected calls.
- A correction that would leave a winner without the pattern is refused.
- Two calls can't trade places, since a call can't be corrected to a symbol that's another call.
- A record belongs to one round of one plan: its grid, symbols, cards and all of its rounds, however
  plan.json is laid out. A change to what a record says is damage. A record that's refused stops
  only its own round, and `plan` leaves records alone.
- A record that's refused is reported first, then a prize that's awarded, and then any other mistake.
  For `correct`, an awarded prize isn't a mistake.
- `call`, `correct` and `award` wait for each other, and record before they print. So one that was
  cut short, or couldn't print, may still have counted, as `calls` will show.
