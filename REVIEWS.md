# Reviews

## 2027-01-07, at c3db025

Two small bugs, both in `plan`. I saw no panic, no lost call and no wrong verdict from a card's own
folder.

Tried, with the built program:
- 1,882 random parties, with odd grids, drawn patterns and counts at the edges of a word. The printed
  cards matched plan.json, and one round of each report matched a separate simulation.
- About 56,000 random steps of `call`, `correct`, `calls`, `check` and `award`, against a model.
- Four terminals at once, corrections killed midway, two plans for one folder, and nested folders.
  Records that were cut short, edited, copied or linked, and a plan replaced while in use.
- Odd words, emoji, picture names and files of calls, `calls` piped into `check`, and 65,535 players
  at the default effort (56 s).

Not tried: a real power cut, or the pages in a browser, since I found none here.

### Bugs

**1. Some picture files are printed as their names, with no warning.** Put both files in pics/, and
run `plan party.txt party --pictures pics` on this:

    players: 2
    minutes: 30
    prize: Pie
    grid: 1x2
    picture: cat.jxl cat
    picture: IMG_0042.DNG dog

- Right answer: exit 2 at line 5. NOTES.md says that a kind of picture that browsers may not show is
  refused, as `cat.heic` is. Phones save photos in both of these kinds.
- What it did: it exited with 0, copied no picture, and said to print the cards. Their squares have
  the text "cat.jxl" and "IMG_0042.DNG" where the pictures should be. The same goes for .apng, .jpe,
  .jp2, .svgz, .ai, .tga, .xcf and .CR2.

**2. With the default options, tuning can give a small party half as many ties again.** Run
`plan party.txt party` on this:

    players: 6
    minutes: 60
    grid: 3x3
    numbers: 14
    prize: Pie
    pattern: diagonal

- Right answer: cards that tie no more than the untuned ones, or at most "a little worse", as
  README.md allows. Fewer ties are what the program is for.
- What it did: it saved cards that tie in 19.9% of games, against 13.4% untuned. The report says so,
  and an exact count over every order of calls agrees. `--seed 6` gives 21.2% against 16.3%. Far
  better cards exist: `--passes 100` gives under 0.1%, though `--passes 300` is back up to 6.4%. It's
  rare: in 1,413 plans of small grids, some repeated, no other party lost more than 1.3 points.

### For the owner to decide

These look deliberate, or are gaps that README.md or NOTES.md names, but each could hurt.

1. **Should a code notice another draft of the same party?** Plan the example with `players: 1000`,
   once with 45 minutes and once with 60. 101 cards come out the same, with the same codes.
   `check FOLDER --round 1 --card 8-TK7D B9 I22 N40 G50 O70` says BINGO! in the first folder, where
   round 1 is a line, and "No bingo" in the second, where it's a blackout. If only two of the
   example's prizes trade places, all 200 codes match, and `award` in the wrong folder gives the
   Bicycle for round 1. Your ticket had the code follow from the card alone, so I corrected
   README.md, which promised no verdict from another plan's folder.
2. **Should a slip that gave somebody the prize be correctable?** In README.md's round, after the
   award, `correct party --round 1 --call 6 B13` exits with 2, since card 137 needs B12. The ticket
   says that any call can be corrected. So the record keeps a call that you know is wrong. This is
   NOTES.md's first question. Its second, on calls that were typed in the wrong order, stands too.
3. **Should anything say that a correction changed who deserved the prize?** In that round, after
   the award, `correct party --round 1 --call 1 B3` gives card 26 six marks and card 137 five.
   The award stands, with no remark. And `check` says "Card 26 wins round 1", before or after that,
   without saying that the prize has gone to 137.
4. **Should there be a limit on uneven luck?** With 200 players, `grid: 3x3`, `numbers: 12` and one
   blackout, the luckiest card wins or shares 1.67% of rounds, and the unluckiest 0.50%. The report
   does say so.
5. **Should hyphens count as one, as apostrophes do?** A list can have both "x-ray" and the same word
   with a pasted non-breaking hyphen (U+2011), so a card can seem to show it twice. If it has only the
   second, a typed `x-ray` is refused. So is the Turkish `ışık` for a listed "Işık", though NOTES.md
   says that a call can be in any case.

400 prizes took 63 s to plan, as README.md warns. You've said that this needs no fix.
