# Reviews

## 2027-01-07, at c3db025

Two small bugs, both in `plan`. I saw no panic, no lost call and no wrong verdict from a card's own
folder.

Tried, with the built program:
- 1,882 random parties, with odd grids, drawn patterns and counts at the edges of a word. The printed
  cards matched plan.json, and one round of each report matched a separate simulation.
- About 56,000 random steps of `call`, `correct`, `calls`, `check` and `award`, against a model.
- Four terminals at once, corrections killed midway, two plans for one folder, and nested folders.
  Records that were cut short, edited, copied or linked, and a plan replaced while in use.
- Odd words, emoji, picture names and files of calls, `calls` piped into `check`, and 65,535 players
  at the default effort (56 s).

Not tried: a real power cut, or the pages in a browser, since I found none here.

### Bugs

**1. Some picture files are printed as their names, with no warning.** Put both files in pics/, and
run `plan party.txt party --pictures pics` on this:

    players: 2
    minutes: 30
    prize: Pie
    grid: 1x2
    picture: cat.jxl cat
    picture: IMG_0042.DNG dog

- Right answer: exit 2 at line 5. NOTES.md says that a kind of picture that browsers may not show is
  refused, as `cat.heic` is. Phones save photos in both of these kinds.
- What it did: it exited with 0, copied no picture, and said to print the cards. Their squares have
  the text "cat.jxl" and "IMG_0042.DNG" where the pictures should be. The same goes for .apng, .jpe,
  .jp2, .svgz, .ai, .tga, .xcf and .CR2.

**2. With the default options, tuning can give a small party half as many ties again.** Run
`plan party.txt party` on this:

    players: 6
    minutes: 60
    grid: 3x3
    numbers: 14
    prize: Pie
    pattern: diagonal

- Right answer: cards that tie no more than the untuned ones, or at most "a little worse", as
  README.md allows. Fewer ties are what the program is for.
- What it did: it saved cards that tie in 19.9% of games, against 13.4% untuned. The report says so,
  and an exact count over every order of calls agrees. `--seed 6` gives 21.2% against 16.3%. Far
  better cards exist: `--passes 100` gives under 0.1%, though `--passes 300` is back up to 6.4%. It's
  rare: in 1,413 plans of small grids, some repeated, no other party lost more than 1.3 points.

### For the owner to decide

These look deliberate, or are gaps that README.md or NOTES.md names, but each could hurt.

1. **Should a code notice another draft of the same party?** Plan the example with `players: 1000`,
   once with 45 minutes and once with 60. 101 cards come out the same, with the same codes.
   `check FOLDER --round 1 --card 8-TK7D B9 I22 N40 G50 O70` says BINGO! in the first folder, where
   round 1 is a line, and "No bingo" in the second, where it's a blackout. If only two of the
   example's prizes trade places, all 200 codes match, and `award` in the wrong folder gives the
   Bicycle for round 1. Your ticket had the code follow from the card alone, so I corrected
   README.md, which promised no verdict from another plan's folder.
2. **Should a slip that gave somebody the prize be correctable?** In README.md's round, after the
   award, `correct party --round 1 --call 6 B13` exits with 2, since card 137 needs B12. The ticket
   says that any call can be corrected. So the record keeps a call that you know is wrong. This is
   NOTES.md's first question. Its second, on calls that were typed in the wrong order, stands too.
3. **Should anything say that a correction changed who deserved the prize?** In that round, after
   the award, `correct party --round 1 --call 1 B3` gives card 26 six marks and card 137 five.
   The award stands, with no remark. And `check` says "Card 26 wins round 1", before or after that,
   without saying that the prize has gone to 137.
4. **Should there be a limit on uneven luck?** With 200 players, `grid: 3x3`, `numbers: 12` and one
   blackout, the luckiest card wins or shares 1.67% of rounds, and the unluckiest 0.50%. The report
   does say so.
5. **Should hyphens count as one, as apostrophes do?** A list can have both "x-ray" and the same word
   with a pasted non-breaking hyphen (U+2011), so a card can seem to show it twice. If it has only the
   second, a typed `x-ray` is refused. So is the Turkish `ışık` for a listed "Işık", though NOTES.md
   says that a call can be in any case.

400 prizes took 63 s to plan, as README.md warns. You've said that this needs no fix.

## 2027-01-07, second review, at 8e11011

Two more small bugs, both in `plan`. I saw no panic, no lost data and no wrong verdict. The code
hasn't changed since the review above, so its bugs and questions stand.

Tried, with the built program, where that review didn't look:
- 802 random parties at the default effort, with 4,078 rounds, against a separate simulation of the
  saved cards. Every round's ties and lengths matched, and so did the shared prizes, the chance of
  finishing, and the luckiest and unluckiest cards. The caller's page had the same timetable. 220
  were first refused for time, and each was accepted with the minutes that it asked for.
- Small `--games`, the chosen pattern against others planned alone, and one core against four.
- Plans and records from two earlier versions, 43,200 draws for fairness, and 60 plans of 60 large
  pictures that were killed at random moments and run again.
- Calls that look like options, extreme numbers, odd and linked folders, pipes for files, output to
  a full disk, and words in other scripts.
- Large grids, and crowds with few symbols. Only unlikely parties took minutes: 3,000 numbers
  (209 s), and all 40,320 cards of a 3x3 grid with 8 numbers (371 s).

Not tried: the pages in a browser, since there's none here. The sizes in bug 2 are worked out from
the page's style. Somebody should print long phrases, which may overflow their slips.

### Bugs

**1. With a small `--games`, the biggest prize can get the worst pattern, and a party that can't fit
is accepted.** Run `plan examples/block-party.txt party --games 100`.

- Right answer: the Bicycle gets the chosen pattern that ties least. NOTES.md says that "the biggest
  prize is the safest", and README.md says only that `--games` tunes for longer or shorter.
- What it did: the Bicycle got a blackout, which ties most of the six rounds, at 20.9%. The Apple pie
  got an X, at 12.9%. Over 20 seeds, the last round was up to 1.6 points worse than the best with
  `--games 1000`, and never worse with 20,000.

Now change that party to `minutes: 25`, and plan it with `--games 2`.

- Right answer: exit 2, with "even the quickest pattern needs 30 minutes", as by default.
- What it did: it saved six rounds of four corners, with a timetable that "ends at 0:25". By that
  table's own usual calls they take 34 minutes. It does put the chance of finishing at under 0.1%.

**2. A phrase in a language without spaces is printed too small to read.** Plan this, with 22 more
words of any kind:

    players: 2
    minutes: 60
    prize: Pie
    word: 海外旅行に三回以上行ったことがある人
    word: Has been abroad three times

- Right answer: both phrases run over several lines, in type that a player can read. The Japanese
  would fit its 16.8 mm square in four lines at about 9 points.
- What it did: cards.html sets the English at 10.5 points (`--fit: 0.22`), and the Japanese at 3.3
  points (`--fit: 0.07`), with no warning. The Thai `คนที่เคยไปเที่ยวต่างประเทศ` gets 2.4 points, and so does
  `great-great-grandmother`, which could break at its hyphens.

### For the owner to decide

1. **Should the report say when some cards can never finish first alone?** README.md allows twins
   from the deal, but nothing tells you of them. With 5,000 players, `numbers: 75 by column` and one
   round of four corners, 567 saved cards have a twin. Tuning can also leave a card with no twin, but
   with each of its lines on some other card. With 60 players, `grid: 3x3`, `numbers: 16` and one round
   of line, one tuned card is like that, and no untuned one. The example party has neither kind.
2. **Should `plan` look inside a picture file?** An empty d.png is copied without a word, and so is
   one that begins as a HEIC photo does. An empty one can show nothing on the cards but its caption.
3. **Should pictures in a subfolder, or behind a link, be allowed?** Both exit with 2, in words that
   an organizer can't act on. `picture: sub/c.png cat` gives "an invalid path", with no file or line.
   A link from the pictures' folder to a photo elsewhere gives advice about editing package.stet.
