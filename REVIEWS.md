# Reviews

## 2027-01-08, at a24efef
I found no wrong time for a plan that's written as README.md says, and no panic. The three bugs are
small, and all in unusual text.

### Bugs, worst first
1. **A no-break space before `min` gets the plan refused, for a reason that nobody can see.** In
   plans/escapes.txt, write `rest 15 min` with U+00A0 after the 15, as text pasted from a guidebook may have.
   - Right: the same card, as it is with that space in `2.1 km` or `up 280 m`.
   - Got: exit code 1, and `line 15: expected whole minutes under a day, such as 15 min, not "15 min"`.
     Dark's `spare 30 min` is refused in the same way, and with U+202F too.
2. **Turkish names don't match across case.** Pass one place twice, as `section KAPI, 3 km` and later
   `section Kapı, 3 km`.
   - Right: "KAPI (1)" and "Kapı (2)", since NOTES.md says that names match whatever their case.
   - Got: neither visit is numbered.
3. **A row of emoji runs over the card's edge.** Give a title of 26 "⛰️" (U+26F0 U+FE0F), without spaces.
   - Right: two lines, since NOTES.md says that the card is 50 columns wide and a wider word is split.
   - Got: one line of 52 columns.

### For the owner to decide
- **A forgotten comma is missed if the field is also misspelled, and the climb is lost.**
  `section Summit up 1'200 m, 5 km` is read as a flat walk to a place of that name. So are
  `Summit up 1 200 m` and `Summit Up 1200 m`. With one walker at 4 km/h, a 09:00 start, 5 km and 1200 m back
  down and a 15:00 bus, the card says on time in 100% of trials, where the climb gives 0%. The odd name does
  show in the timetable, but a walker's doesn't: in the example, `walker Ann Up 200 m/h, 4.4 km/h` leaves
  the card unchanged at 77%, where that rate gives 11%. Should such names be refused too?
- **Adding a useless escape takes a useful time off the card.** In plans/escapes.txt, add
  `escape Gully, to Farm, 3 km, down 500 m, bus 13:00` at Windy col. "After 14:13 head for Mill inn. Last
  chance 15:36" disappears. Gully's entry names that way, but gives only its own last chance of 10:58. So at
  14:30 every time for Windy col has passed, with an hour still left for Mill inn. The ticket asked for
  "head for" only at a junction without an escape. Should one whose escapes gain no time get it too?
- **Names that only look alike aren't numbered.** "Miners' hut" on the way out and "Miners’ hut" on the
  way back count as two places, so a leader could read the later visit's time at the first.
- **Too few trials get no warning.** With `--trials 1`, the example is "on time in 100% of trials", and
  the Steps are due at 14:58 in place of 14:33. Only the card's last line shows the number.
- **The open question in NOTES.md,** on whether dark or the bus sets the deadline, works as it says there.
  It takes the earlier time, which is the safer one.

### Tried, with nothing found
- 11,274 random plans, against a simulator and a card writer of my own, with the same formulas for luck and
  tiring. Every card matched word for word. They had 1 to 70 walkers, up to 25 sections and 9 shortcuts or
  escapes, dark's own spare minutes, ties, numbers at the ends of their ranges, times across midnight,
  shares from 1% to 100%, 1 to 100,000 trials, and `STET_CORES` from 1 to 16.
- The 23 given cases, the example's card in README.md, and its figures for a slow day (I got 77% and 97%).
- About 90 odd lines: the edges of dark's field, ways of writing numbers, names that look like fields,
  control characters, and escapes whose buses disagree.
- A plan given twice, through a link or a pipe, or in UTF-16, a card fed back in, and a full disk. A plan
  cut short at each byte is refused, unless what's left is a whole plan, which nothing could tell.
- Large input: 10,000 ways (2 s) and 10,001 (refused), 13 bypasses with 30 walkers (19 s), big-club.txt with
  72 escapes (1 s), 1,000 walkers (1 s), 12,000 sections (14 s), and 4,294,967,295 trials of one section (10 s).
