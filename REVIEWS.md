# Reviews

## 2027-01-08, second review, at 28c9201
I looked where the review below didn't. One bug gives an unsafe time, and the other two are small. Where
names are spelled alike throughout, I found no wrong time, and no panic.

### Bugs, worst first
1. **A name that only looks the same sends a shortcut to the wrong visit, and its last chance is five hours
   too late.** The review below found that such names aren't numbered, but they change the times too. Here
   the first hut has a curly apostrophe, as pasted text may have, and the other two are typed:

       bus 16:00
       walker Ann, 4 km/h
       start Village, 09:00
       section Bridge, 2 km, up 100 m
       shortcut Ladder, to Miners' hut, 1 km, up 300 m
       section Miners’ hut, 3 km, up 300 m
       section Summit, 2 km, up 600 m
       section Miners' hut, 2 km, down 600 m
       section Village, 5 km, down 400 m

   - Right: a refusal, or the card that three straight apostrophes give, since README.md says that a
     shortcut goes to the next junction of that name. That card has "WARNING: no way down reaches 95%" and
     "Last chance 07:20, to Miners' hut (1)".
   - Got: exit code 0, "be ready to take a shortcut" in place of the warning, and "Last chance 12:32, to
     Miners' hut". That time leaves out the summit, and the card doesn't say so.
   - The same happens with "Larch hut" in all three places, and an invisible U+200E or U+200B after the
     first section's. With U+200E, the timetable prints exactly the same name twice, unnumbered, which
     NOTES.md rules out. With no second visit, the plan is refused, for a reason that nobody can see:
     `no section after Windy col ends at "Tarn"`.
2. **A direction mark in a name, or a tab in the title, is printed as "�".** In plans/escapes.txt, put U+200F
   after every "Tarn". Such marks are common in Hebrew and Arabic text.
   - Right: the name as the timetable prints it, without the mark.
   - Got: a clean name in the timetable, but "Tarn�: after 14:33 take Steps", and so on in every entry.
     Likewise, a tab after the title's comma gives "Grey Crag round,�14 October", though a tab in a name
     becomes a space.
3. **Two files that begin with a byte order mark can't be joined.** Save the example's lines before `start`
   as club.txt and the rest as route.txt, each as "UTF-8 with BOM". Run `cat club.txt route.txt | turnaround -`.
   - Right: the example's card, as when the whole plan is saved that way.
   - Got: exit code 1, and `line 12: "start" isn't one of: title, dark, bus, spare, walker, start, …`, with
     the invisible mark inside the quotes.

### For the owner to decide
- **On a figure of eight, the card never thinks of stopping at the bus stop halfway.** With one walker at
  4 km/h and a 16:00 bus, take this route:

      start Bus stop, 09:00
      section Col, 4 km, up 400 m
      shortcut Steps, to Bus stop, 2 km, down 400 m
      section Bus stop, 6 km, down 400 m
      section Lake, 5 km, up 300 m
      section Bus stop, 5 km, down 300 m

  The card says "no way down reaches 95%", though the group is at the bus stop by 13:00 or so. The Steps get
  "Last chance 10:22", before the group reaches the Col, since the second loop is still counted. Adding
  `shortcut Stop here, to Bus stop, 0 km` at the middle visit gives 14:39. A shortcut can't name a later
  visit either: the card's own "Bus stop (3)" is refused. Should README.md show the 0 km shortcut, or the
  program assume it?
- **A `#` after a name doesn't begin a comment.** `escape Beck path, no bus, 2.5 km, to Mill inn # steep,
  up 300 m` goes to a place called "Mill inn # steep", and the 300 m are counted. After a number it's refused.

### Tried, with nothing found
- Groups that follow the card at every junction, in a simulator of my own. This tries the risk in NOTES.md of
  gaining time and passing a shortcut. In the example, 99% are down in time. Of 912 random hikes with
  shortcuts and no WARNING, six fell under 95%, and the lowest was 94.5%.
- The times on 45 large cards, at shares from 1% to 100%, against plain runs. They had up to 1,100 walkers,
  10,500 sections, 8,192 ways or 2,000,000 trials, and routes of many days. None had escapes. Every arrival,
  time to leave, turnaround time and last chance matched, and so did a build with `--no-avx512`.
- The luck, against another random generator on 60 hikes, and plans/escapes.txt with 201 seeds. No time moved
  by more than a minute.
- 1,200 runs of big-club.txt, 12 at a time on four cores. The same options always gave the same card.
- Speed at shares from 1% to 100%, with equal walkers, tied ways, heavy tiring, or 2,000 short sections. The
  slowest took about 3 s.
- Odd options, closed input and output, a folder as the plan, a file name that isn't UTF-8, accents typed in
  two ways, "Straße" and "STRASSE", a walker listed twice, and escapes to the start or a later junction.

## 2027-01-08, at a24efef
I found no wrong time for a plan that's written as README.md says, and no panic. The three bugs are
small, and all in unusual text.

### Bugs, worst first
1. **A no-break space before `min` gets the plan refused, for a reason that nobody can see.** In
   plans/escapes.txt, write `rest 15 min` with U+00A0 after the 15, as text pasted from a guidebook may have.
   - Right: the same card, as it is with that space in `2.1 km` or `up 280 m`.
   - Got: exit code 1, and `line 15: expected whole minutes under a day, such as 15 min, not "15 min"`.
     Dark's `spare 30 min` is refused in the same way, and with U+202F too.
2. **Turkish names don't match across case.** Pass one place twice, as `section KAPI, 3 km` and later
   `section Kapı, 3 km`.
   - Right: "KAPI (1)" and "Kapı (2)", since NOTES.md says that names match whatever their case.
   - Got: neither visit is numbered.
3. **A row of emoji runs over the card's edge.** Give a title of 26 "⛰️" (U+26F0 U+FE0F), without spaces.
   - Right: two lines, since NOTES.md says that the card is 50 columns wide and a wider word is split.
   - Got: one line of 52 columns.

### For the owner to decide
- **A forgotten comma is missed if the field is also misspelled, and the climb is lost.**
  `section Summit up 1'200 m, 5 km` is read as a flat walk to a place of that name. So are
  `Summit up 1 200 m` and `Summit Up 1200 m`. With one walker at 4 km/h, a 09:00 start, 5 km and 1200 m back
  down and a 15:00 bus, the card says on time in 100% of trials, where the climb gives 0%. The odd name does
  show in the timetable, but a walker's doesn't: in the example, `walker Ann Up 200 m/h, 4.4 km/h` leaves
  the card unchanged at 77%, where that rate gives 11%. Should such names be refused too?
- **Adding a useless escape takes a useful time off the card.** In plans/escapes.txt, add
  `escape Gully, to Farm, 3 km, down 500 m, bus 13:00` at Windy col. "After 14:13 head for Mill inn. Last
  chance 15:36" disappears. Gully's entry names that way, but gives only its own last chance of 10:58. So at
  14:30 every time for Windy col has passed, with an hour still left for Mill inn. The ticket asked for
  "head for" only at a junction without an escape. Should one whose escapes gain no time get it too?
- **Names that only look alike aren't numbered.** "Miners' hut" on the way out and "Miners’ hut" on the
  way back count as two places, so a leader could read the later visit's time at the first.
- **Too few trials get no warning.** With `--trials 1`, the example is "on time in 100% of trials", and
  the Steps are due at 14:58 in place of 14:33. Only the card's last line shows the number.
- **The open question in NOTES.md,** on whether dark or the bus sets the deadline, works as it says there.
  It takes the earlier time, which is the safer one.

### Tried, with nothing found
- 11,274 random plans, against a simulator and a card writer of my own, with the same formulas for luck and
  tiring. Every card matched word for word. They had 1 to 70 walkers, up to 25 sections and 9 shortcuts or
  escapes, dark's own spare minutes, ties, numbers at the ends of their ranges, times across midnight,
  shares from 1% to 100%, 1 to 100,000 trials, and `STET_CORES` from 1 to 16.
- The 23 given cases, the example's card in README.md, and its figures for a slow day (I got 77% and 97%).
- About 90 odd lines: the edges of dark's field, ways of writing numbers, names that look like fields,
  control characters, and escapes whose buses disagree.
- A plan given twice, through a link or a pipe, or in UTF-16, a card fed back in, and a full disk. A plan
  cut short at each byte is refused, unless what's left is a whole plan, which nothing could tell.
- Large input: 10,000 ways (2 s) and 10,001 (refused), 13 bypasses with 30 walkers (19 s), big-club.txt with
  72 escapes (1 s), 1,000 walkers (1 s), 12,000 sections (14 s), and 4,294,967,295 trials of one section (10 s).
