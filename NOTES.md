# Notes

## Open questions about the spec
None.

## Rules that must always hold
1. The group never leaves a junction before its last member arrives.
2. Arrival minutes are those of a plain run, which plays one outing at a time.
3. A group that leaves by a time on the card is down in time in at least the chosen share of the
   trials, whichever way it came to that junction.
4. Nobody is hurried for nothing: a minute later, that time's way would miss that share.
5. Bringing any one bus forward, or dark, never makes a time on the card later.
6. "In time" means both before dark and in time for the last bus where the way ends, each with its own
   spare minutes in hand. Arriving exactly at that deadline is in time.
7. No card is made from a height, or a rate of climb or descent, whose point might mark thousands.
8. Swapping a name for one that matches it never changes a time, or which visits are numbered.
9. No card is made from a plan with a name that shows either sign of a forgotten comma. The refusal
   quotes from the first such word to the name's end.
   - A word begins with `up`, `down` or `tires`, in any case, and a digit of any script comes next.
     Spaces between the two, and invisible characters, make no difference.
   - The name ends in a whole field with one of those labels in lower case, as in "Bo up +200 m/h". A
     bare height, as in "Summit 2.340 m", is fine.
10. At a junction with a shortcut or an escape, if a way through any escape has a time that day, later
    than every way to the finish, the card gives the latest such time.

## Other rules
### Reading a plan
- Any of Unicode's line breaks ends a line, including a lone CR and a soft return. A byte order mark is
  skipped only at the plan's very start.
- A line's first word may be in any case, but its fields have to be in lower case.
- Any of Unicode's spaces may stand between a number and its unit, including `min`.
- A comma between digits is refused, since it also separates fields.
- A number is refused outside these ranges: up to 200 km and 9,000 m for any one trail, 0.1 to 30 km/h,
  1 to 5,000 m/h, and tiring of up to 500%. If its point is unclear too, the refusal is for the point.
- A rest at the finish is refused, and so are two shortcuts or escapes of one name from one junction.
- An escape may end at any name but the finish's, even that of the start or of a later junction.
- Two escapes to one place disagree if their buses differ, even if both are after dark, or if just one
  says "no bus". An escape that gives both a bus and "no bus" is refused.
- Wherever names are compared, Unicode's default ignorable characters are ignored. U+2018, U+2019,
  U+02BC, U+00B4 and U+0060 count as `'`, U+201C to U+201E as `"`, and U+2010 to U+2015 as `-`.

### Working out the times
- The start and the deadline are on one day, and the clocks don't change.
- A late group still takes its later rests in full. A shortcut skips the rests of the junctions that
  it passes by, has none of its own, and keeps the one where it rejoins.
- A time is for a group that keeps to the way that the card names for it. One that gains time, and
  passes a shortcut that was counted on, takes a new risk.
- Of several shortcuts at a junction, the slowest that saves time is due first, and each quicker one
  once the last chance for the one before has passed. One that saves no time gets no turnaround time.
- Of ways with the same time, the panel of escapes names one to the finish, then the one with fewer
  shortcuts, then the one whose escape is written first, then the one whose last shortcut is.
- A junction gets one "head for" entry, however many shortcuts it has. That way needn't take any of them.

### Printing the card
- A hike that can't meet the share still gets its card, with a warning, and exit code 0.
- The percentage of trials on time rounds down.
- Dark gets its own bracket in the heading whenever its line has a `spare` field, even one of 0 min or
  the same as the `spare` line's.
- Arrivals are for the planned route: the median, and the range from 10% to 90% of the trials.
- An arrival after midnight is shown as "next day", and a time to leave on the day before as "too far".
  One that's just before the start is shown, since it says how much earlier to set out.
- Junctions of one name aren't numbered if they're just the start and the finish. An escape's place is
  never numbered, and is spelled as on its own line.
- The card is 50 columns wide, to fit across A6. A name that's too long for the timetable goes on
  the line above its times, and a word that's wider than a line is split.
- Direction marks (Unicode's bidi controls) are left off the whole card, and a tab in the title is a
  space. Other control characters are shown as U+FFFD.
