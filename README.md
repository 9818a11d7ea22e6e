# Turnaround

Turnaround helps the leader of a club's hike to get everyone down before dark, and in time for the last
bus. You write a plan with the route, its shortcuts, the members' paces and the rests. The program plays
that hike 100,000 times, with walkers who tire on climbs, recover at stops and wait for the slowest. Each
of those outings is a *trial*. It then prints a pocket card, which says when you're likely to reach each
junction, and the time after which to take each shorter way down.

## Making a card
This is a whole plan, which is saved as [plans/grey-crag.txt](plans/grey-crag.txt):

```
title Grey Crag round, 14 October
bus   16:45
dark  17:50
spare 10 min

walker Ann,    4.4 km/h
walker Bernd,  4.0 km/h, up 360 m/h
walker Carmen, 3.8 km/h, up 320 m/h, tires 10%
walker Dilys,  4.5 km/h, tires 40%
walker Emil,   4.2 km/h, down 450 m/h

start   Bus stop,   08:30
section Footbridge, 2.4 km, up 90 m
section Larch hut,  2.1 km, up 280 m
  rest 15 min
  shortcut Forest road, to Bus stop, 3.6 km, down 370 m
section Windy col,  1.6 km, up 240 m
  rest 10 min
  shortcut Miners' path, to Tarn, 1.2 km, down 180 m
section Grey Crag,  0.9 km, up 150 m
  rest 30 min
section Tarn,       1.8 km, down 330 m
  rest 10 min
  shortcut Steps, to Bus stop, 2.2 km, down 430 m
section Bus stop,   4.6 km, down 430 m
```

From this folder, build the program and give it the plan:

    stet build -o tmp/turnaround
    tmp/turnaround plans/grey-crag.txt

It prints this card:

```
Grey Crag round, 14 October
Start 08:30. Be down by 16:35.
(last bus 16:45, dark 17:50, 10 min spare)
The whole route is on time in 77% of trials.
That's under 95%: be ready to take a shortcut.
--------------------------------------------------
Junction    Arrive  Range        Rest  Leave by
Bus stop     08:30                        08:04
Footbridge   09:19  09:14-09:25           08:58
Larch hut    10:35  10:23-10:48    15     10:38
Windy col    11:55  11:37-12:14    10     12:00
Grey Crag    12:46  12:24-13:08    30     13:15
Tarn         14:17  13:50-14:46    10     14:33
Bus stop     16:13  15:36-16:51
--------------------------------------------------
Larch hut: after 12:51 take Forest road.
  Until then, Miners' path at Windy col and Steps
  at Tarn will do.
  Last chance 14:56, to Bus stop.
Windy col: after 12:31 take Miners' path.
  Until then, Steps at Tarn will do.
  Last chance 14:13, to Tarn, then take Steps at
  Tarn.
Tarn: after 14:33 take Steps.
  Last chance 15:04, to Bus stop.
--------------------------------------------------
Arrive: when the last walker is likely to be in.
Range: covers 8 in 10 trials.
Leave by: the latest time for the whole route.
Each time to leave is on time in 95% of trials.
On a slow day the chance is less: turn sooner.
5 walkers, 100,000 trials, seed 1.
```

At Windy col, for example, look at your watch as the rest ends. Until 12:00 there's time for
everything. Until 12:31 you can still climb Grey Crag, if you go down by the Steps. After that,
take Miners' path. After 14:13, even that path and the Steps are too often late.

**On a slow day, turn sooner.** The card's 95% counts all the trials, quick and slow, as if each left
at that time. But a group that's at a junction near its turnaround time is often there because it's
slow. Groups that leave Windy col in the three minutes up to 12:31, and go down by the Steps, are on
time in about three outings of four. Those that leave six to nine minutes before 12:31 are on time in
about 97%. To allow for a slow day, add spare minutes to the plan, or choose a higher share with
`--on-time`.

| Option | Default | |
|-|-|-|
| `--on-time N` | 95 | The percentage of trials that have to be down in time |
| `--trials N` | 100000 | How many outings to try, each along every way |
| `--seed N` | 1 | Another seed plays other outings |

To read the plan from standard input, write `-` in place of the file. The exit code is 1 for a mistake in
the plan, 2 for a wrong option or a file that can't be read, and 3 if the card couldn't be written.

## Writing a plan
A plan is a text file, so start from a copy of [plans/grey-crag.txt](plans/grey-crag.txt). Write the
route in the order that you'll walk it. A rest, a shortcut or an escape belongs to the junction above it.

| Line | Meaning |
|-|-|
| `title Grey Crag round` | Optional |
| `bus 16:45`, `dark 17:50` | Give either or both. The group has to be at the finish by each |
| `spare 10 min` | Optional: be down this long before the bus, and before dark |
| `dark 17:00, spare 30 min` | Dark can have [spare minutes of its own](#spare-minutes-for-dark) |
| `walker Ann, 4.4 km/h` | A member's usual pace on the flat. You can add `, up 320 m/h`, `, down 450 m/h` and `, tires 30%` |
| `start Bus stop, 08:30` | The first junction |
| `section Larch hut, 2.1 km, up 280 m, down 10 m` | The trail to the next junction. `up` and `down` are optional. The last section ends at the finish |
| `rest 15 min` | A rest, which begins when the last walker is in |
| `shortcut Steps, to Bus stop, 2.2 km, down 430 m` | A way to the next junction of that [name](#names) |
| `escape North ridge, to Oberdorf, 2.6 km, down 560 m, bus 17:30` | A way down to another place, with its own last bus or `no bus`. See [Escapes](#escapes) |
| `# Bring gloves` | A comment |

`#` begins a comment only at the start of a line, which may be indented. Anywhere else it's ordinary text,
so `to Mill inn # steep` names a place called "Mill inn # steep", and `rest 15 min # lunch` is refused.

A route that passes the finish midway, such as a figure of eight, is walked to its end. To let the group
stop there, give that middle visit a shortcut of 0 km to the finish. The card then says when to take it.

    section Village, 3 km, down 300 m
      shortcut Early finish, to Village, 0 km
    section Lake,    4 km, up 150 m
    section Village, 4 km, down 150 m

Write thousands without a point, as in `up 1200 m`. A number in m or m/h that ends in a point and
exactly three digits is refused, since `up 1.200 m` could mean 1200 m or 1.2 m. Any other point is a
decimal point, as in `up 280.25 m` or `2.400 km`.

## Names
Names match whatever their case, and however many spaces are between their words. Invisible characters
are ignored, the usual curly quotes and apostrophes match straight ones, and the usual dashes match a
hyphen. [NOTES.md](NOTES.md) lists them. Each name keeps its own spelling on the card.

**Any other difference makes two places,** such as an accent (Café and Cafe), a full stop (St. Luc and
St Luc) or Turkish capitals (KAPI and Kapı). That's dangerous on a route that passes a place twice. If a
shortcut's destination matches only the second visit, its times leave out all the walking in between.
Its last chance can then be hours too late, with no warning. So spell a place the same way each time,
and check that the card numbers its visits, as in "Hut (1)" and "Hut (2)".

A name is refused if a word in it begins with `up`, `down` or `tires`, in any case, and a digit comes next,
with or without spaces between. That's usually a forgotten comma, and `section Summit Up 1200 m, 5 km`
would lose its climb. The rule has two limits:
- It refuses some good names, such as "Way down 1" and "Tennyson Down 147 m". Put the number in brackets, as
  in `Way down (1)` or `Tennyson Down (147 m)`.
- It misses some forgotten commas. "Summit up +1200 m" is refused, since it ends in an exact field, but
  "Summit Up +1200 m" is taken for a name. **Its climb is lost,** and the times to leave are too late.

## Spare minutes for dark
Ten minutes in hand may be plenty at a bus stop, but too little where the light goes early:

    bus 18:45
    dark 17:00, spare 30 min
    spare 10 min

Before dark, these 30 minutes replace the `spare` line's, which then count only for buses. They aren't
added together. The field needs no `spare` line, and may be `0 min`. The card's heading shows both:

    Start 08:30. Be down by 16:30.
    (last bus 18:45, 10 min spare)
    (dark 17:00, 30 min spare)

At the finish and for each escape, the deadline is whichever is earlier once its own spare minutes are
taken off. So with a bus at 16:50 it would still be 16:30, and with one at 16:35 it would be 16:25.

## Escapes
An escape is a last resort: a way off the route that ends in another valley, and never rejoins. It has
a shortcut's fields, plus `bus 17:30` or `no bus`, in any order. Its deadline is the earlier of its own
bus and dark, each less its spare minutes. The plan's `bus` line is only for the finish.

`no bus` needs a `dark` line. An escape can't begin or end at the finish, its deadline has to be after
the start, and escapes to one place have to agree about its bus. It's played just as a shortcut to the
finish would be, and counts as one for repeated names and for the limit of 10,000 ways.

The timetable, the percentage and the shortcuts' entries count only ways to the finish. Escapes have a
panel of their own. [plans/escapes.txt](plans/escapes.txt) adds two to the example, and gets this:

```
Windy col: after 14:13 head for Mill inn.
  Last chance 15:36, by Miners' path at Windy col
  and Beck path at Tarn.
Grey Crag: after 15:08 escape by North ridge.
  Until then, Beck path at Tarn will do.
  Last chance 15:24, to Oberdorf.
  Be there by 17:20 (last bus 17:30).
Tarn: after 15:04 escape by Beck path.
  Until then, Steps at Tarn will do.
  Last chance 16:26, to Mill inn.
  Be there by 17:40 (no bus).
```

- **After** is the latest time for any other way from there, even one through another escape, and
  **Until then** names that way, unless it's the whole route. List a junction's escapes with your
  favorite first, since an escape doesn't wait for those below it at the same junction.
- **Last chance** is the latest time to leave for that valley's deadline. If it's no later than the
  other way's time, the card says that the escape *gains no time*.
- **Head for** names an escape from a later junction, if there's still time for that once it's too late for
  every way to the finish. It's given at each junction with a shortcut or an escape, unless one of that
  junction's own escapes gains time, and comes before their entries.
- *Always* means that no time of the day would do for the other ways, and *too far* that none would do
  for the escape.

If only a way through an escape meets the share from the start, the card's warning says so.

## How an outing is played
- A rested walker keeps to the rule for alpine signposts (DIN 33466), at their own rates. Unless you
  give those, 4 km/h goes with 300 m/h up and 500 m/h down, and other paces in proportion.
- After 1,000 m of climbing a walker takes 20% longer, or what `tires` says. A stop of 20 minutes
  takes away half of their tiredness, and one of an hour three quarters. Waiting counts as a stop.
- Luck changes walking times by up to 15% for the day's conditions, 15% for each walker's form and
  10% on each section. A walker is also held up for up to 15 minutes, about once in 20 hours.

These are estimates, and leave out injuries, storms and getting lost. The card can help a leader's
judgment, but can't replace it.

## How it's made fast
The card is the one that you'd get by playing every trial along every way, but most of that is
skipped. Each SIMD lane holds one trial, 32 at a time on each core.

1. A survey goes over each trail once. It plays the planned route, and bounds the time of every
   other way, since ways that share a trail differ there only in how tired each walker is.
2. The first 512 trials give a guess at each time on the card. The rest only have to be counted
   against a few minutes near it, and the bounds are often enough for that.
3. The other trials are replayed exactly, with just the walkers who might be last.

A wrong guess costs a second pass, and doesn't change the card. Nor does the number of cores.

On four cores with AVX-512, the example takes about 5 ms. [plans/big-club.txt](plans/big-club.txt),
with 30 walkers, 24 sections and 364 ways, takes under 0.1 s and about 7 MB. Thousands of ways can
take 50 MB or more, and far longer: 30 walkers on 30 sections, with 13 bypasses in a row (8,192
ways), take about 30 s. With 100 sections, so many ways take minutes.

Each escape is timed from every fork before it. A few dozen add little, but with ten walkers, an escape
at each of 300 junctions takes about 1 s, at each of 1,000 about 15 s, and at each of 2,000 over a
minute and 600 MB.

## What's proved, and what's tested
A proof covers every plan, and a test covers only those that were tried. Neither shows that real walkers
behave like the simulated ones. [SPEC.md](SPEC.md) makes four promises:

1. **The group never leaves a junction before its last member arrives.** It's proved that the group waits
   for its last walker, and has the whole rest, before each section. That it also waits before a shortcut
   or an escape is only tested.
2. **Arrival minutes match a plain run,** which plays one outing at a time. On the planned route, each
   trial's arrivals are proved to be those of that outing played alone. Counting the trials that arrive in
   each minute is only tested, but picking the likely time and the range from those counts is proved.
3. **Each turnaround time meets the chosen share of the trials.** This is proved, provided that the trials
   were counted rightly, which is only tested. Each time to leave meets the share whichever way the group
   came to the junction, and a minute later it misses for at least one of those ways. The share counts all
   the trials, so it doesn't give the chance on a slow day.
4. **Bringing the deadline forward never makes a turnaround time later.** For walks of given lengths, this
   is proved for an earlier bus anywhere, an earlier dark and more spare minutes. It holds in the panel of
   escapes too, even if another way becomes the best.

No proof reaches all the way from the plan's text to the printed card. Reading the plan is only tested, and
so is putting the times on the card.

The proofs speak of a model outing (src/model.stet), whose rests, number of walkers and shortcuts' ends are
proved to be the plan's. It shares its paces, its climbs and its formulas for luck, tiring and recovering
with the program, so those are only tested.

These are proved too:
- **The deadline** is the last minute that leaves the spare minutes in hand before both the bus and dark. A
  walk that starts at its time to leave, and takes no longer than was allowed, ends by then.
- **Every way that can be walked is listed,** and no other. Up to 13 shortcuts and escapes never make too
  many ways. The exact limit of 10,000 ways is only tested.
- **A walker is left out of a trail only if someone else is slower there,** whichever way the group came,
  on routes of up to 10,000 sections. That the others keep their own paces and luck is only tested.
- **No trial is lost** when the cores' counts for a time to leave are added up, and the minute that's picked
  is the first with enough trials.

These are proved if the trials were counted rightly:
- **No shortcut is due while there's time to go on** to the finish, even by a later shortcut. Its last
  chance is for the quickest way to the finish that begins with it.
- **Each time in the panel of escapes is the latest that meets the share,** among the ways that its entry
  compares, each with its own deadline. "Head for" gets the latest way through a later escape, if that beats
  the finish and the junction's own escapes. Which entries are printed, and which ways each compares, is
  only tested.

The tests compare the program with plain runs (test/models), which share only its luck and its signpost
times. Those two have tests of their own. These are only tested:
- The counts and the printed cards match plain runs, even when the guesses are made to go wrong. The counts
  are compared with the model's only on hikes of up to three sections.
- The built program prints the plain runs' card for 63 large plans, at shares from 1% to 100%. That uses
  real cores, but only the widest vectors that the machine has.
- Unclear numbers and forgotten commas are refused, and names match as described above.
- The order of a junction's shortcuts, ties between ways, the numbers of visits and the layout are right.

Some things are checked on every run, and a failure stops the program without a card. The paces and climbs
have to be in the ranges that the proofs need, and the trails have to join up. Each replayed trail has to
have every walker who's needed, and the quickest way has to be measured to the minute. Indexes and
arithmetic are checked wherever the compiler can't prove them safe.

To check it all, run `stet prove --thorough`, and then `stet test --thorough --scripts`.
