# Turnaround

Plays a walking club's outing 100,000 times, with tiredness, rests and regrouping, and prints a
pocket card: when you're likely to reach each junction, and the time after which to take each
shorter way down, to be there before dark and in time for the last bus.

    stet build -o tmp/turnaround
    tmp/turnaround plans/grey-crag.txt

```
Grey Crag round, 14 October
Start 08:30. Be down by 16:35.
(last bus 16:45, dark 17:50, 10 min spare)
The whole route is on time in 77% of trials.
That's under 95%: be ready to take a shortcut.
--------------------------------------------------
Junction    Arrive  Range        Rest  Leave by
Bus stop     08:30                        08:04
Footbridge   09:19  09:14-09:25           08:58
Larch hut    10:35  10:23-10:48    15     10:38
Windy col    11:55  11:37-12:14    10     12:00
Grey Crag    12:46  12:24-13:08    30     13:15
Tarn         14:17  13:50-14:46    10     14:33
Bus stop     16:13  15:36-16:51
--------------------------------------------------
Larch hut: after 12:51 take Forest road.
  Until then, Miners' path at Windy col and Steps
  at Tarn will do.
  Last chance 14:56, to Bus stop.
Windy col: after 12:31 take Miners' path.
  Until then, Steps at Tarn will do.
  Last chance 14:13, to Tarn, then take Steps at
  Tarn.
Tarn: after 14:33 take Steps.
  Last chance 15:04, to Bus stop.
--------------------------------------------------
Arrive: when the last walker is likely to be in.
Range: covers 8 in 10 trials.
Leave by: the latest time for the whole route.
Each time to leave is on time in 95% of trials.
5 walkers, 100,000 trials, seed 1.
```

At Windy col, for example, look at your watch as the rest ends. Until 12:00 there's time for
everything. Until 12:31 you can still climb Grey Crag, if you go down by the Steps. After that,
take Miners' path. After 14:13, even that path and the Steps are too often late.

| Option | Default | |
|-|-|-|
| `--on-time N` | 95 | The percentage of trials that have to be down in time |
| `--trials N` | 100000 | How many outings to play along each way |
| `--seed N` | 1 | Another seed plays other outings |

`-` in place of the file reads standard input. The exit code is 1 for a mistake in the plan, 2 for
a wrong option or a file that can't be read, and 3 if the card couldn't be written.

## Writing a plan
A plan is a text file, so start from a copy of [plans/grey-crag.txt](plans/grey-crag.txt). Write the
route in the order that you'll walk it. A rest or a shortcut belongs to the junction above it.

| Line | Meaning |
|-|-|
| `title Grey Crag round` | Optional |
| `bus 16:45`, `dark 17:50` | Give either or both. The earlier is the deadline |
| `spare 10 min` | Optional: be down this long before it |
| `walker Ann, 4.4 km/h` | A member's usual pace on the flat. You can add `, up 320 m/h`, `, down 450 m/h` and `, tires 30%` |
| `start Bus stop, 08:30` | The first junction |
| `section Larch hut, 2.1 km, up 280 m, down 10 m` | The trail to the next junction. `up` and `down` are optional. The last section ends at the finish |
| `rest 15 min` | A rest, which begins when the last walker is in |
| `shortcut Steps, to Bus stop, 2.2 km, down 430 m` | A way to the next junction of that name |
| `# Bring gloves` | A comment |

## How an outing is played
- A rested walker keeps to the rule for alpine signposts (DIN 33466), at their own rates. Unless you
  give those, 4 km/h goes with 300 m/h up and 500 m/h down, and other paces in proportion.
- After 1,000 m of climbing a walker takes 20% longer, or what `tires` says. A stop of 20 minutes
  takes away half of their tiredness, and one of an hour three quarters. Waiting counts as a stop.
- Luck changes walking times by up to 15% for the day's conditions, 15% for each walker's form and
  10% on each section. A walker is also held up for up to 15 minutes, about once in 20 hours.

These are estimates, and leave out injuries, storms and getting lost. The card can help a leader's
judgment, but can't replace it.

Each SIMD lane plays one outing, 32 at a time on each core. On four cores the example takes about
10 ms, and 40 walkers on 30 sections with 8 shortcuts to the finish take about 0.15 s.

## What's proved, and what's tested
Proved:
- In no lane does the group leave a junction until every member has arrived and had the whole rest.
- Given a tally of trials, the time to leave that's worked out from it meets the chosen share, and
  no later minute does. Seconds are rounded up to minutes, for any time under a day.
- A walk that starts at its time to leave, and takes no longer than was allowed, ends by dark and by
  the last bus, with the spare minutes in hand.
- For a walk of a given length, an earlier deadline never gives a later time to leave.

Only tested:
- Every lane's arrivals match a plain run's to the second, and the tallies match its minutes. The
  two share their luck and their signpost times, which have tests of their own.
- Each junction's and each shortcut's time meets the share in plain runs, whichever way the group
  came, and a minute later doesn't.
- On the printed card, an earlier bus never makes a turnaround time later.
- Reading plans, listing and choosing ways, tiring and recovering, and the card's layout.

Indexes and arithmetic that the compiler can't prove safe are checked at run time.
