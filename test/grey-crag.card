Grey Crag round, 14 October
Start 08:30. Be down by 16:35.
(last bus 16:45, dark 17:50, 10 min spare)
The whole route is on time in 77% of trials.
That's under 95%: be ready to take a shortcut.
--------------------------------------------------
Junction    Arrive  Range        Rest  Leave by
Bus stop     08:30                        08:05
Footbridge   09:19  09:14-09:24           09:00
Larch hut    10:36  10:23-10:48    15     10:37
Windy col    11:56  11:38-12:15    10     12:00
Grey Crag    12:47  12:25-13:09    30     13:15
Tarn         14:18  13:50-14:45    10     14:32
Bus stop     16:14  15:34-16:52
--------------------------------------------------
Larch hut: after 12:53 take Forest road.
  Until then, Miners' path at Windy col and Steps
  at Tarn will do.
  Last chance 14:56, to Bus stop.
Windy col: after 12:32 take Miners' path.
  Until then, Steps at Tarn will do.
  Last chance 14:14, to Tarn, then take Steps at
  Tarn.
Tarn: after 14:32 take Steps.
  Last chance 15:03, to Bus stop.
--------------------------------------------------
Arrive: when the last walker is likely to be in.
Range: covers 8 in 10 trials.
Leave by: the latest time for the whole route.
Each time to leave is on time in 95% of trials.
On a slow day the chance is less: turn sooner.
5 walkers, 333 trials, seed 1.
