Grey Crag round, 14 October
Start 08:30. Be down by 16:35.
(last bus 16:45, dark 17:50, 10 min spare)
The whole route is on time in 77% of trials.
That's under 95%: be ready to take a shortcut.
--------------------------------------------------
Junction    Arrive  Range        Rest  Leave by
Bus stop     08:30                        08:07
Footbridge   09:19  09:13-09:24           09:00
Larch hut    10:35  10:23-10:48    15     10:39
Windy col    11:55  11:37-12:14    10     12:02
Grey Crag    12:46  12:24-13:08    30     13:16
Tarn         14:17  13:50-14:45    10     14:33
Bus stop     16:12  15:35-16:50
--------------------------------------------------
Larch hut: after 12:51 take Forest road.
  Until then, Miners' path at Windy col and Steps
  at Tarn will do.
  Last chance 14:56, to Bus stop.
Windy col: after 12:31 take Miners' path.
  Until then, Steps at Tarn will do.
  Last chance 14:13, to Tarn, then take Steps at
  Tarn.
Tarn: after 14:33 take Steps.
  Last chance 15:04, to Bus stop.
--------------------------------------------------
Windy col: after 14:13 head for Mill inn.
  Last chance 15:36, by Miners' path at Windy col
  and Beck path at Tarn.
Grey Crag: after 15:09 escape by North ridge.
  Until then, Beck path at Tarn will do.
  Last chance 15:24, to Oberdorf.
  Be there by 17:20 (last bus 17:30).
Tarn: after 15:04 escape by Beck path.
  Until then, Steps at Tarn will do.
  Last chance 16:27, to Mill inn.
  Be there by 17:40 (no bus).
--------------------------------------------------
Arrive: when the last walker is likely to be in.
Range: covers 8 in 10 trials.
Leave by: the latest time for the whole route.
Each time to leave is on time in 95% of trials.
On a slow day the chance is less: turn sooner.
5 walkers, 2,000 trials, seed 1.
