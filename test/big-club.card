A big club's long day
Start 07:30. Be down by 18:20.
(last bus 18:30, dark 19:10, 10 min spare)
The whole route is on time in 100% of trials.
--------------------------------------------------
Junction  Arrive  Range        Rest  Leave by
Post 0     07:30                        08:45
Post 1     07:52  07:50-07:59           09:10
Post 2     08:19  08:14-08:28           09:40
Post 3     08:46  08:38-08:56           10:09
Post 4     09:06  08:56-09:18           10:31
Post 5     09:37  09:24-09:50    10     11:14
Post 6     10:11  09:57-10:27           11:38
Post 7     10:35  10:18-10:52           12:04
Post 8     10:57  10:39-11:16           12:29
Post 9     11:25  11:05-11:46           13:00
Post 10    11:46  11:24-12:08    10     13:33
Post 11    12:14  11:50-12:38           13:53
Post 12    12:36  12:11-13:02           14:17
Post 13    12:47  12:21-13:14           14:29
Post 14    13:02  12:35-13:30           14:46
Post 15    13:16  12:47-13:45    10     15:11
Post 16    13:42  13:12-14:12           15:29
Post 17    14:00  13:29-14:32           15:49
Post 18    14:16  13:43-14:49           16:06
Post 19    14:35  14:01-15:10           16:28
Post 20    14:55  14:20-15:32    10     17:00
Post 21    15:25  14:48-16:03           17:21
Post 22    15:45  15:06-16:25           17:43
Post 23    15:59  15:19-16:40           17:59
Post 24    16:12  15:31-16:54
--------------------------------------------------
Post 1: after 14:49 take Bypass 1.
  Until then, Bypass 4 at Post 4 and Descent 6 at
  Post 6 will do.
  Last chance 15:05, to Post 3, then take Bypass 4
  at Post 4 and Descent 6 at Post 6.
Post 4: after 15:45 take Bypass 4.
  Until then, Descent 6 at Post 6 will do.
  Last chance 16:10, to Post 6, then take Descent
  6 at Post 6.
Post 6: after 13:46 take Descent 6.
  Until then, Bypass 7 at Post 7 and Descent 11 at
  Post 11 will do.
  Last chance 16:54, to Post 24.
Post 7: after 13:56 take Bypass 7.
  Until then, Descent 11 at Post 11 will do.
  Last chance 14:12, to Post 9, then take Descent
  11 at Post 11.
Post 10: Bypass 10 is no quicker than Descent 11
  at Post 11.
  Last chance 15:02, to Post 12, then take Bypass
  13 at Post 13 and Descent 15 at Post 15.
Post 11: after 15:06 take Descent 11.
  Until then, Bypass 13 at Post 13 and Descent 15
  at Post 15 will do.
  Last chance 15:46, to Post 24.
Post 13: after 15:35 take Bypass 13.
  Until then, Descent 15 at Post 15 will do.
  Last chance 15:44, to Post 15, then take Descent
  15 at Post 15.
Post 15: after 15:56 take Descent 15.
  Until then, Bypass 16 at Post 16 and Bypass 19
  at Post 19 and Bypass 22 at Post 22 will do.
  Last chance 16:17, to Post 24.
Post 16: after 16:02 take Bypass 16.
  Until then, Bypass 19 at Post 19 and Bypass 22
  at Post 22 will do.
  Last chance 16:14, to Post 18, then take Bypass
  19 at Post 19 and Bypass 22 at Post 22.
Post 19: after 16:49 take Bypass 19.
  Until then, Descent 20 at Post 20 will do.
  Last chance 17:01, to Post 21, then take Bypass
  22 at Post 22.
Post 20: after 17:09 take Descent 20.
  Until then, Bypass 22 at Post 22 will do.
  Last chance 17:23, to Post 24.
Post 22: after 17:43 take Bypass 22.
  Last chance 17:52, to Post 24.
--------------------------------------------------
Arrive: when the last walker is likely to be in.
Range: covers 8 in 10 trials.
Leave by: the latest time for the whole route.
Each time to leave is on time in 95% of trials.
On a slow day the chance is less: turn sooner.
30 walkers, 100,000 trials, seed 1.
