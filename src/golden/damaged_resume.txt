Debrief at Meadow Field
2 attempts: 1 full stop, 1 unfinished
0 complete circuits
Flew 1.0 nm in 0:56
A resume or a replay_end may be missing, and nothing from 0:14 to 1:30 counts
Left out 1 damaged row, at line 18

Attempt 1 at 0:14, runway 09: unfinished
  Partial circuit: 0.2 nm in 0:12
  Legs: final 0:02
  Lowest point: 392 ft, 1518 m before the threshold, on the centerline
  Cut off at 0:14 by a reposition
  Left none of the limits

Attempt 2 at 2:13, runway 09: full stop
  Partial circuit: 0.7 nm in 0:40
  Legs: final 1:33
  Touchdown: 236 m past the threshold, on the centerline, 55 kt, sinking 180 fpm
  Left none of the limits
