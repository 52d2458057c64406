Debrief at Meadow Field
2 attempts: 1 full stop, 1 unfinished
0 complete circuits
Flew 0.9 nm in 0:49
A resume or a replay_end may be missing, and nothing from 0:12 to 1:10 counts

Attempt 1 at 0:12, runway 09: unfinished
  Partial circuit: 0.2 nm in 0:10
  Legs: final 0:02
  Lowest point: 293 ft, 1086 m before the threshold, on the centerline
  Cut off at 0:12 by a reposition
  Left none of the limits

Attempt 2 at 1:58, runway 09: full stop
  Partial circuit: 0.6 nm in 0:35
  Legs: final 1:23
  Touchdown: 258 m past the threshold, on the centerline, 55 kt, sinking 180 fpm
  Left none of the limits
