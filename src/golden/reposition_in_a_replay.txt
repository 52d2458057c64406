Debrief at Meadow Field
2 attempts: 1 full stop, 1 unfinished
0 complete circuits
Flew 2.7 nm in 2:24

Attempt 1 at 1:04, runway 09: unfinished
  Partial circuit: 0.9 nm in 0:48
  Legs: final 0:16
  Lowest point: 292 ft, 1104 m before the threshold, on the centerline
  Cut off at 1:04 by a reposition
  Left none of the limits

Attempt 2 at 3:08, runway 09: full stop
  Partial circuit: 1.6 nm in 1:28
  Legs: final 1:40
  Touchdown: 283 m past the threshold, on the centerline, 51 kt, sinking 390 fpm
  Left none of the limits
