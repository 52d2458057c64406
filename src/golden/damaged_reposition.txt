Debrief at Meadow Field
2 attempts: 1 full stop, 1 unfinished
0 complete circuits
Flew 1.0 nm in 0:54
Left out 1 damaged row, at line 21

Attempt 1 at 0:18, runway 09: unfinished
  Partial circuit: 0.3 nm in 0:16
  Legs: final 0:02
  Lowest point: 243 ft, 880 m before the threshold, on the centerline
  Cut off at 0:18 by a jump in position, taken as a reposition
  Left none of the limits

Attempt 2 at 0:54, runway 09: full stop
  Partial circuit: 0.6 nm in 0:34
  Legs: final 0:20
  Touchdown: 243 m past the threshold, on the centerline, 55 kt, sinking 180 fpm
  Left none of the limits
