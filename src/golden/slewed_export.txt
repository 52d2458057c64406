Debrief at Meadow Field
3 attempts: 1 full stop, 2 unfinished
0 complete circuits
Flew 1.2 nm in 1:04

Attempt 1 at 0:11, runway 09: unfinished
  Partial circuit: 0.2 nm in 0:09
  Legs: final 0:02
  Lowest point: 374 ft, 1421 m before the threshold, on the centerline
  Cut off at 0:11 by a reposition
  Left none of the limits

Attempt 2 at 0:36, runway 09: unfinished
  Partial circuit: 0.4 nm in 0:19
  Legs: final 0:17
  Lowest point: 196 ft, 663 m before the threshold, on the centerline
  Cut off at 0:36 by a jump in position, taken as a reposition
  Left none of the limits

Attempt 3 at 1:14, runway 09: full stop
  Partial circuit: 0.5 nm in 0:30
  Legs: final 0:44
  Touchdown: 397 m past the threshold, on the centerline, 55 kt, sinking 150 fpm
  Outside the limits:
    1:02 threshold height 114 ft, above the limit of 80 ft
