Debrief at Meadow Field
1 attempt: 1 full stop
0 complete circuits
Flew 1.6 nm in 1:32

Attempt 1 at 2:12, runway 09: full stop
  Partial circuit: 1.6 nm in 1:28
  Legs: final 0:16
  Touchdown: 256 m past the threshold, on the centerline, 55 kt, sinking 465 fpm
  Left none of the limits
