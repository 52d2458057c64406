Debrief at Meadow Field
1 attempt: 1 full stop
0 complete circuits
Flew 0.9 nm in 0:48

Attempt 1 at 1:04, runway 09: full stop
  Partial circuit: 0.9 nm in 0:46
  Legs: final 0:02
  Touchdown: 217 m past the threshold, on the centerline, 59 kt, sinking 150 fpm
  Left none of the limits
