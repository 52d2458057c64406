Debrief at Meadow Field
1 attempt: 1 full stop
0 complete circuits
Flew 1.0 nm in 0:52
Left out 1 damaged row, at line 27

Attempt 1 at 1:20, runway 09: full stop
  Partial circuit: 0.9 nm in 0:50
  Legs: final 0:02
  Touchdown: 269 m past the threshold, on the centerline, 55 kt, sinking 120 fpm
  Left none of the limits
