Debrief at Meadow Field
1 attempt: 1 full stop
0 complete circuits
Flew 1.0 nm in 0:55
The log ends in a pause, so nothing after 1:13 counts
Left out 2 damaged rows, the first at line 2

Attempt 1 at 0:55, runway 09: full stop
  Partial circuit: 1.0 nm in 0:53
  Legs: final 0:02
  Touchdown: 247 m past the threshold, on the centerline, 55 kt, sinking 150 fpm
  Left none of the limits
