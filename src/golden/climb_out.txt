Debrief at Meadow Field
1 attempt: 1 full stop
0 complete circuits
Flew 4.2 nm in 3:36

Attempt 1 at 4:00, runway 09: full stop
  Partial circuit, right-hand instead of left-hand: 4.2 nm in 3:36
  Legs: off the circuit 0:24, downwind 0:28, base 2:08, final 2:52
  Touchdown: 320 m past the threshold, on the centerline, 43 kt, sinking 240 fpm
  Left none of the limits
