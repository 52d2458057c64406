Debrief at Meadow Field
1 attempt: 1 full stop
0 complete circuits
Flew 7.5 nm in 5:44

Attempt 1 at 5:48, runway 09: full stop
  Partial circuit, left-hand: 7.4 nm in 5:40
  Legs: downwind 0:08, base 0:56, upwind 1:28, crosswind 2:08, downwind 3:00, base 4:16, final 4:48
  Touchdown: 247 m past the threshold, on the centerline, 55 kt, sinking 480 fpm
  Left none of the limits
