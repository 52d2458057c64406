Debrief at Meadow Field
1 attempt: 1 full stop
1 complete circuit
Flew 14.9 nm in 11:04

Attempt 1 at 11:28, runway 09: full stop
  Complete circuit, left-hand: 14.9 nm in 11:04
  Legs: upwind 0:24, crosswind 1:40, downwind 2:08, base 3:28, upwind 4:04, crosswind 5:40, upwind 6:16, crosswind 6:56, downwind 7:20, base 10:08, final 10:24
  Touchdown: 285 m past the threshold, on the centerline, 47 kt, sinking 390 fpm
  Left none of the limits
