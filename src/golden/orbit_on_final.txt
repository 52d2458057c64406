Debrief at Meadow Field
2 attempts: 1 full stop, 1 climb away
0 complete circuits
Flew 4.8 nm in 4:16

Attempt 1 at 0:44, runway 09: climb away
  Partial circuit: 0.7 nm in 0:36
  Legs: final 0:08
  Lowest point: 603 ft, 3018 m before the threshold, on the centerline
  Left none of the limits

Attempt 2 at 4:20, runway 09: full stop
  Partial circuit, left-hand: 4.1 nm in 3:36
  Legs: upwind 0:44, crosswind 1:04, downwind 1:32, base 2:04, final 2:32
  Touchdown: 267 m past the threshold, on the centerline, 55 kt, sinking 405 fpm
  Left none of the limits
