Debrief at Meadow Field
2 attempts: 1 full stop, 1 touch-and-go
1 complete circuit
Flew 6.0 nm in 5:12

Attempt 1 at 1:08, runway 09: touch-and-go
  Partial circuit: 1.1 nm in 1:00
  Legs: final 0:08
  Touchdown: 283 m past the threshold, on the centerline, 0 kt, sinking 390 fpm
  Left none of the limits

Attempt 2 at 5:24, runway 09: full stop
  Complete circuit, left-hand: 4.8 nm in 4:08
  Legs: upwind 1:16, crosswind 2:08, downwind 2:28, base 4:12, final 4:32
  Touchdown: 261 m past the threshold, 1 m left, 0 kt, sinking 480 fpm
  Left none of the limits
