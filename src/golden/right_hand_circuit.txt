Debrief at Meadow Field
1 attempt: 1 full stop
1 complete circuit
Flew 5.6 nm in 4:20

Attempt 1 at 4:44, runway 09: full stop
  Complete circuit, right-hand: 5.6 nm in 4:20
  Legs: upwind 0:24, crosswind 1:32, downwind 1:56, base 3:28, final 3:52
  Touchdown: 317 m past the threshold, 1 m right, 51 kt, sinking 330 fpm
  Left none of the limits
