Debrief at Meadow Field
1 attempt: 1 full stop
1 complete circuit
Flew 7.9 nm in 6:12

Attempt 1 at 6:36, runway 09: full stop
  Complete circuit, left-hand: 7.9 nm in 6:12
  Legs: upwind 0:24, crosswind 1:08, downwind 1:36, base 5:00, final 5:32
  Touchdown: 300 m past the threshold, on the centerline, 51 kt, sinking 315 fpm
  Outside the limits:
    1:44 downwind height error -201 ft, below the limit of -100 ft for 28 s
      began at 799 ft (downwind), 1152 m past the threshold, 1332 m left
