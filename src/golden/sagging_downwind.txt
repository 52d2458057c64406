Debrief at Meadow Field
1 attempt: 1 full stop
1 complete circuit
Flew 5.9 nm in 4:36

Attempt 1 at 5:00, runway 09: full stop
  Complete circuit, left-hand: 5.9 nm in 4:36
  Legs: upwind 0:24, crosswind 1:40, downwind 1:56, base 3:50, final 4:04
  Touchdown: 249 m past the threshold, on the centerline, 55 kt, sinking 180 fpm
  Outside the limits:
    2:42 downwind height error -309 ft, below the limit of -100 ft for 26 s
      began at 691 ft (downwind), 1113 m past the threshold, 774 m left
