Debrief at Meadow Field
1 attempt: 1 full stop
1 complete circuit
Flew 4.4 nm in 3:39

Attempt 1 at 4:03, runway 09: full stop
  Complete circuit, left-hand: 4.4 nm in 3:39
  Legs: upwind 0:24, crosswind 1:16, downwind 1:38, base 2:38, final 3:00
  Touchdown: 325 m past the threshold, 1 m left, 55 kt, sinking 180 fpm
  Outside the limits:
    1:59 downwind height error 188 ft, above the limit of 100 ft for 13 s
      began at 1106 ft (downwind), 687 m past the threshold, 1046 m left
    3:50 threshold height 88 ft, above the limit of 80 ft
