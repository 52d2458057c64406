Debrief at Meadow Field
1 attempt: 1 full stop
1 complete circuit
Flew 9.3 nm in 7:08

Attempt 1 at 7:32, runway 09: full stop
  Complete circuit, left-hand: 9.3 nm in 7:08
  Legs: upwind 0:24, crosswind 1:40, downwind 2:08, base 6:00, final 6:32
  Touchdown: 232 m past the threshold, on the centerline, 55 kt, sinking 480 fpm
  Outside the limits:
    2:44 downwind height error 300 ft, above the limit of 100 ft for 28 s
      began at 1300 ft (downwind), 1175 m past the threshold, 1334 m left
