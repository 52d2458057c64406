Debrief at Meadow Field
2 attempts: 1 full stop, 1 climb away
0 complete circuits
Flew 5.5 nm in 4:36

Attempt 1 at 2:08, runway 09: climb away
  Partial circuit, left-hand: 2.3 nm in 2:00
  Legs: upwind 0:08, crosswind 1:32, downwind 1:56
  Lowest point: 627 ft, 944 m past the threshold, 1048 m left
  Outside the limits:
    2:04 downwind height error -373 ft, below the limit of -100 ft for 8 s
      began at 630 ft (downwind), 1093 m past the threshold, 1048 m left

Attempt 2 at 4:40, runway 09: full stop
  Partial circuit, left-hand: 3.1 nm in 2:32
  Legs: downwind 2:08, base 3:20, final 3:40
  Touchdown: 304 m past the threshold, on the centerline, 47 kt, sinking 315 fpm
  Outside the limits:
    2:08 downwind height error -373 ft, below the limit of -100 ft for 24 s
      began at 627 ft (downwind), 944 m past the threshold, 1048 m left
