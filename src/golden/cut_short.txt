Debrief at Meadow Field
1 attempt: 1 full stop
0 complete circuits
Flew 1.1 nm in 0:59
Left out 1 damaged row, at line 79

Attempt 1 at 0:55, runway 09: full stop
  Partial circuit: 1.0 nm in 0:53
  Legs: final 0:02
  Touchdown: 190 m past the threshold, on the centerline, 59 kt, sinking 402 fpm, 2 bounces
  Outside the limits:
    0:55 touchdown sink rate 402 fpm, above the limit of 300 fpm
    0:55 bounces 2, above the limit of 1
