Debrief at Meadow Field
1 attempt: 1 full stop
0 complete circuits
Flew 0.9 nm in 0:41

Attempt 1 at 0:37, runway 09: full stop
  Partial circuit: 0.8 nm in 0:35
  Legs: final 0:02
  Touchdown: 194 m past the threshold, on the centerline, 75 kt, sinking 564 fpm, 2 bounces
  Outside the limits:
    0:07 approach speed 79 kt, above the limit of 75 kt for 25 s
      began at 295 ft (final), 1023 m before the threshold, on the centerline
    0:37 touchdown sink rate 564 fpm, above the limit of 300 fpm
    0:37 bounces 2, above the limit of 1
