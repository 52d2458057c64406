Debrief at Meadow Field
1 attempt: 1 full stop
0 complete circuits
Flew 1.1 nm in 0:50
Left out 3 damaged rows, the first at line 12

Attempt 1 at 0:50, runway 09: full stop
  Partial circuit: 1.0 nm in 0:48
  Legs: final 0:02
  Touchdown: 293 m past the threshold, on the centerline, 59 kt, sinking 150 fpm
  Outside the limits:
    0:15 approach speed 79 kt, above the limit of 75 kt for 26 s
      began at 296 ft (final), 1098 m before the threshold, on the centerline
