Debrief at Meadow Field
1 attempt: 1 full stop
0 complete circuits
Flew 1.1 nm in 1:01

Attempt 1 at 1:00:27, runway 09: full stop
  Partial circuit: 1.0 nm in 0:55
  Legs: final 59:32
  Touchdown off the runway: 869 m past the threshold, 28 m left, 55 kt, sinking 240 fpm, 2 bounces
  Outside the limits:
    59:37 approach sink rate 1200 fpm, above the limit of 1000 fpm for 10 s
      began at 500 ft (final), 855 m before the threshold, 45 m left
    59:37 centerline offset 45 m, above the limit of 30 m for 39 s
      began at 500 ft (final), 855 m before the threshold, 45 m left
    1:00:02 threshold height 191 ft, above the limit of 80 ft
    1:00:27 touchdown distance 869 m, above the limit of 400 m
    1:00:27 bounces 2, above the limit of 1
