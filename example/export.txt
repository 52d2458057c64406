Debrief at Meadow Field
2 attempts: 1 full stop, 1 climb away
0 complete circuits
Flew 2.5 nm in 2:16

Attempt 1 at 1:04, runway 24: climb away
  Partial circuit: 1.2 nm in 0:56
  Legs: base 0:02, final 0:16
  Lowest point: 135 ft, 32 m before the threshold, 1 m left
  Outside the limits:
    0:46 approach speed 83 kt, above the limit of 75 kt for 19 s
      began at 300 ft (final), 736 m before the threshold, 1 m right

Flight from 1:04, with no approach
  Partial circuit: 0.5 nm in 0:26
  Legs: upwind 1:04
  Cut off at 1:30 by a reposition

Attempt 2 at 2:19, runway 24: full stop
  Partial circuit: 0.7 nm in 0:43
  Legs: final 1:36
  Touchdown: 158 m past the threshold, 1 m right, 61 kt, sinking 419 fpm, 2 bounces
  Outside the limits:
    2:19 touchdown sink rate 419 fpm, above the limit of 300 fpm
    2:19 bounces 2, above the limit of 1
