Debrief at Meadow Field
3 attempts: 1 full stop, 1 touch-and-go, 1 climb away
2 complete circuits
Flew 12.4 nm in 10:13

Attempt 1 at 4:29, runway 24: touch-and-go
  Complete circuit, left-hand: 5.0 nm in 4:03
  Legs: upwind 0:26, crosswind 1:15, downwind 1:40, base 2:58, final 3:25
  Touchdown: 236 m past the threshold, on the centerline, 55 kt, sinking 132 fpm
  Left none of the limits

Attempt 2 at 9:04, runway 24: climb away
  Complete circuit, left-hand: 4.9 nm in 3:43
  Legs: upwind 4:36, crosswind 5:25, downwind 5:50, base 7:09, final 7:36
  Lowest point: 135 ft, 32 m before the threshold, 1 m left
  Outside the limits:
    6:07 downwind height error 136 ft, above the limit of 100 ft for 22 s
      began at 1109 ft (downwind), 1073 m past the threshold, 1170 m left
    8:46 approach speed 83 kt, above the limit of 75 kt for 19 s
      began at 300 ft (final), 736 m before the threshold, 1 m right

Flight from 9:04, with no approach
  Partial circuit: 1.0 nm in 0:51
  Legs: upwind 9:04, crosswind 9:48
  Cut off at 9:55 by a reposition

Attempt 3 at 11:45, runway 24: full stop
  Partial circuit: 1.5 nm in 1:27
  Legs: final 10:18
  Touchdown: 158 m past the threshold, 1 m right, 61 kt, sinking 420 fpm, 2 bounces
  Outside the limits:
    11:45 touchdown sink rate 420 fpm, above the limit of 300 fpm
    11:45 bounces 2, above the limit of 1
