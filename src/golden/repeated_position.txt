Debrief at Meadow Field
1 attempt: 1 touch-and-go
0 complete circuits
Flew 1.2 nm in 1:05

Attempt 1 at 0:52, runway 09: touch-and-go
  Partial circuit: 0.9 nm in 0:50
  Legs: final 0:02
  Touchdown: 240 m past the threshold, on the centerline, 55 kt, sinking 120 fpm
  Left none of the limits

Flight from 1:01, with no approach
  Partial circuit: 0.2 nm in 0:13
  Legs: upwind 1:01
  Cut off at 1:14 by the end of the log
