Debrief at Meadow Field
2 attempts: 2 full stop
0 complete circuits
Flew 1.3 nm in 1:09
The log ends in a replay, so nothing after 1:49 counts

Attempt 1 at 0:32, runway 09: full stop
  Partial circuit: 0.5 nm in 0:30
  Legs: final 0:02
  Touchdown: 280 m past the threshold, on the centerline, 55 kt, sinking 144 fpm
  Left none of the limits

Attempt 2 at 1:31, runway 09: full stop
  Partial circuit: 0.6 nm in 0:35
  Legs: final 0:55
  Touchdown: 232 m past the threshold, on the centerline, 55 kt, sinking 150 fpm
  Left none of the limits
