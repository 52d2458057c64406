Debrief at Meadow Field
1 attempt: 1 climb away
0 complete circuits
Flew 1.3 nm in 1:08

Attempt 1 at 0:40, runway 09: climb away
  Partial circuit: 0.6 nm in 0:32
  Legs: final 0:08
  Lowest point: 1108 ft, 4656 m before the threshold, on the centerline
  Left none of the limits

Flight from 0:40, with no approach
  Partial circuit: 0.6 nm in 0:32
  Legs: upwind 0:40
  Cut off at 1:12 by the end of the log
