Debrief at Meadow Field
0 attempts
0 complete circuits
Flew 1.0 nm in 0:50
Left out 19 damaged rows, the first at line 38

Flight from 0:23, with no approach
  Partial circuit: 0.7 nm in 0:35
  Legs: upwind 0:23
  Cut off at 0:58 by a gap in the log

Flight from 1:11, with no approach
  Partial circuit: 0.3 nm in 0:13
  Legs: upwind 1:11
  Cut off at 1:24 by the end of the log
