Debrief at Meadow Field
1 attempt: 1 climb away
1 complete circuit
Flew 6.9 nm in 5:10

Attempt 1 at 5:08, runway 09: climb away
  Complete circuit, left-hand: 6.4 nm in 4:44
  Legs: upwind 0:24, crosswind 1:46, downwind 2:08, base 4:24, final 4:48
  Lowest point: 690 ft, 2155 m before the threshold, 8 m left
  Outside the limits:
    2:52 downwind height error -210 ft, below the limit of -100 ft for 26 s
      began at 790 ft (downwind), 1198 m past the threshold, 1026 m left

Flight from 5:08, with no approach
  Partial circuit: 0.5 nm in 0:26
  Legs: upwind 5:08
  Cut off at 5:34 by the end of the log
