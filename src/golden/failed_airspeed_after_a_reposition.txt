Debrief at Meadow Field
0 attempts
0 complete circuits
Flew 1.2 nm in 1:04
The airspeed was too low for flight from 0:16 to 1:12, so an attempt may be missing
