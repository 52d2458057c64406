Time,Lat,Lon,AGL,IAS,Ground,Frozen,Replay,Slew
1799499997250,52,-1.02184,430,78.253,0,1,0,0
1799499998250,52,-1.02184,430,78.253,0,1,0,0
1799499999250,52,-1.02184,430,78.253,0,1,0,0
1799500000250,52,-1.02184,430,78.253,0,0,0,0
1799500001250,52,-1.02134,421.8,77.102,0,0,0,0
1799500002250,52,-1.02084,413.7,77.102,0,0,0,0
1799500003250,52,-1.02034,405.5,77.102,0,0,0,0
1799500004250,52,-1.01983,397.2,77.102,0,0,0,0
1799500005250,52,-1.01933,388.9,77.102,0,0,0,0
1799500006250,52,-1.01883,380.4,77.102,0,0,0,0
1799500007250,52,-1.01833,371.9,77.102,0,0,0,0
1799500008250,52,-1.01783,363.3,77.102,0,0,0,0
1799500009250,52,-1.01732,354.7,77.102,0,0,0,0
1799500010250,52,-1.01682,346,77.102,0,0,0,0
1799500011250,52,-1.01632,337.3,77.102,0,0,0,0
1799500012250,52,-1.01582,328.5,77.102,0,0,0,0
1799500013250,52,-1.01532,319.8,77.102,0,0,0,0
1799500014250,52,-1.01481,310.9,77.102,0,0,0,0
1799500015250,52,-1.01431,302.1,77.102,0,0,0,0
1799500016250,52,-1.01381,293.2,77.102,0,0,0,0
1799500017250,52,-1.01331,284.3,77.102,0,0,0,0
1799500018250,52,-1.01281,275.4,77.102,0,0,0,0
1799500019250,52,-1.01231,266.5,77.102,0,0,0,0
1799500020250,52,-1.0118,257.5,77.102,0,0,0,0
1799500021250,52,-1.0113,248.6,77.102,0,0,0,0
1799500022250,52,-1.0108,239.6,77.102,0,0,0,0
1799500023250,52,-1.0103,230.6,77.102,0,0,0,0
1799500024250,52,-1.0098,221.6,77.102,0,0,0,0
1799500025250,52,-1.00929,212.6,77.102,0,0,0,0
1799500026250,52,-1.00879,203.2,77.102,0,1,0,0
1799500027250,52,-1.00879,203.2,77.102,0,1,0,0
1799500028250,52,-1.00879,203.2,77.102,0,1,0,0
1799500029250,52,-1.00879,203.2,77.102,0,1,0,0
1799500030250,52,-1.00879,203.2,77.102,0,1,0,0
1799500031250,52,-1.00879,203.2,77.102,0,1,0,0
1799500032250,52,-1.00879,203.2,77.102,0,1,0,0
1799500033250,52,-1.00879,203.2,77.102,0,1,0,0
1799500034250,52,-1.00879,203.2,77.102,0,1,0,0
1799500035250,52,-1.00879,203.2,77.102,0,1,0,0
1799500036250,52,-1.00879,203.2,77.102,0,1,0,0
1799500037250,52,-1.00879,203.2,77.102,0,1,0,0
1799500038250,52,-1.00879,203.2,77.102,0,1,0,0
1799500039250,52,-1.00879,203.2,77.102,0,1,0,0
1799500040250,52,-1.00879,203.2,77.102,0,1,0,0
1799500041250,52,-1.00829,194.3,77.102,0,0,0,0
1799500042250,52,-1.00779,185.2,77.102,0,0,0,0
1799500043250,52,-1.00729,176.2,77.102,0,0,0,0
1799500044250,52,-1.00678,167.2,77.102,0,0,0,0
1799500045250,52,-1.00628,158.2,77.102,0,0,0,0
1799500046250,52,-1.00578,149.1,77.102,0,0,0,0
1799500047250,52,-1.00528,140.1,77.102,0,0,0,0
1799500048250,52,-1.00478,131,77.102,0,0,0,0
1799500049250,52,-1.00428,122,77.102,0,0,0,0
1799500050250,52,-1.00377,112.9,77.102,0,0,0,0
1799500051250,52,-1.00327,103.9,77.102,0,0,0,0
1799500052250,52,-1.00277,94.8,77.102,0,0,0,0
1799500053250,52,-1.00227,85.7,77.102,0,0,0,0
1799500054250,52,-1.00177,76.7,77.102,0,0,0,0
1799500055250,52,-1.00126,67.6,77.102,0,0,0,0
1799500056250,52,-1.00076,58.5,77.102,0,0,0,0
1799500057250,52,-1.00026,49.4,77.102,0,0,0,0
1799500058250,52,-0.99976,40.3,77.102,0,0,0,0
1799500059250,52,-0.99926,31.3,77.102,0,0,0,0
1799500060250,52,-0.99875,22.2,77.102,0,0,0,0
1799500061250,52,-0.99825,13.1,77.102,0,0,0,0
1799500062250,52,-0.99775,4,77.102,0,0,0,0
1799500063250,52,-0.99728,1.5,72.499,0,0,0,0
1799500064250,52,-0.99684,0,67.896,1,0,0,0
1799500065250,52,-0.99643,0,63.293,1,0,0,0
1799500066250,52,-0.99604,0,58.69,1,0,0,0
1799500067250,52,-0.99569,0,54.087,1,0,0,0
1799500068250,52,-0.99537,0,49.484,1,0,0,0
1799500069250,52,-0.99508,0,44.88,1,0,0,0
1799500070250,52,-0.99481,0,40.277,1,0,0,0
1799500071250,52,-0.99458,0,35.674,1,0,0,0
1799500072250,52,-0.99438,0,31.071,1,0,0,0
1799500073250,52,-0.99421,0,26.468,1,0,0,0
1799500074250,52,-0.99407,0,21.865,1,0,0,0
1799500075250,52,-0.99395,0,17.262,1,0,0,0
1799500076250,52,-0.99387,0,12.659,1,0,0,0
1799500077250,52,-0.99382,0,8.055,1,0,0,0
1799500078250,52,-0.9938,0,3.452,1,0,0,0
1799500079250,52,-0.9938,0,0,1,0,0,0
1799500080250,52,-0.9938,0,0,1,0,0,0
1799500081250,52,-0.9938,0,0,1,0,0,0
1799500082250,52,-0.9938,0,0,1,0,0,0
1799500083250,52,-0.9938,0,0,1,0,0,0
