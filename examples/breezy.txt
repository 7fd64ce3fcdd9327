20May 1/1 Summit: 06-08h 30kph -25C, 08-10h 32kph -25C !WIND; Col: 06-10h 35kph -20C
peakcast: 2027-05-20: the summit is "Summit", the highest camp, so --summit-wind holds there
