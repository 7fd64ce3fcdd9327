20May 1/3 Summit: 00-05h 78kph -31C !WIND !COLD, 05-14h 38kph -30C, 14-19h 72kph -28C !WIND, 19-22h 85kph -30C !WIND, 22-24h 77kph -31C !WIND !COLD
20May 2/3 Col: 00-04h 62kph -26C !WIND, 04-15h 39kph -25C, 15-24h 68kph -25C !WIND; C3: 00-01h 44kph -21C !WIND, 01-19h 40kph -21C 1.2cm/h
20May 3/3 C3: 19-23h 47kph -20C 0.6cm/h !WIND, 23-24h 40kph -21C; C2+C1+BC: 00-17h 24kph -16C 2cm/h, 17-18h 20kph -10C 2.6cm/h !SNOW, 18-24h 25kph -16C 2cm/h
