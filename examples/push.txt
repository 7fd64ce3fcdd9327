20May 1/1 Summit: 00-16h 78kph -29C !WIND, 16-20h 63kph -27C !WIND, 20-22h 48kph -28C !WIND, 22-24h 38kph -28C; Col: 00-19h 60kph -25C !WIND, 19-24h 35kph -23C
20May PUSH 1/1 Col 3h>Summit 9h>Col 4h: leave 00:00-18:00 NO !WIND, 19:00-23:00 GO 38kph -29C 0.5cm/h
21May 1/1 Summit: 00-11h 34kph -29C, 11-15h 60kph -25C !WIND, 15-24h 74kph -28C !WIND; Col: 00-15h 36kph -24C 0.5cm/h, 15-24h 58kph -23C !WIND
21May PUSH 1/1 Col 3h>Summit 9h>Col 4h: leave 00:00-23:00 NO !WIND
