# peakcast

Condenses hourly mountain forecasts into a few short messages for a satellite messenger. It merges
similar hours and altitudes, and keeps every dangerous spell and every calm window between them.

    stet build
    tmp/main --max-wind 40 --min-temp -30 --max-snow 2 examples/everest.csv

That turns 144 rows for six camps into three messages, one to a line:

    20May 1/3 Summit: 00-05h 78kph -31C !WIND !COLD, 05-14h 38kph -30C, 14-19h 72kph -28C !WIND, 19-22h 85kph -30C !WIND, 22-24h 77kph -31C !WIND !COLD
    20May 2/3 Col: 00-04h 62kph -26C !WIND, 04-15h 39kph -25C, 15-24h 68kph -25C !WIND; C3: 00-01h 44kph -21C !WIND, 01-19h 40kph -21C 1.2cm/h
    20May 3/3 C3: 19-23h 47kph -20C 0.6cm/h !WIND, 23-24h 40kph -21C; C2+C1+BC: 00-17h 24kph -16C 2cm/h, 17-18h 20kph -10C 2.6cm/h !SNOW, 18-24h 25kph -16C 2cm/h

## Reading a message
- `20May 2/3` is the second of three messages for 20 May. Each can be read without the others.
- `C2+C1+BC:` names the camps that the periods after it are for, from the highest down.
- `05-14h` is from 05:00 until 14:00. An hour that's in no period had no forecast.
- `38kph -30C 1.2cm/h` is the strongest wind, the lowest temperature and the heaviest snowfall in
  any of those hours, at any of those camps. Snow is left out if there's none.
- `!WIND`, `!COLD` and `!SNOW` mean that every hour of the period is beyond that limit. Without the
  word, every hour is inside it.

## Running it
The forecast is CSV, from a file or standard input, with a row for each hour at each camp:

    time,camp,altitude_m,wind_kph,temp_c,snow_cm
    2027-05-20T06:00,Summit,8849,38.2,-29.5,0

Times are whole hours on the team's own clock. Days have to be in order, and a day's rows may be in
any order. Each day is printed as soon as the next begins, so memory doesn't grow with the days.

| Option | Meaning |
|-|-|
| `--max-wind KPH`, `--min-temp CELSIUS`, `--max-snow CM` | The team's limits, all required. Snow is for one hour. A figure that equals its limit is inside it. |
| `--chars N` | The most characters in a message, 160 by default. |
| `--messages N` | How many messages a day should fit in, 3 by default. More buys more detail. |

To fit a day, it merges more and more freely. The highest camp is the summit, which stays on its
own, is followed three times as closely as the others, and more closely still if there's room left.
If the crossings of the limits need more messages than `--messages`, they get them, with a warning.

It exits with 1 for a mistake in the forecast, with 2 for a wrong option, a file that can't be read
or a `--chars` too small for one period, and with 3 if output was lost.

## What's proved
Whenever a day's messages are made, from its figures as they were read:
- No message is longer than `--chars`.
- Each forecast hour is in exactly one period for each camp, and no other hour is in any.
- A period's figures never understate the wind, the cold or the snow of any of its hours.
- All of a period's hours are on the same side of each limit as its figures.
- The summit is never merged with another camp, and has a tighter tolerance than the rest.
- Each worded period is in exactly one message, whole, after a heading and its camps' names.

## What's only tested
- Reading the CSV, rounding its figures, sorting it into days and camps, and printing.
- Putting periods into words: that the dates, names, hours, figures and `!` marks are the right ones.
  A separate reader checks the printed messages for generated forecasts, one at a time, against the
  unrounded input.
- That a day does get its messages, that it fits `--messages` when it can, and that spare characters
  go to the summit.
- Large input: ten years at six camps, and one day at 4,000.
