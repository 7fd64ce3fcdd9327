# peakcast

peakcast is for an expedition's weather adviser, who has to reach the climbers through a satellite
messenger that takes only short texts. It reads an hourly forecast for the mountain's camps, and
prints a few messages for each day. It merges similar hours and altitudes, but keeps every dangerous
spell and every calm window between them. Given a route, it also says when the team can leave for
the summit.

Before you rely on its messages, read [Before you send](#before-you-send).

## Running it
In this folder, build the program, and then give it the team's limits and a forecast:

    stet build
    tmp/main --max-wind 40 --min-temp -30 --max-snow 2 examples/everest.csv

That turns 144 rows for six camps into three messages, one to a line:

    20May 1/3 Summit: 00-05h 78kph -31C !WIND !COLD, 05-14h 38kph -30C, 14-19h 72kph -28C !WIND, 19-22h 85kph -30C !WIND, 22-24h 77kph -31C !WIND !COLD
    20May 2/3 Col: 00-04h 62kph -26C !WIND, 04-15h 39kph -25C, 15-24h 68kph -25C !WIND; C3: 00-01h 44kph -21C !WIND, 01-19h 40kph -21C 1.2cm/h
    20May 3/3 C3: 19-23h 47kph -20C 0.6cm/h !WIND, 23-24h 40kph -21C; C2+C1+BC: 00-17h 24kph -16C 2cm/h, 17-18h 20kph -10C 2.6cm/h !SNOW, 18-24h 25kph -16C 2cm/h

### The forecast
The forecast is CSV, from a file or standard input, with a row for each hour at each camp:

    time,camp,altitude_m,wind_kph,temp_c,snow_cm
    2027-05-20T06:00,Summit,8849,38.2,-29.5,0

| Column | What it holds |
|-|-|
| `time` | A whole hour on the team's own clock, with no zone. |
| `camp` | A name, which may have ASCII letters, digits, spaces and `- . _ '`. |
| `altitude_m` | The camp's altitude in meters, from 0 to 9000. Each day's highest camp is its summit, and a tie goes to the first by name. |
| `wind_kph` | The wind in km/h, from 0 to 999. |
| `temp_c` | The temperature in degrees Celsius, from -99 to 60. |
| `snow_cm` | The snow that falls in that hour, in centimeters, from 0 to 99.9. |

The columns may be in any order, and others are ignored. Days have to be in order, but a day's rows
may be in any order. A figure that's blank, or outside its range before rounding, is refused.

The last row has to end with a newline, LF or CR LF, since a download that broke off could turn a
wind of 120 into 12. Without one it's a bad row, even if it looks whole, so a file from some editors
needs one added.

### The options
| Option | Meaning |
|-|-|
| `--max-wind KPH`, `--min-temp CELSIUS`, `--max-snow CM` | The team's limits, all required. Each has its column's range, and is a whole number, except that snow may have tenths. A figure that equals its limit is inside it. |
| `--summit-wind KPH` | The strongest wind that the team accepts at the summit: a whole number from 0 up to `--max-wind`, which is the default. |
| `--chars N` | The most characters in a message, 160 by default. |
| `--messages N` | How many messages a day should fit in, 3 by default. More leaves room for more detail. Push messages don't count. |
| `--push ROUTE` | Say when to leave on this route. Each leg is a camp's name and whole hours, at least 1, with at most 24 in all. |

An option that's given twice is refused, even with the same value.

### How a run ends
Each day's own messages are printed as soon as the next day begins. Warnings and errors go to
standard error.

| Exit code | Meaning |
|-|-|
| 0 | All the messages were printed. There may still be warnings. |
| 1 | The forecast has a mistake. |
| 2 | An option is wrong, the file can't be read, or `--chars` is too small for one of the periods. |
| 3 | A message, or the line that names the summit, couldn't be written. |

## Before you send
- **Check the exit code.** Days that were printed before an error stay printed, and may be
  incomplete. A forecast that's sorted by camp can print a day for one camp alone before it fails.
- **With `--summit-wind`, read the line that names the summit.** The program can't know which summit
  is the team's. If it names another camp, the team's summit is judged by `--max-wind`, and a `GO`
  may be false. That happens if its altitude is wrong, or if the forecast has Everest and the team
  is climbing Lhotse.
- **Check that the forecast is whole.** One that's cut off exactly between rows can't be told from a
  short one, so its messages are printed with no warning.
- **Leave out the row of an unknown hour.** A mark for a missing figure can't be told from weather if
  it's inside the figure's range, such as a wind of 0 or a temperature of -99. An altitude of 0 is
  sea level, so writing it for an unknown one can change which camp is the summit.
- **Tell the team yourself if snow will pile up.** A message gives the heaviest hour's snow and no
  total, so a shower and a day of snow can look alike.
- **Look for two sets of messages with the same date.** A mistyped year in the first or last row
  makes a second set, with no warning.
- **Keep stray quotes, such as ditto marks, out of a column of notes.** Two of them hide the rows
  that they span. That's normally refused, but a row whose time is mistyped too can stay hidden.
- **Round any figures that a script works out.** A figure's 17th digit can count, so
  2.0000000000000004 is beyond a limit of 2, and can cost the team a window.

## Reading a message
- `20May 2/3` is the second of three messages for 20 May. Each can be read without the others.
- `C2+C1+BC:` names the camps that the periods after it are for, from the highest down.
- `05-14h` is from 05:00 until 14:00. A camp's periods may go on in the next message. An hour that's
  in none of the day's messages had no forecast.
- `38kph -30C 1.2cm/h` is the strongest wind, the lowest temperature and the heaviest snowfall in
  any of those hours, at any of those camps. Each is rounded toward worse weather, to a whole km/h,
  a whole degree or 0.1 cm. Snow is left out if there's none.
- `!WIND`, `!COLD` and `!SNOW` mean that every hour of the period is beyond that limit. Without the
  word, every hour is inside it. Messages don't say what the limits are.

## A wind limit for the summit
`--summit-wind` gives the summit a wind limit of its own, and every other camp keeps `--max-wind`:

    tmp/main --max-wind 40 --min-temp -30 --max-snow 2 --summit-wind 30 examples/breezy.csv

Here 32 km/h is marked at the summit, and 35 isn't at Col. The second line is on standard error:

    20May 1/1 Summit: 06-08h 30kph -25C, 08-10h 32kph -25C !WIND; Col: 06-10h 35kph -20C
    peakcast: 2027-05-20: the summit is "Summit", the highest camp, so --summit-wind holds there

The summit is each day's highest camp, whatever it's called, so **check that this line names the
team's summit.** When `--summit-wind` is below `--max-wind`, the line follows the first day's own
messages, and those of each day whose summit has another name than on the forecast's previous day.

## When to leave for the summit
`--push` takes the team's route for a summit push, and says at which hours they can leave:

    tmp/main --max-wind 40 --min-temp -30 --max-snow 2 --messages 1 --push Col:3,Summit:9,Col:4 examples/push.csv

That route is 3 hours in Col's weather, then 9 in Summit's, then 4 in Col's. Each day's own messages
are followed by its push messages, which give a verdict for each start from 00:00 to 23:00:

    20May 1/1 Summit: 00-16h 78kph -29C !WIND, 16-20h 63kph -27C !WIND, 20-22h 48kph -28C !WIND, 22-24h 38kph -28C; Col: 00-19h 60kph -25C !WIND, 19-24h 35kph -23C
    20May PUSH 1/1 Col 3h>Summit 9h>Col 4h: leave 00:00-18:00 NO !WIND, 19:00-23:00 GO 38kph -29C 0.5cm/h
    21May 1/1 Summit: 00-11h 34kph -29C, 11-15h 60kph -25C !WIND, 15-24h 74kph -28C !WIND; Col: 00-15h 36kph -24C 0.5cm/h, 15-24h 58kph -23C !WIND
    21May PUSH 1/1 Col 3h>Summit 9h>Col 4h: leave 00:00-23:00 NO !WIND

- `20May PUSH 1/1` is the only push message for starts on 20 May. They're numbered apart from the
  day's own, and each repeats the route, so it can be read without the others.
- `19:00-23:00` is five starts, since the first and the last are both included. One start is `19:00`.
- `GO` means that every hour of the push has a forecast, at that leg's camp, inside all the limits.
  Leaving at 19:00 on 20 May, the team is in Col's weather until 22:00, in Summit's through midnight
  until 07:00 on 21 May, and in Col's again until 11:00. The summit's storm at 19:00 doesn't count.
- `--summit-wind` holds for a push's hours at the summit, and `--max-wind` for the rest. With
  `--summit-wind 30`, every start above is `NO !WIND`.
- `38kph -29C 0.5cm/h` is the worst that any of the period's starts meets. Here the heaviest snow
  falls at Col at 11:00 on 21 May, so only the later starts meet it.
- `NO !WIND` means that the push meets an hour beyond that limit. Each limit that it's known to
  cross has its mark, even if other hours have no forecast.
- `UNKNOWN` means that no hour is known to be beyond a limit, but some have no forecast. It's not a
  `GO`. Expect it late on the forecast's last day.

A day's push messages wait until the forecast's next day is complete, or the input ends well. So a
bad row also holds back those of the day before the one being held. If a camp on the route has no
rows on one of the forecast's days, there's a warning, in case it's misspelled.

## How much detail a day keeps
A tolerance is the most that merging may overstate a figure. The finest are 3 km/h, 1 degree and
0.3 cm at the summit, and three times that below it. A day that can fit `--messages` at those is
told at them. Otherwise it's merged more and more freely until it fits, though never across a limit.
The summit stays on its own, and is followed three times as closely as the other camps, or more
closely still if there's room left.

Allowing more messages never widens the tolerance for the camps below the summit, though it may cost
the summit what it had from spare room. If no safe merging fits `--messages`, the day gets the
fewest messages that it can have, with a warning.

When a quick merging may not be good enough, the program searches all the safe ways to merge a
camp's hours, and to merge neighboring camps for the whole day. The comment on `compose`, in
src/bulletins.stet, says when. The search's time grows with the camps times the camps that a message
can name, so 4,000 camps take a few seconds at 160 characters, and up to a minute at 12,000.

## What's proved
`stet prove` shows that the statements in this section hold for every input.

The proofs start from a row's cells, once its time has been read and its figures have been read as
64-bit floats. They end at the printed messages, and are about runs that end without a panic. They
all take "day" and "summit" in these senses:
- A day is the rows that were read before a later date or the end of the input. Nothing proves that
  those are all of its rows. If more come later, the run fails, but the day has been printed.
- The summit is the day's highest camp by `altitude_m`, and of two that tie, the first by name. If
  that isn't the team's summit, the team's is judged by `--max-wind`, in pushes too.

These hold from a row to a day:
- Each figure is taken from its own column, and rounded to the next step toward worse weather. That
  never moves it across a limit, and the rounding refuses no figure that's in range.
- A row whose altitude is outside 0 to 9000 is bad, and one inside is never called out of range. The
  same goes for a temperature outside -99 to 60, before rounding.
- In a run that succeeds, no row is skipped or made up, and each day is printed once. Splitting the
  text into rows is only tested.
- A day has each of its rows at that row's camp and hour, and nothing else.
- Once its cells are accepted, a row is refused just when it goes back a day, repeats a camp's hour
  or gives a camp a second altitude on the same day. That good cells are accepted is only tested.
- A line that's found to have no newline is a bad row. Finding that out is only tested.
- Once a row is found to be bad or a read fails, no more messages are printed, and the exit code
  isn't 0.

These hold from a day to its own printed lines, with the limits and `--chars` that were given:
- No message is longer than `--chars`.
- Each forecast hour is in exactly one period for each camp, and no other hour is in any.
- A period's figures never understate the wind, the cold or the snow of any of its hours.
- All of a period's hours are on the same side of each limit as its figures.
- The summit is never merged with another camp.
- A summit period has `!WIND` just when its hours are beyond `--summit-wind`, or `--max-wind` without
  it. Any other camp's has it just when they're beyond `--max-wind`. `!COLD` and `!SNOW` go by the
  same limits at every camp.
- Each line is exactly its date, its number and the total, and then whole periods, each after its
  own camps' names. Each period is in exactly one line.
- A period is printed with its own hours and figures.
- A day isn't refused if each of its hours at each camp would fit in a message of its own, even
  under the last such message's heading, such as `20May 144/144`.
- A day's messages go out in one write, and nothing is printed for a day that's refused.
- A day gets the warning about `--messages` just when it has more messages than that.
- If `--summit-wind` is below `--max-wind`, a line has named each day's summit before the next day is
  printed or the run succeeds. Its date, and which days have one, are only tested.

These hold from a route's legs and the days to the push lines, with the same limits and `--chars`:
- Legs are accepted just when they take from 1 to 24 hours in all.
- Each hour of a push is judged by the forecast for that leg's camp. After midnight that's the next
  calendar day's, and never a later day's.
- Each of a day's 24 starts is in exactly one period. It's `GO` just when every hour of the push has
  a forecast inside all the limits. It's `NO` just when an hour is beyond a limit, and is marked with
  each limit that's crossed and no other.
- `--summit-wind` holds in a push's hours at that day's summit, and `--max-wind` in the rest.
- A `GO`'s figures are the worst wind, cold and snow that any of its starts meets.
- Consecutive starts with the same verdict and marks are in one period.
- No push message is longer than `--chars`. Each is exactly its date, `PUSH`, its number and the
  total, the route, `leave` and whole periods. Each period is in exactly one message.
- In a run that succeeds, each day's push messages are printed once, after its own and before the
  next day's. Without `--push` there are none.
- A day's push messages wait until the forecast's next day has been read, or the input has ended.
  They go out in one write, and none is printed if they're refused.

## What's only tested
`stet test --scripts` tries the following on examples and on generated forecasts, which can't rule
out a mistake on other input. The tests of the whole command are in src/command, by subject.

- The CSV is split into the right rows and cells, and the command line, the route, the times and the
  names are read correctly. Stray quotes that would hide a row are refused, and so are a wrong
  `--summit-wind` and a repeated option. An error names the right line.
- A run's whole output is the same without `--summit-wind` as with it equal to `--max-wind`.
- A forecast that's cut off never gives a milder figure for an hour than the whole one had. The test
  cuts generated forecasts after each byte of a row, with any column last.
- Each `GO` from a forecast that's cut off is true to the whole one. The test cuts generated
  forecasts between rows and inside them.
- Push messages are in order, each is filled before the next, and there are as few as will fit.
  They're refused only if a period can't fit, and they leave a day's own messages as they were. The
  whole output for generated pushes is compared with a model's, and so are the warnings about camps.
- A day fits `--messages` whenever any safe merging does, has the fewest messages when there's a
  warning, and is refused only if no merging fits `--chars`. Generated days of up to 12 rows are
  compared with a model that tries every merging. Days of up to 24 hours and 12 camps are compared
  with a quicker model, which has to agree with that one on the small days. The search also has to
  find each period of a day, and each run of up to 12 neighbors below the summit, with no character
  to spare.
- The summit is followed more closely than the other camps, and spare characters go to it. A day is
  told at the finest tolerances whenever the model can fit it at them, and more messages never widen
  the lower camps' tolerance. Those last two are tried on generated days of up to 6 camps and 8
  hours. The proofs would allow any tolerance. A day that can't fit at the finest isn't promised the
  most detail that could fit.
- Each of a period's figures is some hour's. The proofs would allow worse ones on the same side of
  each limit.
- A whole line can be taken apart in only one way, and its camps and periods are in order. A
  separate reader checks the messages of generated forecasts, one at a time, against the unrounded
  input. Those forecasts have any limits, awkward names, and figures up to the ends of their ranges.
- A run ends without a panic, each failure has the right exit code, and a day is printed as soon as
  the next begins.
- Memory doesn't grow with the days. 10,000 days take at most 1 MB more than 30 do, even with
  `--push`, and a line with no end takes at most 10 MB more. That test needs GNU time.
- The program handles ten years at six camps, and one day at 4,000, with and without `--push` and
  `--summit-wind`.

## What's checked as it runs
When the search is used, the program panics, before it prints that day, if a plan has a gap or a
period that's too long, or if a day that was found to fit no longer does. It also panics if a row
lacks a column that was found in the header, a day has no camps, or a period has an hour with no
forecast. No test has reached any of these.
