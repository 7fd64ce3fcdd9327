# Notes

## Rules that must always hold
Rules 2, 4, 6, 8, 11, 14 and 15 are about a day's own messages, and rule 10 is about its push
messages.

1. No message is longer than the device allows.
2. Every forecast hour is reported exactly once for each camp, and no other hour is.
3. No hour is windier, colder or snowier than its period says, and no push meets worse than its `GO`
   says. Wherever a forecast is cut off, what's sent is still true to the whole one in that way.
4. An hour beyond one of our limits never shares a period with an hour inside that limit, so no
   dangerous spell and no calm window is lost.
5. Any one message makes sense if the others are lost: it has its date, its number out of how many,
   its camps, its hours and its units. A push message also has `PUSH`, the whole route and `leave`.
6. The summit is never merged with another camp, and its weather is followed more closely.
7. Only one day's rows are held at a time. When a row is bad, nothing is printed for the day being
   held, and nor are the push messages of the day before it.
8. A day is refused, or takes more messages than were asked for, only if no safe merging of hours,
   and of neighboring camps for the whole day, does better.
9. No row reaches a message if its altitude is outside 0 to 9000, or it's warmer than 60 degrees.
10. A start is `GO` just when every hour of its push has a forecast, at the camp where we'll be,
    inside all our limits for that camp. Each start gets exactly one verdict.
11. A period has `!WIND` just when its hours are beyond its own camp's wind limit. That's
    `--summit-wind` at the summit, and `--max-wind` at every other camp. Leaving out `--summit-wind`
    is the same as setting it to `--max-wind`.
12. In a run that succeeds, the adviser is told of every camp that gets a stricter summit limit. If
    the line that names it can't be written, the run stops after that day's own messages, and exits
    with 3.
13. No option's value is silently dropped.
14. Allowing more messages never widens the tolerance for the camps below the summit.
15. If a safe merging within the finest tolerances fits `--chars` and `--messages`, the day is told
    that finely.

## Other rules
- Wind is rounded up to a whole km/h, temperature down to a whole degree, and snow up to 0.1 cm.
  Limits are in the same steps, so rounding never crosses one.
- A figure is first read as the nearest 64-bit float, and digits that are too fine for that don't
  count. So 40.00000000000000001 is inside a limit of 40, and 9000.00000000000000001 is an altitude
  of 9000.
- Wind has to be from 0 to 999, temperature from -99 to 60 and snow from 0 to 99.9, which keeps out
  kelvins and marks such as -9999. A blank figure is refused, so leave out the row of an unknown hour.
- A camp's name has only ASCII letters, digits, spaces and `- . _ '`, since a device may count other
  characters as several. It's matched exactly, and never shortened.
- Columns may be in any order, and others are ignored, but no two may have the same name. A row has
  to be UTF-8, and at most 1 MiB.
- A time may have a space for its `T`, and one with a zone is refused.
- A quoted cell may span lines, unless it has five or more commas with a time between them. That's
  taken for rows that were hidden by stray quotes, and refused.
- An error names the line where its row begins. But a line of over 2 MiB inside a quoted cell is named
  by its own number.
- A last line with no newline is reported as cut short, whatever else is wrong with it, and even if
  it's the header. Only a line of over 2 MiB is reported as too long instead. A cut just after a line
  break in a quoted cell is reported as a quote that isn't closed.
- A second row for a camp's hour, a second altitude for it within a day, and no rows at all are errors.
- A day ends at the first good row with a later date, or at the end of the input. So a forecast that's
  cut between rows, or sorted by camp, can print an incomplete day. Days that were printed before an
  error stay printed, so check the exit code before sending.
- Camps at the same altitude are in order of name.
- On a day with no rows for the real summit, as when a forecast is cut between rows, the highest camp
  that's left gets `--summit-wind`. That can add a `!WIND` or a `NO`, but never gives a `GO`.
- A push's hour is at the summit if its camp is the summit of that hour's own day. So one leg's wind
  limit can change at midnight.
- Even with room to spare, hours merge within the finest tolerances. But if `--chars` is too small for
  the merged period, they're sent apart.
- Weather on one side of every limit merges, however unlike it is, if that's what it takes to fit
  `--messages`. So with few messages, base camp may be told the cold of a camp far above it.
- With more messages, all camps get finer together, and the summit takes what's left over. So one more
  can cost the summit detail: the example at `--chars 140` has 19 summit periods in 9, and 14 in 10.
- Tolerances rise in steps of about an eighth. A tolerance is the most that a figure may be overstated,
  so with another message, an hour may still be told less exactly within the same or a narrower one.
- Camps merge only with their neighbors in altitude, and only for a whole day. They need forecasts
  for the same hours, and to be on the same side of each limit. Their names have to leave room for
  any period, unless the day only fits, or takes fewer messages, without that.
- A day that can't fit `--messages` may still keep detail that costs no extra message, so the warning
  doesn't mean that every period left is across a limit from the next.
- If a day is refused, the error quotes a single hour that doesn't fit.
- Periods end at midnight, so a spell that runs past it appears in both days.
- A leg's hours are digits alone, so `03` is 3, and `+3`, `3.0` and `3h` are refused. Only spaces are
  ignored in a route, and not tabs. Two legs in a row at one camp stay two legs in a message.
- `--push` takes the next argument even if it begins with a dash, since a camp's name may.
- Push messages wait for the forecast's next day even if that isn't the next calendar day, or the
  push is too short to reach it.
- A day's push messages are printed before the next day's own are tried. So if they can't fit, the
  next day isn't printed, and if the next day can't fit, they've still been printed.
- After a day's own messages come its warning about `--messages`, the line that names its summit, and
  its warnings about a route's camps that have no rows, in that order.
