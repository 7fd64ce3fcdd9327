# Notes

## Rules that must always hold
Rules 2, 4, 6, 8, 11, 14 and 15 are about a day's own messages, and rule 10 is about its push
messages.

1. No message is longer than the device allows.
2. Every forecast hour is reported exactly once for each camp, and no other hour is.
3. No hour is windier, colder or snowier than its period says, and no push meets worse than its `GO`
   says. Wherever a forecast is cut off, what's sent is still true to the whole one in that way.
4. An hour beyond one of our limits never shares a period with an hour inside that limit, so no
   dangerous spell and no calm window is lost.
5. Any one message makes sense if the others are lost: it has its date, its number out of how many,
   its camps, its hours and its units. A push message also has `PUSH`, the whole route and `leave`.
6. The summit is never merged with another camp, and its weather is followed more closely.
7. Only one day's rows are held at a time. When a row is bad, nothing is printed for the day being
   held, and nor are the push messages of the day before it.
8. A day is refused, or takes more messages than were asked for, only if no safe merging of hours,
   and of neighboring camps for the whole day, does better.
9. No row reaches a message if its altitude is outside 0 to 9000, or it's warmer than 60 degrees.
10. A start is `GO` just when every hour of its push has a forecast, at the camp where we'll be,
    inside all our limits for that camp. Each start gets exactly one verdict.
11. A period has `!WIND` just when its hours are beyond its own camp's wind limit. That's
    `--summit-wind` at the summit, and `--max-wind` at every other camp. Leaving out `--summit-wind`
    is the same as setting it to `--max-wind`.
12. In a run that succeeds, the adviser is told of every camp that gets a stricter summit limit. If
    the line that names it can't be written, the run stops after that day's own messages, and exits
    with 3.
13. No option's value is silently dropped.
14. Allowing more messages never widens the tolerance for the camps below the summit.
15. If a safe merging within the finest tolerances fits `--chars` and `--messages`, the day is told
    that finely.

## Other rules
- A figure is first read as the nearest 64-bit float, and digits that are too fine for that don't
  count. So 40.00000000000000001 is inside a limit of 40, and 9000.00000000000000001 is an altitude
  of 9000.
- A camp's name is matched exactly, and never shortened.
- No two columns may have the same name. A row has to be UTF-8, and at most 1 MiB.
- A time may have a space for its `T`.
- A quoted cell may span lines, unless it has five or more commas with a time between them. That's
  taken for rows that were hidden by stray quotes, and refused.
- An error names the line where its row begins. But a line of over 2 MiB inside a quoted cell is
  named by its own number.
- A last line with no newline is reported as cut short, whatever else is wrong with it, and even if
  it's the header. Only a line of over 2 MiB is reported as too long instead. A cut just after a line
  break in a quoted cell is reported as a quote that isn't closed.
- A forecast with no rows is an error.
- A day ends at the first good row with a later date, so a bad row never ends the day before it.
- Camps at the same altitude are in order of name.
- On a day with no rows for the real summit, as when a forecast is cut between rows, the highest camp
  that's left gets `--summit-wind`. That can add a `!WIND` or a `NO`, but never gives a `GO`.
- A push's hour is at the summit if its camp is the summit of that hour's own day. So one leg's wind
  limit can change at midnight.
- Even with room to spare, hours merge within the finest tolerances. But if `--chars` is too small
  for the merged period, they're sent apart.
- Weather on one side of every limit merges, however unlike it is, if that's what it takes to fit
  `--messages`. So with few messages, base camp may be told the cold of a camp far above it.
- With more messages, all camps get finer together, and the summit takes what's left over. So
  examples/everest.csv at `--chars 140` has 19 summit periods in 9 messages, and 14 in 10.
- Tolerances rise in steps of about an eighth. Each is only a ceiling, so with another message, an
  hour may still be told less exactly within the same or a narrower one.
- Camps merge only if they have forecasts for the same hours. Their names have to leave room for any
  period, unless the day only fits, takes fewer messages or keeps rules 14 and 15 without that.
- A day that can't fit `--messages` may still keep detail that costs no extra message, so the warning
  doesn't mean that every period left is across a limit from the next.
- If a day is refused, the error quotes a single hour that doesn't fit.
- Periods end at midnight, so a spell that runs past it appears in both days.
- A leg's hours are digits alone, so `03` is 3, and `+3`, `3.0` and `3h` are refused. Only spaces are
  ignored in a route, and not tabs. Two legs in a row at one camp stay two legs in a message.
- `--push` takes the next argument even if it begins with a dash, since a camp's name may.
- Push messages wait for the forecast's next day even if that isn't the next calendar day, or the
  push is too short to reach it.
- A day's push messages are printed before the next day's own are tried. So if they can't fit, the
  next day isn't printed, and if the next day can't fit, they've still been printed.
- After a day's own messages come its warning about `--messages`, the line that names its summit, and
  its warnings about a route's camps that have no rows, in that order.
