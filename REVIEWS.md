# Reviews

## 2027-01-07, at fbaba1b
One small bug, in an error's line number. No message broke a rule. Every run below has
`--max-wind 40 --min-temp -30 --max-snow 2`, and the usual header unless it says otherwise.

### What I tried
- 12,000 generated forecasts against a checker written apart from the project's own, with tied and
  changing summits, gaps, awkward names, `--summit-wind`, pushes over a new year and a leap day, and
  `--chars` from 35 to 300. Every figure, mark, count of messages, refusal and push line agreed.
- About 130 odd times, figures, headers, line endings, quotes and options, and a cut at every byte of
  examples/push.csv.
- The same forecast twice, its own output as input, a link, a file replaced during a run, a pipe fed
  a byte at a time, a full disk and closed streams.
- Ten years at six camps took 2 to 4 s. A day at 4,000 camps took 3 s, and 45 s at `--chars 12000`,
  as README.md says.

### Bug
**A line of over 2 MiB inside a quoted cell is blamed on the wrong line.** It's minor: the forecast
is rightly refused, and such input is rare.

    { printf 'time,camp,altitude_m,wind_kph,temp_c,snow_cm,note\n'
      printf '2027-05-20T06:00,Summit,8849,30,-20,0,"a\n'
      head -c 3000000 /dev/zero | tr '\0' b; printf '"\n'
    } | tmp/main --max-wind 40 --min-temp -30 --max-snow 2

It should name line 2, since NOTES.md says that an error names the line where its row begins. It
says `line 3: a row is too long`.

### For the owner to decide
README.md, NOTES.md or the ticket allows each of these, but each could hurt a team. Worst first. All
but the fourth exit with 0 and give no warning.

1. **The real summit loses `--summit-wind` if another camp ranks above it, and a push can then be
   `GO`.** With `--summit-wind 30 --push Summit:1`, these rows give `Summit: 06-07h 35kph -20C` with
   no mark, and `06:00 GO 35kph -20C`. With an altitude of 8849, they give `!WIND` and `NO !WIND`.

       2027-05-20T06:00,Summit,0,35,-20,0
       2027-05-20T06:00,Col,7906,20,-20,0

   The same happens to `Lhotse` if the file also has `Everest`, to `Summit` if `South Summit` has the
   same altitude, and to `Summit` if one of its rows is spelled `SUMMIT`. Nor is there a warning when
   a camp goes from 8849 to 0 overnight. Should the adviser be able to name the summit, or be warned
   when it changes, or when a route never reaches it?
2. **Some marks for a missing figure pass for weather.** A `temp_c` of 99 is in range. Summit hours
   of -20, 99 and -20 from 06:00, with `--chars 70 --messages 1 --push Summit:3`, give
   `06-09h 30kph -20C` and `06:00 GO 30kph -20C`, so nothing shows that an hour was unknown. Should
   the range stop at a temperature that a mountain can have?
3. **A forecast that's cut between rows is sent as if it were whole.** The first 82 lines of
   examples/everest.csv give `1/3` to `3/3`, with the summit ending at 13:00 and no word of the storm
   from 14:00. If the cut takes all of the summit's rows, Col gets `--summit-wind`, and its 35 km/h
   is marked `!WIND` at a limit of 30. Should a day with missing hours get a warning?
4. **A forecast that's sorted by camp prints part of a day before it fails.** Col's rows for 20 and
   21 May, and then a summit storm on 20 May, print `20May 1/1 Col: …` alone, and exit with 1. If the
   output is piped straight to the device, that has been sent.
5. **Stray quotes still hide a row if its time is mistyped too.** With a `note` column, these give
   only `22-23h 30kph -20C`. Without the ditto marks, or with `23:00`, they're refused.

       2027-05-20T22:00,Summit,8849,30,-20,0,"
       2027-05-20T23:0,Summit,8849,90,-20,0,"

6. **With few messages, base camp is told the cold of camps far above it.** The README's example
   tells BC -16C from 09:00 to 16:00, when its own forecast is no colder than -3C. That errs on the
   safe side, but the team may learn to distrust it.

NOTES.md's open question still stands. I'd keep its answer, since the other says `GO` into an hour
that's marked `!WIND`.

## 2027-01-07, a second look, at 2705bc3
Two small bugs, both in how much detail is kept. Neither understates the weather or loses a mark.
The limits and the header are as above.

### What I tried
- The rules about detail, which the first review didn't check. About 30,000 generated days were each
  run at `--messages` 1 to 8, and 9,000 of them at 999 too, comparing how far figures are overstated.
- Repeated and extreme options, mistyped dates, figures with 17 digits, a forecast for every third
  hour, and camps named `PUSH`, `GO` and `Col 3h`.
- Signals while reading and writing, a connection that's reset, pipes that don't block, output that's
  cut by a size limit or appended to the input, an unwritable standard error, and two runs into one pipe.
- 100,000 columns, a million lines in one cell, a figure of a million digits and 20 million blank
  lines. Each took under a second.

### Bugs
**1. Allowing one more message can send more messages that say less.**

    { echo time,camp,altitude_m,wind_kph,temp_c,snow_cm
      for c in Summit,8849 'South Summit,8749' Balcony,8400 'South Col,7906'; do
        echo "2027-05-20T06:00,$c,38,-20,1"; echo "2027-05-20T07:00,$c,5,-20,1"
      done
    } | tmp/main --max-wind 40 --min-temp -30 --max-snow 2 --chars 70 --messages 4

With `--messages 3`, every figure is exact:

    20May 1/3 Summit: 06-07h 38kph -20C 1cm/h, 07-08h 5kph -20C 1cm/h
    20May 2/3 South Summit+Balcony+South Col: 06-07h 38kph -20C 1cm/h
    20May 3/3 South Summit+Balcony+South Col: 07-08h 5kph -20C 1cm/h

With 4, the lower camps should be at least as fine. NOTES.md says that "with more messages, all camps
get finer together", and excepts only the summit. Instead the team pays for a fourth message, and
three camps are told 38 km/h for an hour of 5:

    20May 1/4 Summit: 06-07h 38kph -20C 1cm/h, 07-08h 5kph -20C 1cm/h
    20May 2/4 South Summit: 06-08h 38kph -20C 1cm/h
    20May 3/4 Balcony: 06-08h 38kph -20C 1cm/h
    20May 4/4 South Col: 06-08h 38kph -20C 1cm/h

It happens at 160 characters too, as with 13 camps whose names are this long, from 3 messages to 4.
I saw it only on days when the camps had nearly the same weather, and there in about 2% of them.

**2. With messages to spare, the summit's unlike hours are merged if its like ones don't fit
together.** It's minor, since it needs a very small `--chars`. Use `--chars 42 --messages 99` and:

    2027-05-20T06:00,Summit,8849,9,-10,0.5
    2027-05-20T07:00,Summit,8849,10,-9,0.5
    2027-05-20T08:00,Summit,8849,39,-10,1

It should send three messages, one for each hour, and each would fit. NOTES.md says that if `--chars`
is too small for a merged period, its hours are sent apart, and README.md that the tolerances are the
finest when there's room. Without the third row, the first two are sent apart. With it, the whole
answer is `20May 1/1 Summit: 06-09h 39kph -10C 1cm/h`.

### For the owner to decide
These are besides the six above. Each exits with 0 and gives no warning. Worst first.

1. **An option that's given twice keeps only its last value, even a safety limit.** With
   `--summit-wind 30 --summit-wind 40 --push Summit:1`, as from a script that adds its own default, a
   summit hour of 35 km/h has no mark and is `GO`. Messages don't give the limits, so nothing shows it.
   Likewise `--push Summit:9 --push Col:4` answers only for `Col 4h`. Should a repeat be refused?
2. **A mistyped year makes two sets of messages with the same date.** If the last row of
   examples/everest.csv has 2028, then `20May 1/3` to `3/3` lack the summit's last hour, and it follows
   as `20May 1/1`. A team that gets only that one takes it for the whole day. The same goes for 2026
   in the first row. Should a jump of many days get a warning?
3. **A message doesn't tell a shower from a day of snow.** 24 hours of 2 cm, which is 48 cm, give
   `00-24h 30kph -20C 2cm/h` with no mark, and `--push Summit:24` is `GO`. With
   `--chars 42 --messages 1`, a single hour of 2 cm gives that same period. In the README's example,
   `00-17h 24kph -16C 2cm/h` is 4 cm in all. Does the team need a total, to judge avalanches?
4. **A computed figure that should equal its limit can be beyond it.** A script that takes an hour's
   snow from running totals of 4.4 and 2.4 writes `2.0000000000000004`. That gives `2.1cm/h !SNOW` and
   `NO !SNOW`, which errs on the safe side, but can cost a window. NOTES.md says that digits after the
   "first 15 or so" don't count, and here the 17th does. Should such noise be dropped?
