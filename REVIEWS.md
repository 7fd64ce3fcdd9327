# Reviews

## 2027-01-07, at fbaba1b
One small bug, in an error's line number. No message broke a rule. Every run below has
`--max-wind 40 --min-temp -30 --max-snow 2`, and the usual header unless it says otherwise.

### What I tried
- 12,000 generated forecasts against a checker written apart from the project's own, with tied and
  changing summits, gaps, awkward names, `--summit-wind`, pushes over a new year and a leap day, and
  `--chars` from 35 to 300. Every figure, mark, count of messages, refusal and push line agreed.
- About 130 odd times, figures, headers, line endings, quotes and options, and a cut at every byte of
  examples/push.csv.
- The same forecast twice, its own output as input, a link, a file replaced during a run, a pipe fed
  a byte at a time, a full disk and closed streams.
- Ten years at six camps took 2 to 4 s. A day at 4,000 camps took 3 s, and 45 s at `--chars 12000`,
  as README.md says.

### Bug
**A line of over 2 MiB inside a quoted cell is blamed on the wrong line.** It's minor: the forecast
is rightly refused, and such input is rare.

    { printf 'time,camp,altitude_m,wind_kph,temp_c,snow_cm,note\n'
      printf '2027-05-20T06:00,Summit,8849,30,-20,0,"a\n'
      head -c 3000000 /dev/zero | tr '\0' b; printf '"\n'
    } | tmp/main --max-wind 40 --min-temp -30 --max-snow 2

It should name line 2, since NOTES.md says that an error names the line where its row begins. It
says `line 3: a row is too long`.

### For the owner to decide
README.md, NOTES.md or the ticket allows each of these, but each could hurt a team. Worst first. All
but the fourth exit with 0 and give no warning.

1. **The real summit loses `--summit-wind` if another camp ranks above it, and a push can then be
   `GO`.** With `--summit-wind 30 --push Summit:1`, these rows give `Summit: 06-07h 35kph -20C` with
   no mark, and `06:00 GO 35kph -20C`. With an altitude of 8849, they give `!WIND` and `NO !WIND`.

       2027-05-20T06:00,Summit,0,35,-20,0
       2027-05-20T06:00,Col,7906,20,-20,0

   The same happens to `Lhotse` if the file also has `Everest`, to `Summit` if `South Summit` has the
   same altitude, and to `Summit` if one of its rows is spelled `SUMMIT`. Nor is there a warning when
   a camp goes from 8849 to 0 overnight. Should the adviser be able to name the summit, or be warned
   when it changes, or when a route never reaches it?
2. **Some marks for a missing figure pass for weather.** A `temp_c` of 99 is in range. Summit hours
   of -20, 99 and -20 from 06:00, with `--chars 70 --messages 1 --push Summit:3`, give
   `06-09h 30kph -20C` and `06:00 GO 30kph -20C`, so nothing shows that an hour was unknown. Should
   the range stop at a temperature that a mountain can have?
3. **A forecast that's cut between rows is sent as if it were whole.** The first 82 lines of
   examples/everest.csv give `1/3` to `3/3`, with the summit ending at 13:00 and no word of the storm
   from 14:00. If the cut takes all of the summit's rows, Col gets `--summit-wind`, and its 35 km/h
   is marked `!WIND` at a limit of 30. Should a day with missing hours get a warning?
4. **A forecast that's sorted by camp prints part of a day before it fails.** Col's rows for 20 and
   21 May, and then a summit storm on 20 May, print `20May 1/1 Col: …` alone, and exit with 1. If the
   output is piped straight to the device, that has been sent.
5. **Stray quotes still hide a row if its time is mistyped too.** With a `note` column, these give
   only `22-23h 30kph -20C`. Without the ditto marks, or with `23:00`, they're refused.

       2027-05-20T22:00,Summit,8849,30,-20,0,"
       2027-05-20T23:0,Summit,8849,90,-20,0,"

6. **With few messages, base camp is told the cold of camps far above it.** The README's example
   tells BC -16C from 09:00 to 16:00, when its own forecast is no colder than -3C. That errs on the
   safe side, but the team may learn to distrust it.

NOTES.md's open question still stands. I'd keep its answer, since the other says `GO` into an hour
that's marked `!WIND`.
