#!/bin/sh
# Checks that the memory of the built program, $PROGRAM, doesn't grow with the days (rule 7).
set -eu

if ! env time -f %M true 2> /dev/null; then
  echo "measuring memory needs GNU time" > "$SKIP_FILE"
  exit 0
fi

# Prints a forecast for $1 days at six camps, some calm and some stormy. Each day's camps have new
# names, so that even keeping the names would show.
forecast() {
  awk -v days="$1" 'BEGIN {
    print "time,camp,altitude_m,wind_kph,temp_c,snow_cm"
    for (day = 0; day < days; day++) for (hour = 0; hour < 24; hour++) for (camp = 0; camp < 6; camp++)
      printf "%d-05-%02dT%02d:00,C%d.%d,%d,%.1f,-20,0\n", 2027 + int(day / 31), 1 + day % 31, hour,
        camp, day, 4000 + camp, 30 + 10 * (day % 3) * sin(day + hour / 3 + camp / 9)
  }'
}

# Prints the peak memory in KB of a run on $1 days, with the rest as its arguments.
peak() {
  days=$1
  shift
  env time -o peak -f %M "$PROGRAM" --max-wind 40 --min-temp -30 --max-snow 2 --chars 90 "$@" \
    > messages 2> warnings || { tail -1 warnings >&2; exit 1; }
  [ "$(grep -c '^[0-9]*May 1/' messages)" = "$days" ] || { echo "a day is missing" >&2; exit 1; }
  cat peak
}

forecast 30 > month.csv
forecast 10000 > years.csv
month=$(peak 30 month.csv)
from_file=$(peak 10000 years.csv)
from_pipe=$(cat years.csv | peak 10000 -)

# The route's camps are only there on the first two days, so each later day has warnings too.
with_push=$(peak 10000 --push C5.0:20,C5.1:4 years.csv)
[ "$(grep -c '^[0-9]*May PUSH 1/' messages)" = 10000 ] || { echo "a day has no push messages"; exit 1; }

# A megabyte is about 100 bytes for each day.
for years in "$from_file" "$from_pipe" "$with_push"; do
  [ "$years" -le $((month + 1024)) ] || { echo "30 days took $month KB, and 10,000 took $years KB"; exit 1; }
done

# With only a CR after each row, the whole forecast is one line. It's refused before it's all held.
tr '\n' '\r' < years.csv > one_line.csv
code=0
env time -o peak -f %M "$PROGRAM" --max-wind 40 --min-temp -30 --max-snow 2 one_line.csv \
  > messages 2> error || code=$?
[ "$code" = 1 ] || { echo "one long line gave exit code $code"; exit 1; }
one_line=$(tail -1 peak)
[ "$one_line" -le $((month + 10240)) ] || { echo "one long line took $one_line KB"; exit 1; }
