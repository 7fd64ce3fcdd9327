#!/bin/sh
# Runs the built program, $PROGRAM, on the README's examples and on large forecasts.
set -eu
examples=$(dirname "$0")/../examples

condense() { "$PROGRAM" --max-wind 40 --min-temp -30 --max-snow 2 "$@"; }

# Prints a stormy forecast for $1 days at $2 camps.
forecast() {
  awk -v days="$1" -v camps="$2" 'BEGIN {
    print "time,camp,altitude_m,wind_kph,temp_c,snow_cm"
    for (day = 0; day < days; day++) for (hour = 0; hour < 24; hour++) for (camp = 0; camp < camps; camp++)
      printf "%d-05-%02dT%02d:00,C%d,%d,%.1f,%.1f,%.1f\n", 2027 + int(day / 31), 1 + day % 31, hour,
        camp, 4000 + camp, 35 + 30 * sin(day + hour / 3 + camp / 9), -25 + 9 * sin(hour / 4 + camp / 9),
        1.2 + 1.1 * sin(day * 3 + hour / 2)
  }'
}

# Checks that no message is too long, and that the periods' hours add up to $1 for all camps.
check_messages() {
  awk -v expected="$1" '
    length($0) > 160 { print "too long: " $0; failed = 1 }
    {
      for (i = 3; i <= NF; i++) {
        if ($i ~ /:$/) camps = split($i, names, "+")
        if ($i ~ /^[0-9][0-9]-[0-9][0-9]h$/) hours += camps * (substr($i, 4, 2) - substr($i, 1, 2))
      }
    }
    END { if (hours != expected) print hours " hours, not " expected; exit failed || hours != expected }
  ' messages
}

# Checks that no push message is too long, and that the periods' starts add up to $1.
check_pushes() {
  awk -v expected="$1" '
    $2 != "PUSH" { next }
    length($0) > 160 { print "too long: " $0; failed = 1 }
    {
      for (i = 4; i <= NF; i++) {
        if ($i ~ /^[0-9][0-9]:00$/) starts += 1
        if ($i ~ /^[0-9][0-9]:00-[0-9][0-9]:00$/) starts += 1 + substr($i, 7, 2) - substr($i, 1, 2)
      }
    }
    END { if (starts != expected) print starts " starts, not " expected; exit failed || starts != expected }
  ' with_pushes
  grep -v '^[^ ]* PUSH ' with_pushes | cmp - messages
}

# Checks that each period has !WIND just when it's beyond its own camp's limit. $1 is the summit,
# and $2 is its limit.
check_wind_marks() {
  awk -v summit="$1:" -v summit_wind="$2" '
    {
      for (i = 3; i <= NF; i++) {
        if ($i ~ /:$/) limit = $i == summit ? summit_wind : 40
        if ($i !~ /kph$/) continue
        mark = $(i + 2) ~ /cm\/h/ ? $(i + 3) : $(i + 2)
        if (($i + 0 > limit) != (mark ~ /^!WIND/)) { print "wrong mark: " $0; exit 1 }
      }
    }
  ' messages
}

condense "$examples/everest.csv" > messages
diff "$examples/everest.txt" messages

condense --summit-wind 30 "$examples/breezy.csv" > messages 2>&1
diff "$examples/breezy.txt" messages

condense --messages 1 --push Col:3,Summit:9,Col:4 "$examples/push.csv" > messages
diff "$examples/push.txt" messages

forecast 3650 6 | condense > messages 2> warnings
check_messages $((3650 * 6 * 24))

forecast 3650 6 | condense --push C0:1,C5:2 > with_pushes 2> warnings
check_pushes $((3650 * 24))

forecast 1 4000 | condense > messages 2> warnings
check_messages $((4000 * 24))

# The lowest camp is the last to be found.
forecast 1 4000 | condense --push C0:3,C3999:17,C0:4 > with_pushes 2> warnings
check_pushes 24

for size in "3650 6" "1 4000"; do
  set -- $size
  summit=C$(($2 - 1))
  forecast "$1" "$2" | condense --summit-wind 30 > messages 2> warnings
  check_messages $(($1 * $2 * 24))
  check_wind_marks "$summit" 30

  forecast "$1" "$2" | condense --summit-wind 30 --push "C0:1,$summit:2" > with_pushes 2> warnings
  check_pushes $(($1 * 24))
done

# Inside these limits any camps may merge, which gives the search for fewer messages the most to try.
forecast 1 4000 | "$PROGRAM" --max-wind 90 --min-temp -50 --max-snow 9 > messages 2> warnings
check_messages $((4000 * 24))

# With more messages these days fit, but coarsely, so they're searched for something finer.
forecast 3650 6 | "$PROGRAM" --max-wind 90 --min-temp -50 --max-snow 9 --chars 70 --messages 12 > messages
check_messages $((3650 * 6 * 24))

forecast 1 4000 | "$PROGRAM" --max-wind 90 --min-temp -50 --max-snow 9 --messages 1000 > messages
check_messages $((4000 * 24))

code=0
condense "$examples/everest.csv" > /dev/full 2> error || code=$?
[ "$code" = 3 ] || { echo "a full disk gave exit code $code"; exit 1; }

code=0
condense --summit-wind 30 "$examples/everest.csv" > messages 2> /dev/full || code=$?
[ "$code" = 3 ] || { echo "losing the line that names the summit gave exit code $code"; exit 1; }
