// The words of a message, as in
//
//     20May 1/3 Summit: 00-06h 35kph -28C, 06-24h 65kph -29C !WIND; C2+C1: 00-24h 9kph -12C 1cm/h
//     20May PUSH 1/1 Col 3h>Summit 9h: leave 00:00-18:00 NO !WIND, 19:00-23:00 GO 38kph -29C
//
// Every character is ASCII and in the basic SMS alphabet, so a size in bytes is what the device
// counts.
import time
import ./days { Camp }
import ./periods { Period }
import ./push_periods { PushPeriod }
import ./routes { Leg }
import ./verdicts { Verdict }
import ./weather { Hazards, Limits, Weather }

part proofs/wording

pub const after_camps = ": "
pub const between_periods = ", "
pub const between_bands = "; "

// A day's own messages and its push messages are numbered apart.
pub table Series | title: Str | before_periods: Str {
  own            | ""         | after_camps
  push           | "PUSH "    | ": leave "
}

// These are the README's "Reading a message", for the claims to hold the code to.
pub spec fn heading_words(date: time.Date, number: Int, total: Int, series: Series) -> [u8] {
  month = "JanFebMarAprMayJunJulAugSepOctNovDec".bytes[date.month * 3 - 3..date.month * 3]
  decimal(date.day)
    + month
    + (if series is :push { " PUSH " } else { " " })
    + signed_decimal(number)
    + "/"
    + signed_decimal(total)
    + " "
}

pub spec fn before_periods_words(series: Series) -> [u8] {
  if series is :push { ": leave " } else { ": " }
}

pub spec fn names_words(camps: [Camp]) -> [u8] {
  last = camps.last() else return []
  if camps.size == 1 { return last.name }
  names_words(camps[..camps.size - 1]) + "+" + last.name
}

pub spec fn period_words(period: Period, limits: Limits) -> [u8] {
  zero_padded(period.start, 2)
    + "-"
    + zero_padded(period.end, 2)
    + "h"
    + weather_words(period.worst, limits)
}

pub spec fn figures_words(shown: Weather) -> [u8] {
  " "
    + decimal(shown.wind)
    + "kph"
    + " "
    + signed_decimal(shown.temperature)
    + "C"
    + snow_words(shown.snow.units)
}

pub spec fn weather_words(shown: Weather, limits: Limits) -> [u8] {
  figures_words(shown)
    + (if shown.wind > limits.max_wind { " !WIND" } else { "" })
    + (if shown.temperature < limits.min_temperature { " !COLD" } else { "" })
    + (if shown.snow > limits.max_snow { " !SNOW" } else { "" })
}

pub spec fn snow_words(tenths: Size) -> [u8] {
  if tenths == 0 { return [] }
  if tenths % 10 == 0 { return " " + decimal(tenths / 10) + "cm/h" }
  " " + decimal(tenths / 10) + "." + decimal(tenths % 10) + "cm/h"
}

pub spec fn route_words(legs: [Leg]) -> [u8] {
  last = legs.last() else return []
  leg = last.camp + " " + decimal(last.hours) + "h"
  if legs.size == 1 { leg } else { route_words(legs[..legs.size - 1]) + ">" + leg }
}

pub spec fn push_period_words(period: PushPeriod) -> [u8] {
  zero_padded(period.first, 2)
    + ":00"
    + (if period.first == period.last { [] } else { "-" + zero_padded(period.last, 2) + ":00" })
    + verdict_words(period.verdict)
}

pub spec fn verdict_words(verdict: Verdict) -> [u8] {
  match verdict {
    :no(marks) => " NO"
      + (if marks.wind { " !WIND" } else { "" })
      + (if marks.cold { " !COLD" } else { "" })
      + (if marks.snow { " !SNOW" } else { "" })
    :unknown => " UNKNOWN"
    :go(worst) => " GO" + figures_words(worst)
  }
}

pub fn heading(date: time.Date, number: Int, total: Int, series: Series = :own) -> Text {
  claim result == heading_words(date, number, total, series)

  "{date.day}{time.month_names[date.month - 1].first_bytes(3)} {series.title}{number}/{total} "
}

pub fn camp_names(camps: [Camp]) -> Text {
  claim result == names_words(camps)

  camps.map(camp => camp.name[..]).join("+")
}

pub fn period_text(period: Period, limits: Limits) -> Text {
  claim result == period_words(period, limits)

  // Every draft of a day words all of its periods, so the text gets its room at once.
  var text = ""
  text.reserve("00-24h 999kph -99C 99.9cm/h !WIND !COLD !SNOW".size)
  text.add("{period.start.zero_pad(2)}-{period.end.zero_pad(2)}h")
  add_figures(edit text, period.worst)
  add_marks(edit text, limits.hazards(period.worst))
  text
}

pub fn route_text(legs: [Leg]) -> Text {
  claim result == route_words(legs)

  var text = ""
  for at, leg in legs {
    if at > 0 { text.add(">") }
    text.add("{leg.camp} {leg.hours}h")
  }

  text
}

pub fn push_period_text(period: PushPeriod) -> Text {
  claim result == push_period_words(period)

  var text = "{period.first.zero_pad(2)}:00"
  if period.last > period.first { text.add("-{period.last.zero_pad(2)}:00") }
  match period.verdict {
    :no(marks) => {
      text.add(" NO")
      add_marks(edit text, marks)
    }
    :unknown => text.add(" UNKNOWN")
    :go(worst) => {
      text.add(" GO")
      add_figures(edit text, worst)
    }
  }

  text
}

inline fn add_figures(edit text: Text, worst: Weather) {
  claim text == old text + figures_words(worst)

  text.add(" {worst.wind}kph {worst.temperature}C")
  if worst.snow > 0 {
    text.add(" {worst.snow.units / 10}")
    if worst.snow.units % 10 > 0 { text.add(".{worst.snow.units % 10}") }
    text.add("cm/h")
  }
}

inline fn add_marks(edit text: Text, hazards: Hazards) {
  if hazards.wind { text.add(" !WIND") }
  if hazards.cold { text.add(" !COLD") }
  if hazards.snow { text.add(" !SNOW") }
}

// The size of `period_text`, without making it.
pub fn period_size(period: Period, limits: Limits) -> Int {
  claim result == period_words(period, limits).size

  worst = period.worst
  hazards = limits.hazards(worst)
  var size = "00-24h kph C".size + number_size(worst.wind) + number_size(worst.temperature)
  if worst.snow > 0 { size += " cm/h".size + number_size(worst.snow.units / 10) }
  if worst.snow.units % 10 > 0 { size += ".5".size }
  if hazards.wind { size += " !WIND".size }
  if hazards.cold { size += " !COLD".size }
  if hazards.snow { size += " !SNOW".size }
  size
}

pub fn number_size(number: Int) -> Int {
  claim result == signed_decimal(number).size

  var size = if number < 0 { 2 } else { 1 }, rest = number.abs()
  while rest >= 10 {
    invariant rest >= 0 and size + decimal(rest).size == signed_decimal(number).size + 1

    size += 1
    rest /= 10
  }

  size
}

const longest_period_size = period_text(
  Period { start: 0, end: 24, worst: Weather { wind: 999, temperature: -99, snow: 99.9 } },
  Limits { max_wind: 0, min_temperature: 0, max_snow: 0.0 },
).size

// How long a band's names can be and still leave room for a period, whatever its weather.
pub fn name_room(date: time.Date, max_total: Int, max_chars: Int) -> Int {
  max_chars - heading(date, max_total, max_total).size - after_camps.size - longest_period_size
}

// A climber who goes through a period's text word by word gets its own hours and figures, and meets
// a limit's mark just when the period is beyond that limit.
pub proof fn period_reads_back(period: Period, limits: Limits) {
  spec words = period_words(period, limits).parts(' ')
  claim words.size >= 3 and words[0].size == 6
  claim number_before("-", words[0][..3]) == period.start
  claim number_before("h", words[0][3..]) == period.end
  claim number_before("kph", words[1]) == period.worst.wind
  claim number_before("C", words[2]) == period.worst.temperature
  claim if period.worst.snow > 0 {
    words.size >= 4 and tenths_before("cm/h", words[3]) == period.worst.snow.units
  } else {
    every word in words[3..] { word.starts_with("!") }
  }

  claim words.has("!WIND") == (period.worst.wind > limits.max_wind)
  claim words.has("!COLD") == (period.worst.temperature < limits.min_temperature)
  claim words.has("!SNOW") == (period.worst.snow > limits.max_snow)

  period_splits(period, limits)
  snow_reads_back(period.worst.snow.units)
}

// The number in a word such as 38kph.
pub spec fn number_before(unit: [u8], word: [u8]) -> Int? {
  if word.size < unit.size or word[word.size - unit.size..] != unit { return none }
  parsed_int(word[..word.size - unit.size])
}

// The same for a word such as 1.2cm/h or 2cm/h, in tenths.
pub spec fn tenths_before(unit: [u8], word: [u8]) -> Int? {
  point = word.size - unit.size - 2
  if point < 0 or word[point] != '.' { return 10 * try number_before(unit, word) }
  10 * (try parsed_int(word[..point])) + (try number_before(unit, word[point + 1..]))
}
