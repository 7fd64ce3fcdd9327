// Checks the printed messages against a forecast as a climber would read them: one at a time, from
// the text alone. Nothing here calls the program's code.
import ./forecasts { Camp, Day, Figures, Forecast, Limits }

pub fn messages_in(day: Day, printed: Str) -> List<Str> {
  printed.lines().filter(line => line.starts_with("{day.date} "))
}

pub fn check_messages(forecast: Forecast, printed: Str, max_chars: Int) {
  expect printed == forecast.days.map(day => messages_in(day, printed).join("\n") + "\n").join("")
  for day in forecast.days {
    var unreported = copy day.camps
    messages = messages_in(day, printed)
    for at, message in messages {
      expect message.size <= max_chars
      expect message.bytes.all(c => c.is_letter() or c.is_digit() or " -+.,:;/!_'".has(c))
      body = message.strip_prefix("{day.date} {at + 1}/{messages.size} ")
        else panic("misnumbered: {message}")
      for band in body.split_text("; ") { _ = check_band(band, forecast.limits, edit unreported) }
    }

    expect unreported.all(camp => camp.hours.all(hour => hour is none))
  }
}

// The narrowest tolerance that the day's messages keep to.
pub fn tolerance_in(day: Day, printed: Str, limits: Limits) -> Int {
  var unreported = copy day.camps, tolerance = 0
  for message in messages_in(day, printed) {
    body = message.cut(' ').1?.cut(' ').1 else panic("no heading: {message}")
    for band in body.split_text("; ") {
      tolerance = max(tolerance, check_band(band, limits, edit unreported))
    }
  }

  tolerance
}

// The narrowest tolerance that lets an hour be told as `shown`, beyond its rounding. It's in km/h
// at the summit, where 0.1 cm counts as 1 and a degree as 3. Lower camps get three times as much.
pub fn tolerance_for(shown: Figures, actual: Figures, place: Int) -> Int {
  wind = (shown.wind - actual.wind) / 100
  degrees = (actual.temperature - shown.temperature) / 100
  tenths = (shown.snow - actual.snow) / 10
  max(wind, max(3 * degrees, tenths)).ceil_div(if place == 0 { 1 } else { 3 })
}

// Returns the narrowest tolerance that the band keeps to.
fn check_band(band: Str, limits: Limits, edit unreported: List<Camp>) -> Int {
  (names, some(periods)) = band.cut_text(": ") else panic("no camps: {band}")
  places = names.split('+')
    .map(name => unreported.find_where(camp => camp.name == name) else panic("made up: {name}"))

  // The summit is alone, and the others are neighbors, from the highest down.
  expect places.size == 1 or not places.has(0)
  for at, place in places { expect place == places[0] + at }

  var previous_end = 0, tolerance = 0
  for period in periods.split_text(", ") {
    words = period.words().list()
    (start, end) = (number(words[0][..2], ""), number(words[0][3..], "h"))
    expect previous_end <= start < end <= 24
    previous_end = end

    var covered = List<Figures>()
    for place in places {
      for hour in start..end {
        covered.push(
          unreported[place].hours[hour].take() else panic("repeated or made up: {names} {hour}h")
        )
      }
    }

    shown = check_period(words, covered, limits.at(places[0]))
    for actual in covered {
      tolerance = max(tolerance, tolerance_for(shown, actual, places[0]))
    }
  }

  tolerance
}

// Returns the figures that the period shows.
fn check_period(words: [Str], covered: [Figures], limits: Figures) -> Figures {
  wind = number(words[1], "kph") * 100
  temperature = number(words[2], "C") * 100
  var snow = 0
  if words.first_where(word => word.ends_with("cm/h")) is some(word) {
    (whole, tenths) = word.trim_suffix("cm/h").cut('.')
    snow = number(whole, "") * 100 + number(tenths else "0", "") * 10
  }

  for actual in covered {
    expect wind >= actual.wind and temperature <= actual.temperature and snow >= actual.snow
    expect words.has("!WIND") == (actual.wind > limits.wind)
    expect words.has("!COLD") == (actual.temperature < limits.temperature)
    expect words.has("!SNOW") == (actual.snow > limits.snow)
  }

  // Each figure is some hour's, and not just a safe exaggeration.
  expect covered.any(actual => wind - actual.wind < 100)
  expect covered.any(actual => actual.temperature - temperature < 100)
  expect covered.any(actual => snow - actual.snow < 10)
  Figures { wind, temperature, snow }
}

pub fn number(word: Str, unit: Str) -> Int {
  word.strip_suffix(unit)?.to_int() else panic("{word} isn't a number of {unit}")
}
