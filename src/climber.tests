// Makes up forecasts, and checks the printed messages against them as a climber would read them:
// one at a time, from the text alone. Nothing here calls the program's code.
import random

// Each figure is in hundredths of its unit, so that the program has to round it.
pub data Figures { wind: Int, temperature: Int, snow: Int }

pub data Camp { name: Text, hours: [Figures?; 24] }

// `date` is as a message shows it, and the camps are from the highest down.
pub data Day { full_date: Text, date: Text, camps: List<Camp> }

// `summit_wind` is none if the option is left out.
pub data Limits { general: Figures, summit_wind: Int? }

// `place` counts from the summit down.
pub fn Limits.at(self, place: Int) -> Figures {
  if place == 0 and @summit_wind is some(wind) { Figures { ..@general, wind } } else { @general }
}

pub data Forecast { limits: Limits, days: List<Day>, csv: Text }

const header = "time,camp,altitude_m,wind_kph,temp_c,snow_cm\n"

const calendars: List<List<(Text, Text)>> = [
  [("2027-12-31", "31Dec"), ("2028-01-01", "1Jan")],
  [("2028-02-29", "29Feb"), ("2028-10-09", "9Oct")],
  [("2027-05-20", "20May"), ("9999-05-21", "21May")],
]

// Some are long, some begin with another, and some look like a message's other words.
const camp_names: List<Text> = [
  "Summit",
  "South Col",
  "C3",
  "C2",
  "C1",
  "BC",
  "A",
  "C",
  "C10",
  "c1",
  "C4",
  "C5",
  "ABC",
  "Col",
  "Camp 2.5",
  "Hillary's Step",
  "00-06h",
  "40kph -30C",
  "Advanced Base Camp_North Side",
  "Lhotse Face  below the Yellow Band",
]

// Each seed has its own limits, which may be at the ends of their ranges, or where a figure gains a
// digit or a sign.
pub fn random_forecast(seed: u64, max_camps: Int, max_hours: Int) -> Forecast {
  var rng = random.new(seed), days = List<Day>()
  var csv: Text = header
  limits = Figures {
    wind: 100 * pick(edit rng, [0, 9, 40, 99, 120, 999, rng.below(1000)]),
    temperature: 100 * pick(edit rng, [-99, -30, -10, 0, 10, 60, rng.below(160) - 99]),
    snow: 10 * pick(edit rng, [0, 5, 20, 99, 100, 999, rng.below(1000)]),
  }

  for (date, shown_date) in calendars[rng.below(calendars.size)] {
    camps = random_camps(edit rng, limits, 1 + rng.below(max_camps), max_hours)
    var lines = csv_lines(date, camps, edit rng)
    rng.shuffle(edit lines)
    csv.add(lines.join(""))
    days.push(Day { full_date: date, date: shown_date, camps })
  }

  Forecast { limits: with_random_summit_wind(limits, edit rng), days, csv }
}

// One short day on which the camps have nearly the same weather, so that there are many ways to
// merge them. Its figures are around where they gain a digit, so a merged period may outgrow its
// hours.
pub fn alike_forecast(seed: u64) -> Forecast {
  var rng = random.new(seed), names = camp_names.filter(name => 3 < name.size <= 14)
  rng.shuffle(edit names)
  var camps = names[..1 + rng.below(names.size)].map(name => Camp { name, hours: [none; 24] })
  gust = pick(edit rng, [3, 12, 34])
  lapse = pick(edit rng, [0, 0, 1, 3, 6])
  for hour in 0..2 + rng.below(5) {
    wind = 8 + rng.below(gust)
    temperature = -9 - rng.below(2)
    for at, edit camp in camps {
      camp.hours[hour] = Figures {
        wind: 100 * (wind + at * lapse),
        temperature: 100 * temperature,
        snow: 0,
      }
    }
  }

  Forecast {
    limits: with_random_summit_wind(
      Figures { wind: 4000, temperature: -3000, snow: 200 },
      edit rng,
    ),
    days: [Day { full_date: "2027-05-20", date: "20May", camps }],
    csv: header + csv_lines("2027-05-20", camps, edit rng).join(""),
  }
}

// It's mostly close enough to the general limit for the weather to cross both.
pub fn with_random_summit_wind(general: Figures, edit rng: random.Rng) -> Limits {
  if rng.below(3) == 0 { return Limits { general, summit_wind: none } }
  less = pick(edit rng, [0, 1, 1, 2, 5, 10, rng.below(1000)])
  Limits { general, summit_wind: max(general.wind - 100 * less, 0) }
}

pub fn pick(edit rng: random.Rng, choices: [Int]) -> Int { choices[rng.below(choices.size)] }

// The weather wanders from near the limits. Each day has its own camps, gustiness, difference
// between camps and share of missing hours.
fn random_camps(edit rng: random.Rng, limits: Figures, count: Int, hour_count: Int) -> List<Camp> {
  var names = camp_names.filter(name => name.size <= 3)
  if rng.below(2) == 0 { names = camp_names }
  rng.shuffle(edit names)
  var camps = names[..count].map(name => Camp { name, hours: [none; 24] })

  gust = pick(edit rng, [1, 3, 10, 30, 300])
  lapse = pick(edit rng, [0, 0, 1, 4, 12])
  missing_percent = pick(edit rng, [0, 0, 2, 30])
  offset = pick(edit rng, [0, 0, 0, -20, 20, -200])
  var wind = limits.wind + offset * 50, temperature = limits.temperature - offset * 10
  var snow = limits.snow + offset * 2
  first_hour = rng.below(25 - hour_count)
  for hour in first_hour..first_hour + hour_count {
    wind += (rng.below(2 * gust + 1) - gust) * 50
    temperature += (rng.below(2 * gust + 1) - gust) * 5
    snow += (rng.below(2 * gust + 1) - gust) * 2
    for at, edit camp in camps {
      // Each camp has a first hour, or it wouldn't be in the forecast.
      if hour > first_hour and rng.below(100) < missing_percent { continue }
      camp.hours[hour] = Figures {
        wind: (wind - at * lapse * 50 + rng.below(2)).clamp(0, 99_900),
        temperature: (temperature + at * lapse * 75 - rng.below(2)).clamp(-9900, 6000),
        snow: (snow + (at % 3 - 1) * lapse + rng.below(2)).clamp(0, 9990),
      }
    }
  }

  camps
}

// Two camps may be at the same altitude if their names are in order. The lowest may be at 0.
pub fn csv_lines(date: Str, camps: [Camp], edit rng: random.Rng) -> List<Text> {
  top = pick(edit rng, [900_000, 884_886, 100_000, 100])
  var lines = List<Text>(), altitude = top
  for at, camp in camps {
    if at > 0 {
      least = if camps[at - 1].name < camp.name { 0 } else { 1 }
      altitude -= pick(edit rng, [least, top / (camps.size - 1)])
    }

    for hour, forecast in camp.hours {
      figures = forecast else continue
      cells = [altitude, figures.wind, figures.temperature, figures.snow].map(hundredths).join(",")
      lines.push("{date}T{hour.zero_pad(2)}:00,{camp.name},{cells}\n")
    }
  }

  lines
}

fn hundredths(number: Int) -> Text {
  sign = if number < 0 { "-" } else { "" }
  "{sign}{number.abs() / 100}.{(number.abs() % 100).zero_pad(2)}"
}

// The forecast with only the hours that are in its first `count` rows.
pub fn Forecast.first_rows(self, count: Int) -> Forecast {
  lines = @csv.lines()[..1 + count]
  var days = copy @days
  for edit day in days {
    for edit camp in day.camps {
      for hour in 0..24 {
        start = "{day.full_date}T{hour.zero_pad(2)}:00,{camp.name},"
        if not lines.any(line => line.starts_with(start)) { camp.hours[hour] = none }
      }
    }

    day.camps.retain(camp => camp.hours.any(hour => hour is not none))
  }

  days.retain(day => not day.camps.is_empty())
  Forecast { limits: @limits, days, csv: lines.join("\n") + "\n" }
}

pub fn Forecast.limit_options(self) -> Text {
  general = @limits.general
  "--max-wind {general.wind / 100} --min-temp {general.temperature / 100}"
    + " --max-snow {general.snow / 100}.{general.snow % 100 / 10}"
    + (@limits.summit_wind.map(wind => " --summit-wind {wind / 100}") else "")
}

pub fn Day.messages_in(self, printed: Str) -> List<Str> {
  printed.lines().filter(line => line.starts_with("{@date} "))
}

pub fn Forecast.check_messages(self, printed: Str, max_chars: Int) {
  expect printed == @days.map(day => day.messages_in(printed).join("\n") + "\n").join("")
  for day in @days {
    var unreported = copy day.camps
    messages = day.messages_in(printed)
    for at, message in messages {
      expect message.size <= max_chars
      expect message.bytes.all(c => c.is_letter() or c.is_digit() or " -+.,:;/!_'".has(c))
      body = message.strip_prefix("{day.date} {at + 1}/{messages.size} ")
        else panic("misnumbered: {message}")
      for band in body.split_text("; ") { _ = check_band(band, @limits, edit unreported) }
    }

    expect unreported.all(camp => camp.hours.all(hour => hour is none))
  }
}

// The narrowest tolerance that the day's messages keep to.
pub fn Day.tolerance_in(self, printed: Str, limits: Limits) -> Int {
  var unreported = copy @camps, tolerance = 0
  for message in @messages_in(printed) {
    body = message.cut(' ').1?.cut(' ').1 else panic("no heading: {message}")
    for band in body.split_text("; ") {
      tolerance = max(tolerance, check_band(band, limits, edit unreported))
    }
  }

  tolerance
}

// The narrowest tolerance that lets an hour be told as `shown`, beyond its rounding. It's in km/h
// at the summit, where 0.1 cm counts as 1 and a degree as 3. Lower camps get three times as much.
pub fn tolerance_for(shown: Figures, actual: Figures, place: Int) -> Int {
  wind = (shown.wind - actual.wind) / 100
  degrees = (actual.temperature - shown.temperature) / 100
  tenths = (shown.snow - actual.snow) / 10
  max(wind, max(3 * degrees, tenths)).ceil_div(if place == 0 { 1 } else { 3 })
}

// Returns the narrowest tolerance that the band keeps to.
fn check_band(band: Str, limits: Limits, edit unreported: List<Camp>) -> Int {
  (names, some(periods)) = band.cut_text(": ") else panic("no camps: {band}")
  places = names.split('+')
    .map(name => unreported.find_where(camp => camp.name == name) else panic("made up: {name}"))

  // The summit is alone, and the others are neighbors, from the highest down.
  expect places.size == 1 or not places.has(0)
  for at, place in places { expect place == places[0] + at }

  var previous_end = 0, tolerance = 0
  for period in periods.split_text(", ") {
    words = period.words().list()
    (start, end) = (number(words[0][..2], ""), number(words[0][3..], "h"))
    expect previous_end <= start < end <= 24
    previous_end = end

    var covered = List<Figures>()
    for place in places {
      for hour in start..end {
        covered.push(
          unreported[place].hours[hour].take() else panic("repeated or made up: {names} {hour}h")
        )
      }
    }

    shown = check_period(words, covered, limits.at(places[0]))
    for actual in covered {
      tolerance = max(tolerance, tolerance_for(shown, actual, places[0]))
    }
  }

  tolerance
}

// Returns the figures that the period shows.
fn check_period(words: [Str], covered: [Figures], limits: Figures) -> Figures {
  wind = number(words[1], "kph") * 100
  temperature = number(words[2], "C") * 100
  var snow = 0
  if words.first_where(word => word.ends_with("cm/h")) is some(word) {
    (whole, tenths) = word.trim_suffix("cm/h").cut('.')
    snow = number(whole, "") * 100 + number(tenths else "0", "") * 10
  }

  for actual in covered {
    expect wind >= actual.wind and temperature <= actual.temperature and snow >= actual.snow
    expect words.has("!WIND") == (actual.wind > limits.wind)
    expect words.has("!COLD") == (actual.temperature < limits.temperature)
    expect words.has("!SNOW") == (actual.snow > limits.snow)
  }

  // Each figure is some hour's, and not just a safe exaggeration.
  expect covered.any(actual => wind - actual.wind < 100)
  expect covered.any(actual => actual.temperature - temperature < 100)
  expect covered.any(actual => snow - actual.snow < 10)
  Figures { wind, temperature, snow }
}

pub fn number(word: Str, unit: Str) -> Int {
  word.strip_suffix(unit)?.to_int() else panic("{word} isn't a number of {unit}")
}
