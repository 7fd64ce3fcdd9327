// Makes up forecasts, each as CSV and as the figures that are in it. Nothing here calls the
// program's code.
import random

// Each figure is in hundredths of its unit, so that the program has to round it.
pub data Figures { wind: Int, temperature: Int, snow: Int }

pub data Camp { name: Text, hours: [Figures?; 24] }

// `date` is as a message shows it, and the camps are from the highest down.
pub data Day { full_date: Text, date: Text, camps: List<Camp> }

// `summit_wind` is none if the option is left out.
pub data Limits { general: Figures, summit_wind: Int? }

// `place` counts from the summit down.
pub fn Limits.at(self, place: Int) -> Figures {
  if place == 0 and @summit_wind is some(wind) { Figures { ..@general, wind } } else { @general }
}

pub data Forecast { limits: Limits, days: List<Day>, csv: Text }

const header = "time,camp,altitude_m,wind_kph,temp_c,snow_cm\n"

const calendars: List<List<(Text, Text)>> = [
  [("2027-12-31", "31Dec"), ("2028-01-01", "1Jan")],
  [("2028-02-29", "29Feb"), ("2028-10-09", "9Oct")],
  [("2027-05-20", "20May"), ("9999-05-21", "21May")],
]

// Some are long, some begin with another, and some look like a message's other words.
const camp_names: List<Text> = [
  "Summit",
  "South Col",
  "C3",
  "C2",
  "C1",
  "BC",
  "A",
  "C",
  "C10",
  "c1",
  "C4",
  "C5",
  "ABC",
  "Col",
  "Camp 2.5",
  "Hillary's Step",
  "00-06h",
  "40kph -30C",
  "Advanced Base Camp_North Side",
  "Lhotse Face  below the Yellow Band",
]

// Each seed has its own limits, which may be at the ends of their ranges, or where a figure gains a
// digit or a sign.
pub fn random_forecast(seed: u64, max_camps: Int, max_hours: Int) -> Forecast {
  var rng = random.new(seed), days = List<Day>()
  var csv: Text = header
  limits = Figures {
    wind: 100 * pick(edit rng, [0, 9, 40, 99, 120, 999, rng.below(1000)]),
    temperature: 100 * pick(edit rng, [-99, -30, -10, 0, 10, 60, rng.below(160) - 99]),
    snow: 10 * pick(edit rng, [0, 5, 20, 99, 100, 999, rng.below(1000)]),
  }

  for (date, shown_date) in calendars[rng.below(calendars.size)] {
    camps = random_camps(edit rng, limits, 1 + rng.below(max_camps), max_hours)
    var lines = csv_lines(date, camps, edit rng)
    rng.shuffle(edit lines)
    csv.add(lines.join(""))
    days.push(Day { full_date: date, date: shown_date, camps })
  }

  Forecast { limits: with_random_summit_wind(limits, edit rng), days, csv }
}

// One short day on which the camps have nearly the same weather, so that there are many ways to
// merge them. Its figures are around where they gain a digit, so a merged period may outgrow its
// hours.
pub fn alike_forecast(seed: u64) -> Forecast {
  var rng = random.new(seed), names = camp_names.filter(name => 3 < name.size <= 14)
  rng.shuffle(edit names)
  var camps = names[..1 + rng.below(names.size)].map(name => Camp { name, hours: [none; 24] })
  gust = pick(edit rng, [3, 12, 34])
  lapse = pick(edit rng, [0, 0, 1, 3, 6])
  for hour in 0..2 + rng.below(5) {
    wind = 8 + rng.below(gust)
    temperature = -9 - rng.below(2)
    for at, edit camp in camps {
      camp.hours[hour] = Figures {
        wind: 100 * (wind + at * lapse),
        temperature: 100 * temperature,
        snow: 0,
      }
    }
  }

  Forecast {
    limits: with_random_summit_wind(
      Figures { wind: 4000, temperature: -3000, snow: 200 },
      edit rng,
    ),
    days: [Day { full_date: "2027-05-20", date: "20May", camps }],
    csv: header + csv_lines("2027-05-20", camps, edit rng).join(""),
  }
}

// It's mostly close enough to the general limit for the weather to cross both.
pub fn with_random_summit_wind(general: Figures, edit rng: random.Rng) -> Limits {
  if rng.below(3) == 0 { return Limits { general, summit_wind: none } }
  less = pick(edit rng, [0, 1, 1, 2, 5, 10, rng.below(1000)])
  Limits { general, summit_wind: max(general.wind - 100 * less, 0) }
}

pub fn pick(edit rng: random.Rng, choices: [Int]) -> Int { choices[rng.below(choices.size)] }

// The weather wanders from near the limits. Each day has its own camps, gustiness, difference
// between camps and share of missing hours.
fn random_camps(edit rng: random.Rng, limits: Figures, count: Int, hour_count: Int) -> List<Camp> {
  var names = camp_names.filter(name => name.size <= 3)
  if rng.below(2) == 0 { names = camp_names }
  rng.shuffle(edit names)
  var camps = names[..count].map(name => Camp { name, hours: [none; 24] })

  gust = pick(edit rng, [1, 3, 10, 30, 300])
  lapse = pick(edit rng, [0, 0, 1, 4, 12])
  missing_percent = pick(edit rng, [0, 0, 2, 30])
  offset = pick(edit rng, [0, 0, 0, -20, 20, -200])
  var wind = limits.wind + offset * 50, temperature = limits.temperature - offset * 10
  var snow = limits.snow + offset * 2
  first_hour = rng.below(25 - hour_count)
  for hour in first_hour..first_hour + hour_count {
    wind += (rng.below(2 * gust + 1) - gust) * 50
    temperature += (rng.below(2 * gust + 1) - gust) * 5
    snow += (rng.below(2 * gust + 1) - gust) * 2
    for at, edit camp in camps {
      // Each camp has a first hour, or it wouldn't be in the forecast.
      if hour > first_hour and rng.below(100) < missing_percent { continue }
      camp.hours[hour] = Figures {
        wind: (wind - at * lapse * 50 + rng.below(2)).clamp(0, 99_900),
        temperature: (temperature + at * lapse * 75 - rng.below(2)).clamp(-9900, 6000),
        snow: (snow + (at % 3 - 1) * lapse + rng.below(2)).clamp(0, 9990),
      }
    }
  }

  camps
}

// Two camps may be at the same altitude if their names are in order. The lowest may be at 0.
pub fn csv_lines(date: Str, camps: [Camp], edit rng: random.Rng) -> List<Text> {
  top = pick(edit rng, [900_000, 884_886, 100_000, 100])
  var lines = List<Text>(), altitude = top
  for at, camp in camps {
    if at > 0 {
      least = if camps[at - 1].name < camp.name { 0 } else { 1 }
      altitude -= pick(edit rng, [least, top / (camps.size - 1)])
    }

    for hour, forecast in camp.hours {
      figures = forecast else continue
      cells = [altitude, figures.wind, figures.temperature, figures.snow].map(hundredths).join(",")
      lines.push("{date}T{hour.zero_pad(2)}:00,{camp.name},{cells}\n")
    }
  }

  lines
}

fn hundredths(number: Int) -> Text {
  sign = if number < 0 { "-" } else { "" }
  "{sign}{number.abs() / 100}.{(number.abs() % 100).zero_pad(2)}"
}

// The forecast with only the hours that are in its first `count` rows.
pub fn Forecast.first_rows(self, count: Int) -> Forecast {
  lines = @csv.lines()[..1 + count]
  var days = copy @days
  for edit day in days {
    for edit camp in day.camps {
      for hour in 0..24 {
        start = "{day.full_date}T{hour.zero_pad(2)}:00,{camp.name},"
        if not lines.any(line => line.starts_with(start)) { camp.hours[hour] = none }
      }
    }

    day.camps.retain(camp => camp.hours.any(hour => hour is not none))
  }

  days.retain(day => not day.camps.is_empty())
  Forecast { limits: @limits, days, csv: lines.join("\n") + "\n" }
}

pub fn Forecast.limit_options(self) -> Text {
  general = @limits.general
  "--max-wind {general.wind / 100} --min-temp {general.temperature / 100}"
    + " --max-snow {general.snow / 100}.{general.snow % 100 / 10}"
    + (@limits.summit_wind.map(wind => " --summit-wind {wind / 100}") else "")
}
