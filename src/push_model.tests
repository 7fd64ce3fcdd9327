// Makes up pushes, and works out their messages with the whole forecast at hand. It's written from
// the tickets' words and the notes' rules alone, and nothing here calls the program's code.
import random
import time
import ./climber { number }
import ./forecasts { Camp, Day, Figures, Forecast, pick }
import ./model { marks }

pub data Push { legs: List<(Text, Int)>, forecast: Forecast }

// One hour of a push, and the limits where the team is then.
data Hour { figures: Figures, limits: Figures }

const names: List<Text> = ["Summit", "S Col", "C3", "c3"]
const first_dates: List<Text> = ["2027-05-20", "2027-12-30", "2028-02-27", "2027-02-27"]

// The weather is mostly inside the limits, so that even a long push can go. Each push has its own
// share of hours that are beyond one or missing. Days and camps may be missing too.
pub fn random_push(seed: u64) -> Push {
  var rng = random.new(seed), days = List<Day>()
  var csv = "time,camp,altitude_m,wind_kph,temp_c,snow_cm\n"
  general = Figures {
    wind: 100 * pick(edit rng, [9, 40, 120]),
    temperature: 100 * pick(edit rng, [-30, -9, 2]),
    snow: 10 * pick(edit rng, [3, 20, 100]),
  }

  limits = forecasts.with_random_summit_wind(general, edit rng)
  beyond_percent = pick(edit rng, [0, 1, 3, 20])
  missing_percent = pick(edit rng, [0, 0, 2, 30])
  var date = time.Date.parse(first_dates[rng.below(first_dates.size)]) else panic("that's a date")
  for _ in 0..1 + rng.below(4) {
    var camps = List<Camp>(), from_top = names
    rng.shuffle(edit from_top)
    for name in from_top {
      if not camps.is_empty() and rng.below(10) == 0 { continue }
      own = limits.at(camps.size)
      var camp = Camp { name, hours: [none; 24] }
      for hour in 0..24 {
        if hour != 12 and rng.below(100) < missing_percent { continue }
        camp.hours[hour] = Figures {
          wind: max(own.wind + excess(edit rng, beyond_percent, 900), 0),
          temperature: own.temperature - excess(edit rng, beyond_percent, 900),
          snow: own.snow + excess(edit rng, beyond_percent, 30),
        }
      }

      camps.push(camp)
    }

    var lines = forecasts.csv_lines("{date}", camps, edit rng)
    rng.shuffle(edit lines)
    csv.add(lines.join(""))
    shown_date = "{date.day}{time.month_names[date.month - 1][..3]}"
    days.push(Day { full_date: "{date}", date: shown_date, camps })
    date = date.plus_days(pick(edit rng, [1, 1, 1, 2])) else panic("that's a date")
  }

  var legs = List<(Text, Int)>(), left = pick(edit rng, [1, 2, 4, 24, 1 + rng.below(24)])
  while left > 0 {
    hours = 1 + rng.below(left)
    legs.push((names[rng.below(names.size)], hours))
    left -= hours
  }

  Push { legs, forecast: Forecast { limits, days, csv } }
}

// How far a figure is beyond its limit.
fn excess(edit rng: random.Rng, beyond_percent: Int, most: Int) -> Int {
  if rng.below(100) < beyond_percent { pick(edit rng, [1, most]) } else { -rng.below(most + 1) }
}

pub fn Push.option(self) -> Text {
  "--push '{@legs.map(((camp, hours)) => "{camp}:{hours}").join(",")}'"
}

// Looks up each hour of the push by its own date and time.
fn Push.hours_from(self, day: Day, start: Int) -> List<Hour?> {
  midnight = (time.Date.parse(day.full_date) else panic("that's a date")).start_of_day()
  var met = List<Hour?>()
  for (name, hours) in @legs {
    for _ in 0..hours {
      now = midnight + 1h * (start + met.size)
      met.push(@hour_at("{time.date(now)}", time.time_of_day(now).hour, name))
    }
  }

  met
}

fn Push.hour_at(self, date: Str, hour: Int, name: Str) -> Hour? {
  day = try @forecast.days.first_where(day => day.full_date == date)
  place = try day.camps.find_where(camp => camp.name == name)
  Hour { figures: try day.camps[place].hours[hour], limits: @forecast.limits.at(place) }
}

fn Push.verdict(self, day: Day, start: Int) -> Text {
  met = @hours_from(day, start)
  all_marks = met.filter_map(hour => hour.map(known => marks(known.figures, known.limits))).join("")
  crossed = [" !WIND", " !COLD", " !SNOW"].filter(mark => all_marks.contains(mark))
  if not crossed.is_empty() { return "NO" + crossed.join("") }
  if met.has(none) { "UNKNOWN" } else { "GO" }
}

fn Push.periods(self, day: Day) -> List<Text> {
  verdicts = List.filled_by(24, start => @verdict(day, start))
  var periods = List<Text>(), first = 0
  for last, verdict in verdicts {
    if last < 23 and verdicts[last + 1] == verdict { continue }
    var text = "{first.zero_pad(2)}:00"
    if last != first { text.add("-{last.zero_pad(2)}:00") }
    text.add(" {verdict}")
    if verdict == "GO" {
      var wind = 0, temperature = 99, tenths = 0
      for start in first..=last {
        for figures in @hours_from(day, start).filter_map(hour => hour?.figures) {
          wind = max(wind, figures.wind.ceil_div(100))
          temperature = min(temperature, figures.temperature.floor_div(100))
          tenths = max(tenths, figures.snow.ceil_div(10))
        }
      }

      text.add(" {wind}kph {temperature}C")
      if tenths > 0 { text.add(" {F64(tenths) / 10.0}cm/h") }
    }

    periods.push(text)
    first = last + 1
  }

  periods
}

fn Push.route(self) -> Text { @legs.map(((camp, hours)) => "{camp} {hours}h").join(">") }

// The --chars at which the day's longest period only just fits, under a heading such as 1/9.
pub fn Push.least_chars(self, day: Day) -> Int {
  longest = @periods(day).map(period => period.size).max() else panic("a day has a period")
  "{day.date} PUSH 1/9 {@route()}: leave ".size + longest
}

// Tries each total from 1 up. Returns none if a period can't fit.
pub fn Push.messages(self, day: Day, max_chars: Int) -> List<Text>? {
  periods = @periods(day)
  for total in 1..=periods.size {
    var messages = List<Text>()
    for period in periods {
      if messages.last() is some(last) and "{last}, {period}".size <= max_chars {
        messages[messages.size - 1].add(", {period}")
      } else {
        messages.push("{day.date} PUSH {messages.size + 1}/{total} {@route()}: leave {period}")
      }
    }

    if messages.size == total and messages.all(message => message.size <= max_chars) {
      return messages
    }
  }

  none
}

pub fn Push.missing_camps(self, day: Day) -> List<Text> {
  Set.of(@legs.map(leg => leg.0)).keys().filter(name => day.camps.all(camp => camp.name != name))
}

// Reads each GO that was printed, from its own message alone, and leaves at each of its starts.
pub fn Push.check_each_go(self, printed: Str) {
  for message in printed.lines() {
    (heading, some(periods)) = message.cut_text(" {@route()}: leave ") else continue
    day = @forecast.days.first_where(day => heading.starts_with("{day.date} PUSH "))
      else panic("made up: {message}")
    for period in periods.split_text(", ") {
      words = period.words().list()
      if words[1] != "GO" { continue }
      (whole, tenths) = (words.get(4) else "0").trim_suffix("cm/h").cut('.')
      for start in number(words[0][..5], ":00")..=number(words[0].last_bytes(5), ":00") {
        for hour in @hours_from(day, start) {
          met = hour else panic("{period} meets an hour that has no forecast")
          actual = met.figures
          expect marks(actual, met.limits) == ""
          expect actual.wind <= number(words[2], "kph") * 100
          expect actual.temperature >= number(words[3], "C") * 100
          expect actual.snow <= number(whole, "") * 100 + number(tenths else "0", "") * 10
        }
      }
    }
  }
}
