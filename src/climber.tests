// Makes up forecasts, and checks the printed messages against them as a climber would read them:
// one at a time, from the text alone. Nothing here calls the program's code.
import random

pub const limit_options = "--max-wind 40 --min-temp -30 --max-snow 2"

// Each figure is in hundredths of its unit, so that the program has to round it.
data Figures { wind: Int, temperature: Int, snow: Int }

// The keys are a date as a message shows it, a camp and an hour.
pub type Forecast { pub readonly csv: Text, hours: Map<(Text, Text, Int), Figures> }

const dates: List<(Text, Text)> = [("2027-12-31", "31Dec"), ("2028-01-01", "1Jan")]
const camps: List<Text> = ["Summit", "South Col", "C3", "C2", "BC"]

// The weather wanders around the limits. Each seed has its own number of camps, gustiness,
// difference between camps and share of missing hours.
pub fn random_forecast(seed: u64) -> Forecast {
  var rng = random.new(seed), hours = Map<(Text, Text, Int), Figures>()
  var csv = "time,camp,altitude_m,wind_kph,temp_c,snow_cm\n"
  camp_count = 1 + rng.below(camps.size)
  gust = 1 + rng.below(30)
  lapse = rng.below(12)
  missing_percent = [0, 0, 2, 30][rng.below(4)]
  for (date, shown_date) in dates {
    var lines = List<Text>(), wind = 4000, cold = 3000, snow = 200
    for hour in 0..24 {
      wind += (rng.below(2 * gust + 1) - gust) * 50
      cold += (rng.below(2 * gust + 1) - gust) * 5
      snow += (rng.below(2 * gust + 1) - gust) * 2
      for at, camp in camps[..camp_count] {
        // The summit always has a first hour, or another camp would be the highest.
        if (at > 0 or hour > 0) and rng.below(100) < missing_percent { continue }
        figures = Figures {
          wind: max(wind - at * lapse * 50 + rng.below(2), 0),
          temperature: at * lapse * 75 - cold - rng.below(2),
          snow: max(snow + (at % 3 - 1) * lapse + rng.below(2), 0),
        }

        hours[(shown_date, camp, hour)] = figures
        cells = [figures.wind, figures.temperature, figures.snow].map(hundredths).join(",")
        lines.push("{date}T{hour.zero_pad(2)}:00,{camp},{8800 - at * 700},{cells}\n")
      }
    }

    rng.shuffle(edit lines)
    csv.add(lines.join(""))
  }

  Forecast { csv, hours }
}

fn hundredths(number: Int) -> Text {
  sign = if number < 0 { "-" } else { "" }
  "{sign}{number.abs() / 100}.{(number.abs() % 100).zero_pad(2)}"
}

pub fn Forecast.check_messages(self, printed: Str, max_chars: Int) {
  var unreported = copy @hours
  for (_, shown_date) in dates {
    messages = printed.lines().filter(line => line.starts_with("{shown_date} "))
    for at, message in messages {
      expect message.size <= max_chars
      expect message.bytes.all(c => c.is_letter() or c.is_digit() or " -+.,:;/!".has(c))
      body = message.strip_prefix("{shown_date} {at + 1}/{messages.size} ")
        else panic("misnumbered: {message}")
      for band in body.split_text("; ") { check_band(band, shown_date, edit unreported) }
    }
  }

  expect printed.lines()
    .all(line => dates.any(((_, shown_date)) => line.starts_with("{shown_date} ")))
  expect unreported.is_empty()
}

fn check_band(band: Str, date: Str, edit unreported: Map<(Text, Text, Int), Figures>) {
  (names, some(periods)) = band.cut_text(": ") else panic("no camps: {band}")
  expect names == "Summit" or not names.contains("Summit")
  var previous_end = 0
  for period in periods.split_text(", ") {
    words = period.words().list()
    (start, end) = (number(words[0][..2], ""), number(words[0][3..], "h"))
    expect previous_end <= start < end <= 24
    previous_end = end

    var covered = List<Figures>()
    for camp in names.split('+') {
      for hour in start..end {
        covered.push(
          unreported.swap_remove((date, camp, hour))
            else panic("repeated or made up: {camp} {hour}h")
        )
      }
    }

    check_period(words, covered)
  }
}

fn check_period(words: [Str], covered: [Figures]) {
  wind = number(words[1], "kph") * 100
  temperature = number(words[2], "C") * 100
  var snow = 0
  if words.first_where(word => word.ends_with("cm/h")) is some(word) {
    (whole, tenths) = word.trim_suffix("cm/h").cut('.')
    snow = number(whole, "") * 100 + number(tenths else "0", "") * 10
  }

  for actual in covered {
    expect wind >= actual.wind and temperature <= actual.temperature and snow >= actual.snow
    expect words.has("!WIND") == (actual.wind > 4000)
    expect words.has("!COLD") == (actual.temperature < -3000)
    expect words.has("!SNOW") == (actual.snow > 200)
  }

  // Each figure is some hour's, and not just a safe exaggeration.
  expect covered.any(actual => wind - actual.wind < 100)
  expect covered.any(actual => actual.temperature - temperature < 100)
  expect covered.any(actual => snow - actual.snow < 10)
}

fn number(word: Str, unit: Str) -> Int {
  word.strip_suffix(unit)?.to_int() else panic("{word} isn't a number of {unit}")
}
