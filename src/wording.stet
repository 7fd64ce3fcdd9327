// The words of a message, as in
//
//     20May 1/3 Summit: 00-06h 35kph -28C, 06-24h 65kph -29C !WIND; C2+C1: 00-24h 9kph -12C 1cm/h
//
// Every character is ASCII and in the basic SMS alphabet, so a size in bytes is what the device
// counts.
import time
import ./days { Camp }
import ./periods { Period }
import ./weather { Limits, Weather }

pub const after_camps = ": "
pub const between_periods = ", "
pub const between_bands = "; "

pub fn heading(date: time.Date, number: Int, total: Int) -> Text {
  "{date.day}{time.month_names[date.month - 1].first_bytes(3)} {number}/{total} "
}

pub fn camp_names(camps: [Camp]) -> Text { camps.map(camp => camp.name[..]).join("+") }

pub fn period_text(period: Period, limits: Limits) -> Text {
  worst = period.worst
  hazards = limits.hazards(worst)
  var text =
    "{period.start.zero_pad(2)}-{period.end.zero_pad(2)}h {worst.wind}kph {worst.temperature}C"
  if worst.snow > 0 {
    text.add(" {worst.snow.text().without_trailing_zeros()}cm/h")
  }

  if hazards.wind { text.add(" !WIND") }
  if hazards.cold { text.add(" !COLD") }
  if hazards.snow { text.add(" !SNOW") }
  text
}

const longest_period_size = period_text(
  Period { start: 0, end: 24, worst: Weather { wind: 999, temperature: -99, snow: 99.9 } },
  Limits { max_wind: 0, min_temperature: 0, max_snow: 0.0 },
).size

// How long a band's names can be and still leave room for a period, whatever its weather.
pub fn name_room(date: time.Date, max_total: Int, max_chars: Int) -> Int {
  max_chars - heading(date, max_total, max_total).size - after_camps.size - longest_period_size
}
