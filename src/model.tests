// Tries every safe way to merge a small day, writes each one out, and counts its messages. It's
// written from the README alone, and nothing here calls the program's code.
import ./climber { Camp, Day, Figures, Forecast }

// A band's names, and one of its periods.
data Entry { names: Text, period: Text }

// Returns none if no way fits in messages of this size.
pub fn fewest_messages(day: Day, limits: Figures, max_chars: Int) -> Int? {
  layouts(day.camps, 0, limits)
    .filter_map(entries => message_count(day.date, entries, max_chars))
    .min()
}

// Every list of entries for the camps from `first` down.
fn layouts(camps: [Camp], first: Int, limits: Figures) -> List<List<Entry>> {
  if first == camps.size { return [[]] }
  var found = List<List<Entry>>()
  for end in first + 1..=(if first == 0 { 1 } else { camps.size }) {
    below = layouts(camps, end, limits)
    for entries in divisions(camps[first..end], 0, limits) {
      for rest in below { found.push(entries + rest) }
    }
  }

  found
}

// Every list of entries for one band, from the hour `start` on.
fn divisions(band: [Camp], start: Int, limits: Figures) -> List<List<Entry>> {
  if start == 24 { return [[]] }
  if band.all(camp => camp.hours[start] is none) { return divisions(band, start + 1, limits) }
  var found = List<List<Entry>>()
  for end in start + 1..=24 {
    entry = merged_entry(band, start, end, limits) else break
    for rest in divisions(band, end, limits) { found.push([entry] + rest) }
  }

  found
}

// Returns none if an hour has no forecast, or if two are on different sides of a limit.
fn merged_entry(band: [Camp], start: Int, end: Int, limits: Figures) -> Entry? {
  var covered = List<Figures>()
  for camp in band {
    for hour in start..end { covered.push(try camp.hours[hour]) }
  }

  if covered.any(figures => marks(figures, limits) != marks(covered[0], limits)) { return none }
  wind = try covered.map(figures => figures.wind.ceil_div(100)).max()
  temperature = try covered.map(figures => figures.temperature.floor_div(100)).min()
  tenths = try covered.map(figures => figures.snow.ceil_div(10)).max()
  snow = if tenths == 0 { "" } else { " {F64(tenths) / 10.0}cm/h" }
  Entry {
    names: band.map(camp => camp.name).join("+"),
    period: "{start.zero_pad(2)}-{end.zero_pad(2)}h {wind}kph {temperature}C{snow}"
      + marks(covered[0], limits),
  }
}

fn marks(figures: Figures, limits: Figures) -> Text {
  var text = ""
  if figures.wind > limits.wind { text.add(" !WIND") }
  if figures.temperature < limits.temperature { text.add(" !COLD") }
  if figures.snow > limits.snow { text.add(" !SNOW") }
  text
}

fn message_count(date: Str, entries: [Entry], max_chars: Int) -> Int? {
  for total in [9, 99, 999] {
    var count = 0, text = ""
    for at, entry in entries {
      is_same_band = at > 0 and entries[at - 1].names == entry.names
      text += if is_same_band { ", {entry.period}" } else { "; {entry.names}: {entry.period}" }
      if count == 0 or text.size > max_chars {
        count += 1
        text = "{date} {count}/{total} {entry.names}: {entry.period}"
        if text.size > max_chars { return none }
      }
    }

    if count <= total { return count }
  }

  panic("this day is too large for the model")
}

// One of the ways, for a day that's too large to try them all: each camp by itself, with a new
// period only where it has to have one.
pub fn messages_by_hazard(day: Day, limits: Figures, max_chars: Int) -> Int? {
  var entries = List<Entry>()
  for camp in day.camps {
    var start = 0
    for end in 1..=24 {
      if end < 24 and merged_entry([camp], start, end + 1, limits) is not none { continue }
      if merged_entry([camp], start, end, limits) is some(entry) { entries.push(entry) }
      start = end
    }
  }

  message_count(day.date, entries, max_chars)
}

// The size of the longest message that has one hour at one camp, if it's headed 1/1.
pub fn longest_single_hour(forecast: Forecast) -> Int {
  var longest = 0
  for day in forecast.days {
    for camp in day.camps {
      for hour in 0..24 {
        entry = merged_entry([camp], hour, hour + 1, forecast.limits) else continue
        longest = max(longest, "{day.date} 1/1 {entry.names}: {entry.period}".size)
      }
    }
  }

  longest
}
