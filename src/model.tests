// Tries the safe ways to merge a day, writes each one out, and counts its messages. It's written
// from the README alone, and nothing here calls the program's code.
import ./climber
import ./forecasts { Camp, Day, Figures, Forecast, Limits }

// A band's names, one of its periods, and the tolerance that it would need at the summit.
data Entry { names: Text, period: Text, spread: Int }

// Tries every way, so the day has to be small. It's the check on `fewest_by_shortest_starts`, which
// takes the same shortcut as the program. Returns none if no way fits in messages of this size.
pub fn fewest_messages(day: Day, limits: Limits, max_chars: Int) -> Int? {
  layouts(day.camps, 0, limits)
    .filter_map(entries => message_count(day.date, entries, max_chars))
    .min()
}

// Every list of entries for the camps from `first` down.
fn layouts(camps: [Camp], first: Int, limits: Limits) -> List<List<Entry>> {
  if first == camps.size { return [[]] }
  var found = List<List<Entry>>()
  for end in first + 1..=(if first == 0 { 1 } else { camps.size }) {
    below = layouts(camps, end, limits)
    for entries in divisions(camps[first..end], 0, limits.at(first)) {
      for rest in below { found.push(entries + rest) }
    }
  }

  found
}

// Every list of entries for one band, from the hour `start` on.
fn divisions(band: [Camp], start: Int, limits: Figures) -> List<List<Entry>> {
  if start == 24 { return [[]] }
  if band.all(camp => camp.hours[start] is none) { return divisions(band, start + 1, limits) }
  var found = List<List<Entry>>()
  for end in start + 1..=24 {
    entry = merged_entry(band, start, end, limits) else break
    for rest in divisions(band, end, limits) { found.push([entry] + rest) }
  }

  found
}

// Returns none if an hour has no forecast, or if two are on different sides of a limit.
fn merged_entry(band: [Camp], start: Int, end: Int, limits: Figures) -> Entry? {
  var covered = List<Figures>()
  for camp in band {
    for hour in start..end { covered.push(try camp.hours[hour]) }
  }

  if covered.any(figures => marks(figures, limits) != marks(covered[0], limits)) { return none }
  wind = try covered.map(figures => figures.wind.ceil_div(100)).max()
  temperature = try covered.map(figures => figures.temperature.floor_div(100)).min()
  tenths = try covered.map(figures => figures.snow.ceil_div(10)).max()
  snow = if tenths == 0 { "" } else { " {F64(tenths) / 10.0}cm/h" }
  shown = Figures { wind: 100 * wind, temperature: 100 * temperature, snow: 10 * tenths }
  Entry {
    spread: try covered.map(actual => climber.tolerance_for(shown, actual, place: 0)).max(),
    names: band.map(camp => camp.name).join("+"),
    period: "{start.zero_pad(2)}-{end.zero_pad(2)}h {wind}kph {temperature}C{snow}"
      + marks(covered[0], limits),
  }
}

pub fn marks(figures: Figures, limits: Figures) -> Text {
  var text = ""
  if figures.wind > limits.wind { text.add(" !WIND") }
  if figures.temperature < limits.temperature { text.add(" !COLD") }
  if figures.snow > limits.snow { text.add(" !SNOW") }
  text
}

// How many messages have been begun, and the last of them, which ends with a period for `names`.
data Written { count: Int = 0, text: Text = "", names: Text = "" }

// Returns none if the entry doesn't fit even in a message of its own.
fn Written.and_then(self, entry: Entry, date: Str, total: Int, max_chars: Int) -> Written? {
  more = if entry.names == @names { ", {entry.period}" } else { "; {entry.names}: {entry.period}" }
  if @count > 0 and @text.size + more.size <= max_chars {
    return Written { count: @count, text: @text + more, names: entry.names }
  }

  text = "{date} {@count + 1}/{total} {entry.names}: {entry.period}"
  if text.size > max_chars { return none }
  Written { count: @count + 1, text, names: entry.names }
}

fn message_count(date: Str, entries: [Entry], max_chars: Int) -> Int? {
  for total in [9, 99, 999] {
    var written = Written {}
    for entry in entries {
      written = try written.and_then(entry, date, total, max_chars)
    }

    if written.count <= total { return written.count }
  }

  panic("this day is too large for the model")
}

// The same answer as `fewest_messages`, for a day that's too large to list its layouts. It tries
// every band and every period, but of the ways to get to a camp and an hour, it keeps the shortest.
// With a `tolerance`, it leaves out the periods that are beyond it.
pub fn fewest_by_shortest_starts(
  day: Day,
  limits: Limits,
  max_chars: Int,
  tolerance: Int = 999,
) -> Int? {
  for total in [9, 99, 999] {
    var before_camp = Map.of_pairs([(0, Written {})])
    for first in 0..day.camps.size {
      above = copy before_camp.get(first) else continue
      for end in first + 1..=(if first == 0 { 1 } else { day.camps.size }) {
        band = day.camps[first..end]
        max_spread = if first == 0 { tolerance } else { 3 * tolerance }
        written = shortest_band(
          above,
          band,
          limits.at(first),
          max_spread,
          day.date,
          total,
          max_chars,
        ) else continue
        keep_shorter(edit before_camp, end, written)
      }
    }

    count = (try before_camp.get(day.camps.size)).count
    if count <= total { return count }
  }

  panic("this day is too large for the model")
}

fn shortest_band(
  above: Written,
  band: [Camp],
  limits: Figures,
  max_spread: Int,
  date: Str,
  total: Int,
  max_chars: Int,
) -> Written? {
  var before_hour = Map.of_pairs([(0, above)])
  for start in 0..24 {
    earlier = copy before_hour.get(start) else continue
    if band.all(camp => camp.hours[start] is none) { before_hour[start + 1] = earlier }
    for end in start + 1..=24 {
      entry = merged_entry(band, start, end, limits) else break
      if entry.spread > max_spread { break }
      written = earlier.and_then(entry, date, total, max_chars) else continue
      keep_shorter(edit before_hour, end, written)
    }
  }

  before_hour.get(24)
}

fn keep_shorter(edit shortest: Map<Int, Written>, at: Int, written: Written) {
  if shortest.get(at) is some(known)
      and (known.count, known.text.size) <= (written.count, written.text.size) {
    return
  }

  shortest[at] = written
}

// The size of the longest message that has one hour at one camp, if it's headed 1/1.
pub fn longest_single_hour(forecast: Forecast) -> Int {
  var longest = 0
  for day in forecast.days {
    for place, camp in day.camps {
      for hour in 0..24 {
        entry = merged_entry([camp], hour, hour + 1, forecast.limits.at(place)) else continue
        longest = max(longest, "{day.date} 1/1 {entry.names}: {entry.period}".size)
      }
    }
  }

  longest
}
