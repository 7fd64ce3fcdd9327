import ./messages
import ./reports
import ./samples { camp, day_at }
import ./weather { Weather }

const limits = TeamLimits { max_wind: 40, summit_wind: 40, min_temperature: -30, max_snow: 2.0 }
const widest = Detail { summit: 999, below: 999 }

fn planned(camps: [Camp], max_chars: Int, detail: Detail = widest) -> Text? {
  day = day_at(camps)
  plan = try fewest_messages(day, limits, detail, max_chars)
  packed = messages.pack(day.date, reports.entries_for(plan.bands, camps, limits), max_chars)
  expect packed.size == plan.messages
  packed.map(message => message.text).join("\n")
}

test "camps merge whenever their own periods leave room for their names" {
  camps = [camp("Top", [9]), camp("C2", [9]), camp("C1", [9]), camp("BC", [9])]
  expect planned(camps, 59) == "20May 1/1 Top: 00-01h 9kph -20C; C2+C1+BC: 00-01h 9kph -20C"
}

test "camps stay apart if repeating both names would take more messages" {
  upper = camp("Lhotse Face at the Yellow Band", [9, 41, 9])
  lower = camp("Advanced Base Camp North Side", [9, 41, 9])
  periods = "00-01h 9kph -20C, 01-02h 41kph -20C !WIND, 02-03h 9kph -20C"
  expect planned([camp("Top", [9, 41, 9, 41]), upper, lower], 101) == """
    20May 1/3 Top: {periods}, 03-04h 41kph -20C !WIND
    20May 2/3 {upper.name}: {periods}
    20May 3/3 {lower.name}: {periods}
    """
}

test "a period is cut short where the next hour would make it too long" {
  var top = camp("Top", [10, 10, 9])
  top.hours[0] = Weather { wind: 10, temperature: -9, snow: 0.0 }
  top.hours[1] = top.hours[0]
  expect planned([top], 31) == "20May 1/2 Top: 00-02h 10kph -9C\n20May 2/2 Top: 02-03h 9kph -20C"
  expect planned([top], 30) is none
}

test "the search keeps to the tolerances" {
  camps = [camp("Top", [20, 25]), camp("C1", [20, 25])]
  expect planned(camps, 160, Detail { summit: 4, below: 5 })
    == "20May 1/1 Top: 00-01h 20kph -20C, 01-02h 25kph -20C; C1: 00-02h 25kph -20C"
}

test "a total with two digits takes room from every message" {
  stormy = List.filled_by(10, hour => if hour % 2 == 0 { 9 } else { 41 })
  expect planned([camp("Top", stormy[..9])], 38)?.lines().size == 9
  expect planned([camp("Top", stormy)], 39) is none
  expect planned([camp("Top", stormy)], 40)?.lines().size == 10
}

// With no character to spare, any merging that the search misses costs a second message.
fn expect_one_message(camps: [Camp], bands: [Text]) {
  message = "20May 1/1 " + bands.join("; ")
  expect planned(camps, message.size) == message
}

fn names_of(camps: [Camp]) -> Text { camps.map(member => member.name).join("+") }

fn period_of(start: Int, end: Int, is_calm: Bool) -> Text {
  "{start.zero_pad(2)}-{end.zero_pad(2)}h " + if is_calm { "9kph -20C" } else { "41kph -20C !WIND" }
}

// Each camp has one calm window in a day of storm.
test "the search finds a period with any start and end, at up to 12 camps" {
  start = each(0..24)
  end = each(start + 1..=24)
  winds = List.filled_by(24, hour => if start <= hour < end { 9 } else { 41 })
  camps = List.filled_by(each(1..=12), at => camp("C{at}", winds))

  var periods = List<Text>()
  for (from, to) in [(0, start), (start, end), (end, 24)] {
    if from < to { periods.push(period_of(from, to, is_calm: from == start)) }
  }

  var bands: List<Text> = ["C0: {periods.join(", ")}"]
  if camps.size > 1 { bands.push("{names_of(camps[1..])}: {periods.join(", ")}") }
  expect_one_message(camps, bands)
}

// The camps from `first` up to `end` are calm, and those above and below them are stormy.
test "the search finds a band of any neighbors among 12 lower camps, for up to 24 hours" {
  count = 1 + each(1..=12)
  first = each(1..count)
  end = each(first + 1..=count)
  hours = each(1..=24)
  camps = List.filled_by(count, at => {
    camp("C{at}", List.filled(hours, if first <= at < end { 9 } else { 41 }))
  })

  var bands = List<Text>()
  for (from, to) in [(0, 1), (1, first), (first, end), (end, count)] {
    if from < to {
      bands.push("{names_of(camps[from..to])}: {period_of(0, hours, is_calm: from == first)}")
    }
  }

  expect_one_message(camps, bands)
}
