import ./messages
import ./reports
import ./weather { Weather }

const limits = Limits { max_wind: 40, min_temperature: -30, max_snow: 2.0 }
const widest = Detail { summit: 999, below: 999 }

// A camp whose forecast begins with these winds, and has no hours after them.
fn camp(name: Str, winds: [Int]) -> Camp {
  var hours: [Weather?; hours_per_day] = [none; hours_per_day]
  for hour, wind in winds { hours[hour] = Weather { wind, temperature: -20, snow: 0.0 } }
  Camp { name, altitude: 0.0, hours }
}

fn planned(camps: [Camp], max_chars: Int, detail: Detail = widest) -> Text? {
  day = Day { date: time.Date { year: 2027, month: 5, day: 20 }, camps }
  plan = try fewest_messages(day, limits, detail, max_chars)
  packed = messages.pack(day.date, reports.entries_for(plan.bands, camps, limits), max_chars)
  expect packed.size == plan.messages
  packed.map(message => message.text).join("\n")
}

test "camps merge whenever their own periods leave room for their names" {
  camps = [camp("Top", [9]), camp("C2", [9]), camp("C1", [9]), camp("BC", [9])]
  expect planned(camps, 59) == "20May 1/1 Top: 00-01h 9kph -20C; C2+C1+BC: 00-01h 9kph -20C"
}

test "camps stay apart if repeating both names would take more messages" {
  upper = camp("Lhotse Face at the Yellow Band", [9, 41, 9])
  lower = camp("Advanced Base Camp North Side", [9, 41, 9])
  periods = "00-01h 9kph -20C, 01-02h 41kph -20C !WIND, 02-03h 9kph -20C"
  expect planned([camp("Top", [9, 41, 9, 41]), upper, lower], 101) == """
    20May 1/3 Top: {periods}, 03-04h 41kph -20C !WIND
    20May 2/3 {upper.name}: {periods}
    20May 3/3 {lower.name}: {periods}
    """
}

test "a period is cut short where the next hour would make it too long" {
  var top = camp("Top", [10, 10, 9])
  top.hours[0] = Weather { wind: 10, temperature: -9, snow: 0.0 }
  top.hours[1] = top.hours[0]
  expect planned([top], 31) == "20May 1/2 Top: 00-02h 10kph -9C\n20May 2/2 Top: 02-03h 9kph -20C"
  expect planned([top], 30) is none
}

test "the search keeps to the tolerances" {
  camps = [camp("Top", [20, 25]), camp("C1", [20, 25])]
  expect planned(camps, 160, Detail { summit: 4, below: 5 })
    == "20May 1/1 Top: 00-01h 20kph -20C, 01-02h 25kph -20C; C1: 00-02h 25kph -20C"
}

test "a total with two digits takes room from every message" {
  stormy = List.filled_by(10, hour => if hour % 2 == 0 { 9 } else { 41 })
  expect planned([camp("Top", stormy[..9])], 38)?.lines().size == 9
  expect planned([camp("Top", stormy)], 39) is none
  expect planned([camp("Top", stormy)], 40)?.lines().size == 10
}
