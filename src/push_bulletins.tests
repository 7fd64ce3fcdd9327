import ./messages { TooLong }
import ./samples { camp, day_at }
import ./settings { TeamLimits }

const limits = TeamLimits { max_wind: 40, summit_wind: 40, min_temperature: -30, max_snow: 2.0 }

// The messages for a push of one hour at Top, which has these winds from midnight on.
fn composed(winds: [Int], max_chars: Int) -> List<Text> {
  day = day_at([camp("Top", winds, temperature: -9)])
  departures = Departures.new(routes.read("Top:1") else panic("that's a route"), day)
  compose(departures, none, Settings { limits, max_chars, wanted_messages: 1 }).messages
    .map(message => message.text)
}

test "each message is filled before the next" {
  first = "20May PUSH 1/2 Top 1h: leave 00:00 NO !WIND, 01:00-02:00 GO 30kph -9C"
  expect composed([50, 30, 20], first.size)
    == [first, "20May PUSH 2/2 Top 1h: leave 03:00-23:00 UNKNOWN"]
}

test "a period is never split to fit" {
  longest = "20May PUSH 1/2 Top 1h: leave 00:00-01:00 GO 30kph -9C"
  expect composed([30, 20], longest.size)[0] == longest
  expect composed([30, 20], longest.size - 1) fails TooLong {
    entry: Entry { period: "00:00-01:00 GO 30kph -9C", .. },
  }
}

test "a total with two digits takes room from every message" {
  winds = List.filled_by(24, hour => if hour % 2 == 0 { 50 } else { 30 })
  last = "20May PUSH 12/12 Top 1h: leave 22:00 NO !WIND, 23:00 GO 30kph -9C"
  expect composed(winds, last.size).last() == last

  // Only the first nine have room for two periods.
  expect composed(winds, last.size - 1).last()
    == "20May PUSH 15/15 Top 1h: leave 23:00 GO 30kph -9C"
}
