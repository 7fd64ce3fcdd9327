// Small camps and days, for the tests that call a module directly.
import time
import ./days { Camp, Day, hours_per_day }
import ./weather { Temperature, Weather }

// A camp whose forecast begins with these winds, and has no hours after them.
pub fn camp(name: Str, winds: [Int], temperature: Temperature = -20) -> Camp {
  var hours: [Weather?; hours_per_day] = [none; hours_per_day]
  for hour, wind in winds { hours[hour] = Weather { wind, temperature, snow: 0.0 } }
  Camp { name, altitude: 0.0, hours }
}

// The first of the camps is the summit.
pub fn day_at(camps: [Camp], date: Str = "2027-05-20") -> Day {
  Day { date: time.Date.parse(date) else panic("that's a date"), camps }
}
