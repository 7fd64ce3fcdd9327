import ./days { Camp }
import ./samples
import ./weather { Weather }

const limits = TeamLimits { max_wind: 40, summit_wind: 40, min_temperature: -30, max_snow: 2.0 }

// Each row is a camp, an hour and its wind. The first row's camp is the summit.
fn day_of(date: Str, rows: [(Str, Int, Int)]) -> Day {
  var camps = Map<Text, Camp>()
  for (name, hour, wind) in rows {
    edit camp = camps.get_or_insert(name, samples.camp(name, []))
    camp.hours[hour] = Weather { wind, temperature: -10, snow: 0.0 }
  }

  samples.day_at(camps.values(), date)
}

fn leaving(route: Str, day: Day) -> Departures {
  Departures.new(routes.read(route) else panic("that's a route"), day)
}

fn go(wind: Int) -> Verdict { :go(Weather { wind, temperature: -10, snow: 0.0 }) }

test "a push meets each hour at its own leg's camp, and no other" {
  rows = [
    ("Col", 4, 90),
    ("Col", 5, 10),
    ("Col", 6, 90),
    ("Top", 5, 90),
    ("Top", 6, 20),
    ("Top", 7, 90),
  ]
  departures = leaving("Col:1,Top:1", day_of("2027-05-20", rows))
  expect departures.verdict(5, none, limits) == go(20)
  expect departures.verdict(each(4, 6), none, limits) is :no(_)
  expect departures.verdict(each(3, 7), none, limits) == :unknown
}

test "after midnight, a push meets the next calendar day and no later one" {
  (date, next_date, is_next) = each(
    ("2027-05-20", "2027-05-21", true),
    ("2027-12-31", "2028-01-01", true),
    ("2027-02-28", "2027-03-01", true),
    ("2028-02-28", "2028-03-01", false),
    ("2027-05-20", "2027-05-22", false),
    ("2027-05-20", "2028-05-21", false),
  )
  departures = leaving("Col:1,Top:1", day_of(date, [("Col", 23, 10), ("Top", 0, 90)]))
  next = day_of(next_date, [("Top", 0, 30), ("Top", 1, 90)])
  expect departures.verdict(23, next, limits) == if is_next { go(30) } else { :unknown }
}

test "when the forecast ends, only a push that's over by midnight can go" {
  departures = leaving("Top:2", day_of("9999-12-31", [("Top", 22, 30), ("Top", 23, 10)]))
  expect departures.verdict(22, none, limits) == go(30)
  expect departures.verdict(23, none, limits) == :unknown
}

test "a camp's name is matched exactly" {
  day = day_of("2027-05-20", [("S Col", 0, 10)])
  expect leaving("S Col:1", day).verdict(0, none, limits) == go(10)
  expect leaving(each("s col:1", "S  Col:1", "S:1"), day).verdict(0, none, limits) == :unknown
}

const stricter = TeamLimits { ..limits, summit_wind: 30 }

test "only a push's hours at the summit have the summit's wind limit" {
  day = day_of("2027-05-20", [("Top", 5, 30), ("Top", 6, 31), ("Col", 4, 40), ("Col", 5, 10)])
  departures = leaving("Col:1,Top:1", day)
  expect departures.verdict(4, none, stricter) == go(40)
  expect departures.verdict(5, none, stricter) is :no(_)
}

test "after midnight, the summit is the next day's" {
  departures = leaving("Col:2", day_of("2027-05-20", [("Top", 0, 10), ("Col", 23, 35)]))
  expect departures.verdict(23, day_of("2027-05-21", [("Col", 0, 30)]), stricter) == go(35)
  expect departures.verdict(23, day_of("2027-05-21", [("Col", 0, 31)]), stricter) is :no(_)

  from_summit = leaving("Col:2", day_of("2027-05-20", [("Col", 23, 30)]))
  next = day_of("2027-05-21", [("Top", 0, 10), ("Col", 0, 35)])
  expect from_summit.verdict(23, next, stricter) == go(35)
}
