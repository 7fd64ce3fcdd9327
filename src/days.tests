fn row(day: Int, hour: time.Hour, camp: Str, altitude: F64) -> Row {
  date = time.Date.of(2027, 5, day) else panic("that day is in May")
  Row { date, hour, camp, altitude, weather: Weather { wind: hour, temperature: -10, snow: 0.0 } }
}

test "a day is given up when the next begins" {
  var gatherer = DayGatherer.new()
  expect gatherer.add(row(20, 7, "C1", 6000.0)) is none
  expect gatherer.add(row(20, 5, "C1", 6000.0)) is none

  first = gatherer.add(row(22, 5, "C2", 6400.0)) else panic("the 20th is complete")
  expect first.date.day == 20 and first.camps.size == 1
  expect first.camps[0].hours[5..8].map(hour => hour?.wind) == [some(5), none, some(7)]

  second = gatherer.finish() else panic("the 22nd is being held")
  expect second.date.day == 22 and second.camps.map(camp => camp.name).join(" ") == "C2"
  expect gatherer.finish() is none
}

test "camps are ordered from the highest down, and then by name" {
  var gatherer = DayGatherer.new()
  for (name, altitude) in [("BC", 5364.0), ("Top", 8849.0), ("West", 7000.0), ("East", 7000.0)] {
    _ = gatherer.add(row(20, 0, name, altitude))
  }

  day = gatherer.finish() else panic("a day is being held")
  expect day.camps.map(camp => camp.name).join(" ") == "Top East West BC"
}

test "rows that contradict the ones before are refused" {
  var gatherer = DayGatherer.new()
  _ = gatherer.add(row(20, 6, "C1", 6000.0))
  expect gatherer.add(row(20, 6, "C1", 6000.0)) fails :repeated_hour
  expect gatherer.add(row(20, 7, "C1", 6100.0)) fails :different_altitude
  expect gatherer.add(row(19, 7, "C1", 6000.0)) fails :earlier_day(_)
}
