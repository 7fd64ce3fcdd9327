const limits = Limits { max_wind: 40, min_temperature: -30, max_snow: 2.0 }

fn morning(wind: Int, temperature: Int, snow: weather.Snowfall) -> Text {
  period_text(Period { start: 6, end: 12, worst: Weather { wind, temperature, snow } }, limits)
}

test "a period has its hours and units, and snow only if there is some" {
  expect morning(0, 3, 0.0) == "06-12h 0kph 3C"
  expect morning(35, -28, 0.1) == "06-12h 35kph -28C 0.1cm/h"
  expect morning(40, -30, 2.0) == "06-12h 40kph -30C 2cm/h"
}

test "each limit that's crossed is spelled out" {
  expect morning(41, -30, 0.0) == "06-12h 41kph -30C !WIND"
  expect morning(40, -31, 0.0) == "06-12h 40kph -31C !COLD"
  expect morning(40, -30, 10.0) == "06-12h 40kph -30C 10cm/h !SNOW"
  expect morning(41, -31, 2.1) == "06-12h 41kph -31C 2.1cm/h !WIND !COLD !SNOW"
}

test "a heading has the date, the number and the total" {
  expect heading(time.Date { year: 2027, month: 1, day: 7 }, 2, 3) == "7Jan 2/3 "
  expect heading(time.Date { year: 2027, month: 12, day: 31 }, 9, 12) == "31Dec 9/12 "
}

test "names that fill their room leave enough for any period" (period: Period, any_limits: Limits) {
  date = time.Date { year: 2027, month: 5, day: 20 }
  names = "x".repeat(name_room(date, 96, 160))
  expect "20May 96/96 {names}: {period_text(period, any_limits)}".size <= 160
}

test "a route has each leg's camp and hours" {
  legs = [Leg { camp: "S Col", hours: 3 }, Leg { camp: "Summit", hours: 12 }]
  expect route_text(legs[..1]) == "S Col 3h"
  expect route_text(legs) == "S Col 3h>Summit 12h"
}

test "a push's period has its first and last start, and its verdict" {
  expect push_period_text(PushPeriod { first: 0, last: 23, verdict: :unknown })
    == "00:00-23:00 UNKNOWN"

  no = Verdict.no(Hazards { wind: true, cold: false, snow: true })
  expect push_period_text(PushPeriod { first: 9, last: 9, verdict: no }) == "09:00 NO !WIND !SNOW"

  go = Verdict.go(Weather { wind: 38, temperature: -29, snow: 0.5 })
  expect push_period_text(PushPeriod { first: 19, last: 21, verdict: go })
    == "19:00-21:00 GO 38kph -29C 0.5cm/h"
}
