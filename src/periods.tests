const limits = Limits { max_wind: 40, min_temperature: -30, max_snow: 2.0 }
const calm = Weather { wind: 10, temperature: -20, snow: 0.0 }

// Merges a day that begins with these hours, and has no forecast after them.
fn merged(forecast: [Weather?], tolerance: Tolerance) -> List<Period> {
  var hours: Hours = [none; hours_per_day]
  for hour, weather in forecast { hours[hour] = weather.map(known => Spread.of(known)) }
  merge_hours(hours, limits, tolerance)
}

fn merged_winds(winds: [Int], tolerance: Tolerance) -> Text {
  merged(winds.map(wind => some(Weather { ..calm, wind })), tolerance)
    .map(period => "{period.start}-{period.end}:{period.worst.wind}")
    .join(" ")
}

test "similar hours merge, and a slow rise doesn't pass for steady" {
  expect merged_winds([10, 12, 15, 16, 20, 22], 5) == "0-3:15 3-5:20 5-6:22"
  expect merged_winds(List.filled(24, 10), 0) == "0-24:10"
}

test "an hour's lull between two storms survives any tolerance" {
  expect merged_winds([90, 41, 40, 41, 0, 40], 999) == "0-2:90 2-3:40 3-4:41 4-6:40"
}

test "hours that are dangerous for different reasons stay apart" {
  windy = Weather { ..calm, wind: 41 }
  expect merged(
    [windy, Weather { ..windy, temperature: -31 }, Weather { ..calm, snow: 2.1 }],
    999,
  ).size == 3
}

test "a period takes each figure from the hour that's worst for it" {
  forecast: List<Weather?> = [
    Weather { ..calm, wind: 12 },
    Weather { ..calm, temperature: -21 },
    Weather { ..calm, snow: 0.3 },
  ]
  expect merged(forecast, 3)
    == [Period { start: 0, end: 3, worst: Weather { wind: 12, temperature: -21, snow: 0.3 } }]
}

test "no period reaches over an hour with no forecast" {
  expect merged([none, calm, none, calm], 999).map(period => (period.start, period.end))
    == [(1, 2), (3, 4)]
  expect merged([], 999).is_empty()
}
