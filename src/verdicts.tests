const limits = TeamLimits { max_wind: 40, summit_wind: 30, min_temperature: -30, max_snow: 2.0 }
const calm = Weather { wind: 10, temperature: -10, snow: 0.0 }

fn verdict_for(hours: [Weather?], is_at_summit: Bool = false) -> Verdict {
  Exposure.of(hours.map(hour => hour.map(weather => HourMet { weather, is_at_summit })))
    .verdict(limits)
}

test "a GO has the worst of each figure, which may equal its limit" {
  hours: List<Weather?> = [
    Weather { ..calm, wind: 40 },
    Weather { ..calm, temperature: -30 },
    Weather { ..calm, snow: 2.0 },
    calm,
  ]
  expect verdict_for(hours) == :go(Weather { wind: 40, temperature: -30, snow: 2.0 })
}

test "a NO has each limit that any hour is beyond" {
  expect verdict_for([calm, Weather { ..calm, temperature: -31 }])
    == :no(Hazards { wind: false, cold: true, snow: false })
  expect verdict_for([Weather { ..calm, snow: 2.1 }, calm, Weather { ..calm, wind: 41 }])
    == :no(Hazards { wind: true, cold: false, snow: true })
}

test "an hour with no forecast makes a GO unknown, and leaves a NO as it is" {
  expect verdict_for([calm, none, calm]) == :unknown
  expect verdict_for([none]) == :unknown
  expect verdict_for([none, Weather { ..calm, wind: 41 }, none])
    == :no(Hazards { wind: true, cold: false, snow: false })
}

test "an hour at the summit has its own limit for wind, and the same for cold and snow" {
  at_limits = Weather { wind: 30, temperature: -30, snow: 2.0 }
  expect verdict_for([at_limits], is_at_summit: true) == :go(at_limits)
  expect verdict_for([calm, none, Weather { ..calm, wind: 31 }], is_at_summit: true)
    == :no(Hazards { wind: true, cold: false, snow: false })
  expect verdict_for([Weather { wind: 30, temperature: -31, snow: 2.1 }], is_at_summit: true)
    == :no(Hazards { wind: false, cold: true, snow: true })
}
