// Merges camps at neighboring altitudes into bands, which share their periods all day.
import ./days { Camp, hours_per_day, is_summit }
import ./periods { Hours, Period, are_within, merge_hours, times_covered }
import ./settings { TeamLimits }
import ./spreads { Spread, Tolerance, stands_for }
import ./weather { Limits }

// How closely the summit's weather is followed, and how closely that of the camps below it.
pub data Detail { summit: Tolerance, below: Tolerance }

pub fn Detail.tolerance(self, camp: Size) -> Tolerance {
  if is_summit(camp) { @summit } else { @below }
}

// The second half of rule 6.
pub spec fn Detail.favors_summit(self) -> Bool { @summit < @below }

// The day's camps from `first` up to `end`.
pub data Band { first: Size, end: Size, periods: List<Period> } where first < end

// Each of the camp's forecast hours is in one period, which is true to it, and no other hour is.
pub spec fn are_true_to(periods: [Period], camp: Camp, limits: Limits, tolerance: Int) -> Bool {
  (every hour in 0..hours_per_day {
    times_covered(periods, hour) == if camp.hours[hour] is none { 0 } else { 1 }
  })
    and every period in periods {
      every hour in period.start..period.end {
        camp.hours[hour] is some(actual) and stands_for(period.worst, actual, limits, tolerance)
      }
    }
}

pub spec fn Band.is_true_to(self, camps: [Camp], limits: TeamLimits, detail: Detail) -> Bool {
  @end <= camps.size
    and (@first > 0 or @end == 1)  // The summit has a band to itself.
    and every at in @first..@end {
      are_true_to(
        @periods,
        camps[at],
        limits.at(at),
        if at == 0 { detail.summit } else { detail.below },
      )
    }
}

pub spec fn condenses(bands: [Band], camps: [Camp], limits: TeamLimits, detail: Detail) -> Bool {
  (every at in 0..camps.size { bands.count(band => band.first <= at < band.end) == 1 })
    and every band in bands { band.is_true_to(camps, limits, detail) }
}

// A band stops growing before its camps' names, with a character between each two, would take more
// than `name_room`.
pub fn merge_camps(
  camps: [Camp],
  limits: TeamLimits,
  detail: Detail,
  name_room: Int,
) -> List<Band> {
  claim condenses(result, camps, limits, detail)

  var bands = List<Band>(), first: Size = 0
  while first < camps.size {
    invariant every at in 0..camps.size {
      bands.count(band => band.first <= at < band.end) == if at < first { 1 } else { 0 }
    }

    band = band_from(camps, first, limits, detail, name_room)
    first = band.end
    bands.push(band)
  }

  bands
}

// The narrowest tolerances that the bands keep to, which may be narrower than they were allowed.
pub fn detail_of(bands: [Band], camps: [Camp]) -> Detail {
  var detail = Detail { summit: 0, below: 0 }
  for band in bands {
    edit tolerance = if is_summit(band.first) { detail.summit } else { detail.below }
    for camp in camps[band.first..band.end] {
      for period in band.periods {
        for forecast in camp.hours[period.start..period.end] {
          actual = forecast else panic("a period's hours all have a forecast")
          tolerance = max(tolerance, Spread { mildest: actual, worst: period.worst }.width())
        }
      }
    }
  }

  detail
}

// The band is one camp, with a period for each of its forecast hours.
pub spec fn Band.is_unmerged(self, camps: [Camp]) -> Bool {
  @end == @first + 1
    and @end <= camps.size
    and @periods.size == camps[@first].forecast_hours()
    and every period in @periods {
      period.end == period.start + 1 and camps[@first].hours[period.start] == period.worst
    }
}

pub fn unmerged(camps: [Camp], limits: TeamLimits, detail: Detail) -> List<Band> {
  claim condenses(result, camps, limits, detail)
  claim result.size == camps.size
  claim every at, band in result { band.first == at and band.is_unmerged(camps) }

  var bands = List<Band>()
  for first, camp in camps {
    invariant every at in 0..camps.size {
      bands.count(band => band.first <= at < band.end) == if at < first { 1 } else { 0 }
    }

    bands.push(Band { first, end: first + 1, periods: single_hours(camp) })
  }

  bands
}

fn single_hours(camp: Camp) -> List<Period> {
  claim result.size == camp.forecast_hours()
  claim every hour in 0..hours_per_day {
    times_covered(result, hour) == if camp.hours[hour] is none { 0 } else { 1 }
  }

  claim every period in result {
    period.end == period.start + 1 and camp.hours[period.start] == period.worst
  }

  var periods = List<Period>()
  for start, forecast in camp.hours {
    invariant periods.size == camp.hours[..start].count(hour => hour is not none)
    invariant every hour in 0..hours_per_day {
      times_covered(periods, hour) == if hour >= start or camp.hours[hour] is none { 0 } else { 1 }
    }

    if forecast is some(worst) { periods.push(Period { start, end: start + 1, worst }) }
  }

  periods
}

fn band_from(
  camps: [Camp],
  first: Size,
  limits: TeamLimits,
  detail: Detail,
  name_room: Int,
) -> Band {
  proved require first < camps.size
  claim result.first == first and result.is_true_to(camps, limits, detail)

  own_limits = limits.at(first)
  tolerance = detail.tolerance(first)
  var hours = hours_at(camps[first]), end: Size = first + 1, names_size = camps[first].name.size
  while not is_summit(first) and end < camps.size {
    invariant every at in first..end { includes(hours, camps[at]) }

    if names_size + 1 + camps[end].name.size > name_room { break }

    // Half of the tolerance is kept for merging hours, or the band's periods would be very short.
    hours = with_camp(hours, camps[end], own_limits, tolerance / 2) else break
    names_size += 1 + camps[end].name.size
    end += 1
  }

  periods = merge_hours(hours, own_limits, tolerance)

  Band { first, end, periods }
}

pub spec fn includes(hours: Hours, camp: Camp) -> Bool {
  every hour in 0..hours_per_day {
    if camp.hours[hour] is some(actual) {
      hours[hour] is some(spread) and spread.holds(actual)
    } else {
      hours[hour] is none
    }
  }
}

pub fn hours_at(camp: Camp) -> Hours {
  claim every hour in 0..hours_per_day {
    result[hour] == camp.hours[hour].map(weather => Spread.of(weather))
  }

  var hours: Hours = [none; hours_per_day]
  for hour, forecast in camp.hours { hours[hour] = forecast.map(weather => Spread.of(weather)) }
  hours
}

// Returns none unless the camp has a forecast for the same hours, and can be merged in each one.
pub fn with_camp(hours: Hours, camp: Camp, limits: Limits, tolerance: Tolerance) -> Hours? {
  claim if result is some(wider) {
    are_within(wider, limits, tolerance) and includes(wider, camp) and every other: Camp {
      if includes(hours, other) { includes(wider, other) }
    }
  }

  var wider: Hours = [none; hours_per_day]
  for hour in 0..hours_per_day {
    if hours[hour] is none and camp.hours[hour] is none { continue }
    spread = (try hours[hour]).join(Spread.of(try camp.hours[hour]))
    if not spread.can_merge(limits, tolerance) { return none }
    wider[hour] = spread
  }

  wider
}
