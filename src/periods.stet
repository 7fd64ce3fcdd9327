// Merges a day's similar hours into periods.
import ./days { hours_per_day }
import ./spreads { Spread, Tolerance, stands_for }
import ./weather { Limits, Weather }

pub type Boundary = Int where 0 <= it <= hours_per_day

// The hours from `start` up to `end`, and the worst of each figure in them.
pub data Period { start: Boundary, end: Boundary, worst: Weather } where start < end

pub spec fn times_covered(periods: [Period], hour: Int) -> Int {
  periods.count(period => period.start <= hour < period.end)
}

// A day of weather at one camp, or at several that were merged.
pub type Hours = [Spread?; hours_per_day]

pub spec fn are_within(hours: Hours, limits: Limits, tolerance: Tolerance) -> Bool {
  every hour in 0..hours_per_day {
    if hours[hour] is some(spread) { spread.can_merge(limits, tolerance) }
  }
}

pub spec fn Period.sums_up(self, hours: Hours, limits: Limits, tolerance: Int) -> Bool {
  every hour in @start..@end {
    hours[hour] is some(spread)
      and stands_for(@worst, spread.worst, limits, tolerance)
      and stands_for(@worst, spread.mildest, limits, tolerance)
  }
}

// Makes each period as long as it can be. None reaches over an hour that has no forecast.
pub fn merge_hours(hours: Hours, limits: Limits, tolerance: Tolerance) -> List<Period> {
  proved require are_within(hours, limits, tolerance)
  claim every hour in 0..hours_per_day {
    times_covered(result, hour) == if hours[hour] is none { 0 } else { 1 }
  }

  claim every period in result { period.sums_up(hours, limits, tolerance) }

  var periods = List<Period>(), start: Boundary = 0
  while start < hours_per_day {
    invariant every hour in 0..hours_per_day {
      times_covered(periods, hour) == if hour >= start or hours[hour] is none { 0 } else { 1 }
    }

    if period_from(hours, start, limits, tolerance) is some(period) {
      periods.push(period)
      start = period.end
    } else {
      start += 1
    }
  }

  periods
}

fn period_from(hours: Hours, start: Boundary, limits: Limits, tolerance: Tolerance) -> Period? {
  proved require start < hours_per_day and are_within(hours, limits, tolerance)
  claim (result is none) == (hours[start] is none)
  claim if result is some(period) {
    period.start == start and period.sums_up(hours, limits, tolerance)
  }

  var spread = try hours[start], end: Boundary = start + 1
  while end < hours_per_day {
    invariant every hour in start..end {
      hours[hour] is some(part) and spread.holds(part.mildest) and spread.holds(part.worst)
    }

    next = hours[end] else break
    wider = spread.join(next)
    if not wider.can_merge(limits, tolerance) { break }
    spread = wider
    end += 1
  }

  Period { start, end, worst: spread.worst }
}
