// Decides whether a push may go, from the forecast hours that it meets.
import ./spreads { never_understates }
import ./weather { Hazards, Limits, Weather, worst_of }

// `no` has the limits that are crossed, and `go` has the worst of each figure.
pub type Verdict = no(Hazards) | unknown | go(Weather)

// In `hours`, one that has no forecast is none.
pub spec fn Verdict.is_right_for(self, hours: [Weather?], limits: Limits) -> Bool {
  is_windy = any hour in hours { hour is some(actual) and actual.wind > limits.max_wind }
  is_cold = any hour in hours {
    hour is some(actual) and actual.temperature < limits.min_temperature
  }

  is_snowy = any hour in hours { hour is some(actual) and actual.snow > limits.max_snow }
  is_beyond = is_windy or is_cold or is_snowy
  has_gap = any hour in hours { hour is none }
  match self {
    :no(marks) => is_beyond and marks == Hazards { wind: is_windy, cold: is_cold, snow: is_snowy }
    :unknown => not is_beyond and has_gap
    :go(worst) => not is_beyond and not has_gap and is_worst_of(worst, hours)
  }
}

spec fn is_worst_of(worst: Weather, hours: [Weather?]) -> Bool {
  (every hour in hours {
    if hour is some(actual) { never_understates(worst, actual) }
  })
    and (any hour in hours { hour is some(actual) and actual.wind == worst.wind })
    and (any hour in hours {
      hour is some(actual) and actual.temperature == worst.temperature
    })
    and (any hour in hours { hour is some(actual) and actual.snow == worst.snow })
}

// All that a verdict needs to know of some hours, so that they needn't be kept.
pub data Exposure { worst: Weather?, has_gap: Bool }

pub spec fn Exposure.sums_up(self, hours: [Weather?]) -> Bool {
  @has_gap == (any hour in hours { hour is none })
    and if @worst is some(worst) {
      is_worst_of(worst, hours)
    } else {
      every hour in hours { hour is none }
    }
}

pub fn Exposure.of(hours: [Weather?]) -> Exposure {
  claim result.sums_up(hours)

  var exposure = Exposure { worst: none, has_gap: false }
  for hour in hours {
    exposure = exposure.join(Exposure { worst: hour, has_gap: hour is none })
  }

  exposure
}

pub fn Exposure.join(self, other: Exposure) -> Exposure {
  worst: Weather? = if @worst is some(one) and other.worst is some(another) {
    worst_of(one, another)
  } else {
    @worst else other.worst
  }

  Exposure { worst, has_gap: @has_gap or other.has_gap }
}

// The hours before midnight and those after it can be summed up apart.
pub proof fn join_sums_up(one: Exposure, earlier: [Weather?], other: Exposure, later: [Weather?]) {
  require one.sums_up(earlier), other.sums_up(later)
  claim one.join(other).sums_up(earlier + later)
}

pub proof fn verdict_is_right(exposure: Exposure, hours: [Weather?], limits: Limits) {
  require exposure.sums_up(hours), hours.size > 0
  claim exposure.verdict(limits).is_right_for(hours, limits)
}

pub fn Exposure.verdict(self, limits: Limits) -> Verdict {
  worst = @worst else return :unknown
  marks = limits.hazards(worst)
  if marks.wind or marks.cold or marks.snow { return :no(marks) }
  if @has_gap { :unknown } else { :go(worst) }
}
