// Follows a push from each of a day's starts, through midnight and into the next day.
import time
import ./days { Day, hours_per_day }
import ./routes { Route }
import ./settings { TeamLimits }
import ./verdicts { Exposure, HourMet, Verdict }

// The forecast for each hour of a push that leaves at `start` on `day`. `next` is the forecast's
// next day, if it has one.
pub spec fn hours_met(route: Route, start: time.Hour, day: Day, next: Day?) -> [HourMet?] {
  range_list(0, route.camp_by_hour.size).map(step => {
    camp = route.camp_by_hour[step]
    if start + step < 24 { return forecast_for(day, camp, start + step) }
    morrow = try next
    if morrow.date.day_number() != day.date.day_number() + 1 { return none }
    forecast_for(morrow, camp, start + step - 24)
  })
}

spec fn forecast_for(day: Day, camp: Str, hour: time.Hour) -> HourMet? {
  HourMet { weather: try day.weather_at(camp, hour), is_at_summit: day.summit_name() == camp }
}

// A day's starts, while they wait for the next day. The day's own rows aren't kept.
pub type Departures {
  pub readonly route: Route,
  pub readonly date: time.Date,
  pub readonly day: ProofOnly<Day>,
  until_midnight: List<Exposure>,  // for each start
}
  claim @date == @day.date and @until_midnight.size == hours_per_day
  claim every start in 0..hours_per_day {
    @until_midnight[start].sums_up(
      hours_met(@route, start, @day, none)[..hours_until_midnight(@route, start)]
    )
  }

fn hours_until_midnight(route: Route, start: time.Hour) -> Int {
  min(route.camp_by_hour.size, hours_per_day - start)
}

pub fn Departures.new(route: Route, day: Day) -> Departures {
  claim result.route == route and identical(result.day, day)

  var until_midnight = List<Exposure>()
  for start in 0..hours_per_day {
    camps = route.camp_by_hour[..hours_until_midnight(route, start)]
    met = weather_along(camps, start, day)

    // These are the push's own hours, as far as midnight.
    prove met == hours_met(route, start, day, none)[..hours_until_midnight(route, start)]
    until_midnight.push(Exposure.of(met))
  }

  Departures { route, date: day.date, day: proof_only(day), until_midnight }
}

// `next` is the forecast's next day, or none if the forecast has ended.
pub fn Departures.verdict(self, start: time.Hour, next: read Day?, limits: TeamLimits) -> Verdict {
  claim result.is_right_for(hours_met(@route, start, @day, next), limits)

  camps = @route.camp_by_hour[hours_until_midnight(@route, start)..]
  after_midnight = if next is some(morrow) and @date.plus_days(1) == morrow.date {
    weather_along(camps, 0, morrow)
  } else {
    List<HourMet?>.filled(camps.size, none)
  }

  later = Exposure.of(after_midnight)
  whole = @until_midnight[start].join(later)

  spec met = hours_met(@route, start, @day, next)
  spec before_midnight = hours_met(@route, start, @day, none)[..hours_until_midnight(@route, start)]

  // The two parts are the whole push, with no hour lost or repeated at midnight.
  prove met == before_midnight + after_midnight
  proof verdicts.join_sums_up(@until_midnight[start], before_midnight, later, after_midnight)
  proof verdicts.verdict_is_right(whole, met, limits)
  whole.verdict(limits)
}

// The weather for an hour at each of the camps in turn.
fn weather_along(camps: [Text], first_hour: time.Hour, day: Day) -> List<HourMet?> {
  proved require first_hour + camps.size <= hours_per_day

  List.filled_by(camps.size, step => {
    weather = try day.weather_at(camps[step], first_hour + step)
    HourMet { weather, is_at_summit: day.summit_name() == camps[step] }
  })
}
