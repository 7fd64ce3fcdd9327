// Turns a day's starts into its push messages.
import time
import ./days { Day, hours_per_day }
import ./departures { Departures, hours_met }
import ./messages { Entry, Message, carries, pack }
import ./push_periods { PushPeriod, cover_starts, merge_starts }
import ./routes { Route }
import ./settings { Settings }
import ./spreads { never_understates }
import ./verdicts { Verdict }
import ./wording

// A day's push messages, and the steps that led to them.
pub data PushBulletin {
  by_start: List<Verdict>,
  periods: List<PushPeriod>,
  entries: List<Entry>,
  messages: List<Message>,
}

pub spec fn PushBulletin.is_sound(
  self,
  route: Route,
  day: Day,
  next: Day?,
  settings: Settings,
) -> Bool {
  @by_start.size == hours_per_day
    and (every start in 0..hours_per_day {
      @by_start[start].is_right_for(hours_met(route, start, day, next), settings.limits)
    })
    and cover_starts(@periods, @by_start)
    and @entries.size == @periods.size
    and (every at, entry in @entries {
      entry.label == wording.route_words(route.legs)
        and entry.period == wording.push_period_words(@periods[at])
    })
    and carries(@messages, day.date, @entries, settings.max_chars, @messages.size, :push)
}

// Rules 3 and 10, from where the team stands: about to leave, in one hour.
pub proof fn go_can_be_trusted(
  bulletin: PushBulletin,
  route: Route,
  day: Day,
  next: Day?,
  settings: Settings,
  start: time.Hour,
) {
  require bulletin.is_sound(route, day, next, settings)

  spec limits = settings.limits
  spec hours = hours_met(route, start, day, next)
  spec is_safe = every hour in hours {
    hour is some(met)
      and met.weather.wind <= limits.max_wind
      and (not met.is_at_summit or met.weather.wind <= limits.summit_wind)
      and met.weather.temperature >= limits.min_temperature
      and met.weather.snow <= limits.max_snow
  }

  claim bulletin.periods.count(period => period.first <= start <= period.last) == 1
  claim every period in bulletin.periods {
    if period.first <= start <= period.last { (period.verdict is :go(_)) == is_safe }
  }

  claim every period in bulletin.periods {
    if period.first <= start <= period.last and period.verdict is :go(shown) {
      every hour in hours { hour is some(met) and never_understates(shown, met.weather) }
    }
  }
}

// `next` is the forecast's next day, or none if the forecast has ended.
pub fn compose(departures: Departures, next: read Day?, settings: Settings) -> PushBulletin {
  claim if succeeds {
    result.is_sound(departures.route, departures.day, next, settings)
  }

  by_start =
    List.filled_by(hours_per_day, start => departures.verdict(start, next, settings.limits))
  periods = merge_starts(by_start)
  route = wording.route_text(departures.route.legs)
  entries = periods.map(period => Entry { label: route, period: wording.push_period_text(period) })
  messages = pack(departures.date, entries, settings.max_chars, :push)
  PushBulletin { by_start, periods, entries, messages }
}
