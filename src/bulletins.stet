// Turns one day's forecast into its messages.
import time
import ./bands { Band, Detail, condenses, detail_of, merge_camps, unmerged }
import ./days { Day, hours_per_day }
import ./messages { Entry, Message, TooLong, carries, pack }
import ./reports { are_worded, entries_for, reports_are_true, reports_in, unmerged_reports }
import ./search
import ./settings { Settings }
import ./spreads { Tolerance, is_on_same_sides, never_understates, widest_tolerance }
import ./wording

// A day's messages, and the steps that led to them.
pub data Bulletin {
  detail: Detail,
  bands: List<Band>,
  entries: List<Entry>,
  messages: List<Message>,
}

// Even with room to spare, weather as close as this isn't worth telling apart.
const finest_tolerance = 3

// The camps below the summit get this many times its tolerance.
const below_factor = 3

// The summit's tolerances to try. The steps are small where a day usually fits, and reach the
// widest in about 40.
const tolerances: List<SummitTolerance> = rising_tolerances()

type SummitTolerance = Tolerance where finest_tolerance <= it <= widest_tolerance

fn rising_tolerances() -> List<SummitTolerance> {
  var steps: List<SummitTolerance> = [finest_tolerance], last = finest_tolerance
  while last < widest_tolerance {
    last = min(last + 1 + last / 8, widest_tolerance)
    steps.push(last)
  }

  steps
}

fn detail_at(summit: SummitTolerance) -> Detail { Detail { summit, below: summit * below_factor } }

pub spec fn Bulletin.is_sound(self, day: Day, settings: Settings) -> Bool {
  condenses(@bands, day.camps, settings.limits, @detail)
    and are_worded(@entries, reports_in(@bands), day.camps, settings.limits)
    and carries(@messages, day.date, @entries, settings.max_chars, @messages.size, :own)
}

// Rules 2 to 4, from where a climber stands: at one camp, in one hour.
pub proof fn each_hour_is_told_once(
  bulletin: Bulletin,
  day: Day,
  settings: Settings,
  camp: Size,
  hour: time.Hour,
) {
  require bulletin.is_sound(day, settings), camp < day.camps.size

  spec told = reports_in(bulletin.bands)
  spec forecast = day.camps[camp].hours[hour]
  claim told.count(report => report.covers(camp, hour)) == if forecast is none { 0 } else { 1 }
  claim every report in told {
    if report.covers(camp, hour) {
      forecast is some(actual)
        and never_understates(report.period.worst, actual)
        and is_on_same_sides(report.period.worst, actual, settings.limits.at(camp))
    }
  }

  prove bulletin.bands.count(band => band.first <= camp < band.end) == 1
  reports_are_true(bulletin.bands, day.camps, settings.limits, bulletin.detail, camp, hour)
}

// Rule 11, from the words that a climber reads for one camp, in one hour.
pub proof fn marks_follow_own_limits(
  bulletin: Bulletin,
  day: Day,
  settings: Settings,
  entry: Size,
  camp: Size,
  hour: time.Hour,
) {
  require bulletin.is_sound(day, settings), entry < bulletin.entries.size
  require reports_in(bulletin.bands)[entry].covers(camp, hour)

  spec limits = settings.limits
  spec words = bulletin.entries[entry].period.bytes.parts(' ')
  claim day.camps[camp].hours[hour] is some(actual)
    and words.has("!WIND")
      == (actual.wind > (if camp == 0 { limits.summit_wind } else { limits.max_wind }))
    and words.has("!COLD") == (actual.temperature < limits.min_temperature)
    and words.has("!SNOW") == (actual.snow > limits.max_snow)

  spec report = reports_in(bulletin.bands)[entry]
  each_hour_is_told_once(bulletin, day, settings, camp, hour)
  reports.summit_is_alone(bulletin.bands, day.camps, limits, bulletin.detail)
  wording.period_reads_back(report.period, limits.at(report.first))
}

// Each hour at each camp would fit in a message of its own, even as the last of them.
pub spec fn fits_hour_by_hour(day: Day, settings: Settings) -> Bool {
  count = day.camps.sum(camp => camp.forecast_hours())
  room = settings.max_chars - wording.heading_words(day.date, count, count, :own).size
  every at, camp in day.camps {
    every hour in camp.hours {
      if hour is some(actual) {
        (camp.name + ": 00-01h" + wording.weather_words(actual, settings.limits.at(at))).size
          <= room
      }
    }
  }
}

// Returns a bulletin with no more messages than are wanted, or else with the fewest that there can
// be, at the finest tolerance that was found to fit.
pub fn compose(day: Day, settings: Settings) -> Bulletin {
  claim if succeeds {
    result.is_sound(day, settings) and result.detail.favors_summit()
  }

  claim if fits_hour_by_hour(day, settings) { succeeds }

  quick = coarsen_to_fit(day, settings)
  if search_for_fewer(quick?.messages.size, day, settings) is some(shorter) { return shorter }
  fitted = quick else return hour_by_hour(day, settings)
  sharpened = sharpen_summit(fitted, day, settings)
  search_for_finer(sharpened, day, settings) else sharpened
}

// Returns none if every draft has a period that's too long.
fn coarsen_to_fit(day: Day, settings: Settings) -> Bulletin? {
  claim if result is some(best) { best.is_sound(day, settings) and best.detail.favors_summit() }

  var best: Bulletin? = none
  for summit in tolerances {
    // Merging can add a digit to a period that only just fitted. Then this draft is no use.
    coarser = draft(day, settings, detail_at(summit)) catch TooLong(_) { continue }
    if coarser.messages.size <= settings.wanted_messages { return coarser }
    if best is some(finer) and finer.messages.size <= coarser.messages.size { continue }
    best = coarser
  }

  best
}

// Spends any characters that are left over on the summit.
fn sharpen_summit(take fitted: Bulletin, day: Day, settings: Settings) -> Bulletin {
  proved require fitted.is_sound(day, settings)
  claim result.is_sound(day, settings)
  claim result.detail.summit <= old fitted.detail.summit
    and result.detail.below == old fitted.detail.below

  allowed = max(fitted.messages.size, settings.wanted_messages)
  for summit in tolerances {
    if summit >= fitted.detail.summit { break }
    sharper = draft(day, settings, Detail { ..fitted.detail, summit }) catch TooLong(_) { continue }
    if sharper.messages.size <= allowed { return sharper }
  }

  fitted
}

// The drafts merge as much as they can, which is quick and nearly always the shortest. This returns
// none if the best of them, which took `drafted` messages, fits or can't be beaten.
fn search_for_fewer(drafted: Int?, day: Day, settings: Settings) -> Bulletin? {
  claim succeeds
  claim if result is some(best) { best.is_sound(day, settings) and best.detail.favors_summit() }

  if drafted is some(count) and count <= settings.wanted_messages { return none }
  widest = detail_at(widest_tolerance)
  fewest = (try search.fewest_messages(day, settings.limits, widest, settings.max_chars)).messages
  if drafted is some(count) and count <= fewest { return none }

  search_to_fit(day, settings, max(fewest, settings.wanted_messages))
}

// Returns none if the draft is fine enough. It isn't if the finest tolerances would fit, or if
// finer ones would with a message less, since then allowing the last message would have cost
// detail.
fn search_for_finer(drafted: Bulletin, day: Day, settings: Settings) -> Bulletin? {
  claim succeeds
  claim if result is some(best) { best.is_sound(day, settings) and best.detail.favors_summit() }

  wanted = settings.wanted_messages
  if drafted.messages.size > wanted { return none }  // The search can't fit the day either.
  used = detail_of(drafted.bands, day.camps)
  finer = try tolerances.last_where(
    summit => summit < used.summit or detail_at(summit).below < used.below
  )
  finest = detail_at(finest_tolerance)
  if can_fit(day, settings, finest, wanted) { return search_at(day, settings, finest) }
  if not can_fit(day, settings, detail_at(finer), wanted - 1) { return none }
  search_to_fit(day, settings, wanted)
}

// Tells the day at the finest tolerances that fit in `allowed` messages, as some have to.
fn search_to_fit(day: Day, settings: Settings, allowed: Int) -> Bulletin {
  claim succeeds
  claim result.is_sound(day, settings) and result.detail.favors_summit()

  fitted = detail_at(finest_that_fits(day, settings, allowed, summit => detail_at(summit)))
  sharper = finest_that_fits(day, settings, allowed, summit => Detail { ..fitted, summit })
  search_at(day, settings, Detail { ..fitted, summit: min(sharper, fitted.summit) })
}

fn search_at(day: Day, settings: Settings, detail: Detail) -> Bulletin {
  claim succeeds
  claim result.is_sound(day, settings) and result.detail == detail

  plan = search.fewest_messages(day, settings.limits, detail, settings.max_chars)
    else panic("this detail was found to fit")
  word_and_pack(plan.bands, day, settings, detail) catch TooLong(_) {
    panic("the search measured each of these entries")
  }
}

// A wider tolerance only gives the search more choices, so it never takes more messages.
fn finest_that_fits(
  day: Day,
  settings: Settings,
  allowed: Int,
  detail_for: fn(SummitTolerance) -> Detail,
) -> SummitTolerance {
  tolerances[
    tolerances.partition_point(summit => not can_fit(day, settings, detail_for(summit), allowed))
  ]
}

// Whether any safe merging within these tolerances takes at most `allowed` messages.
fn can_fit(day: Day, settings: Settings, detail: Detail, allowed: Int) -> Bool {
  search.fewest_messages(day, settings.limits, detail, settings.max_chars) is some(plan)
    and plan.messages <= allowed
}

// The last resort, which merges nothing. If it fails, it names a single hour that's too long.
fn hour_by_hour(day: Day, settings: Settings) -> Bulletin {
  claim if succeeds {
    result.is_sound(day, settings) and result.detail.favors_summit()
  }

  claim if fits_hour_by_hour(day, settings) { succeeds }

  detail = detail_at(finest_tolerance)
  bands = unmerged(day.camps, settings.limits, detail)
  proof unmerged_reports(bands, day.camps)
  word_and_pack(bands, day, settings, detail)
}

fn draft(day: Day, settings: Settings, detail: Detail) -> Bulletin {
  claim if succeeds { result.is_sound(day, settings) and result.detail == detail }

  // At worst, each hour at each camp takes a message.
  name_room = wording.name_room(day.date, day.camps.size * hours_per_day, settings.max_chars)
  bands = merge_camps(day.camps, settings.limits, detail, name_room)
  word_and_pack(bands, day, settings, detail)
}

inline fn word_and_pack(
  take bands: List<Band>,
  day: Day,
  settings: Settings,
  detail: Detail,
) -> Bulletin {
  proved require condenses(bands, day.camps, settings.limits, detail)

  entries = entries_for(bands, day.camps, settings.limits)
  messages = pack(day.date, entries, settings.max_chars)
  Bulletin { detail, bands, entries, messages }
}
