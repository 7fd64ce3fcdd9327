// Turns one day's forecast into its messages.
import time
import ./bands { Band, Detail, condenses, detail_of, merge_camps, unmerged }
import ./days { Day, hours_per_day }
import ./messages { Entry, Message, TooLong, carries, pack }
import ./reports { are_worded, entries_for, reports_are_true, reports_in, unmerged_reports }
import ./search { Plan }
import ./settings { Settings }
import ./spreads { Tolerance, is_on_same_sides, never_understates, widest_tolerance }
import ./wording

// A day's messages, and the steps that led to them.
pub data Bulletin {
  detail: Detail,
  bands: List<Band>,
  entries: List<Entry>,
  messages: List<Message>,
}

// Even with room to spare, weather as close as this isn't worth telling apart.
const finest_tolerance = 3

// The camps below the summit get this many times its tolerance.
const below_factor = 3

// The details to try, from the finest. The steps are small where a day usually fits, and reach the
// widest tolerance in about 40.
const all_details: List<Detail> = coarsening_details()

type SummitTolerance = Tolerance where finest_tolerance <= it <= widest_tolerance

fn coarsening_details() -> List<Detail> {
  var summit: SummitTolerance = finest_tolerance, details: List<Detail> = [detail_at(summit)]
  while summit < widest_tolerance {
    summit = min(summit + 1 + summit / 8, widest_tolerance)
    details.push(detail_at(summit))
  }

  details
}

fn detail_at(summit: SummitTolerance) -> Detail { Detail { summit, below: summit * below_factor } }

pub spec fn Bulletin.is_sound(self, day: Day, settings: Settings) -> Bool {
  condenses(@bands, day.camps, settings.limits, @detail)
    and are_worded(@entries, reports_in(@bands), day.camps, settings.limits)
    and carries(@messages, day.date, @entries, settings.max_chars, @messages.size, :own)
}

// Rules 2 to 4, from where a climber stands: at one camp, in one hour.
pub proof fn each_hour_is_told_once(
  bulletin: Bulletin,
  day: Day,
  settings: Settings,
  camp: Size,
  hour: time.Hour,
) {
  require bulletin.is_sound(day, settings), camp < day.camps.size

  spec told = reports_in(bulletin.bands)
  spec forecast = day.camps[camp].hours[hour]
  claim told.count(report => report.covers(camp, hour)) == if forecast is none { 0 } else { 1 }
  claim every report in told {
    if report.covers(camp, hour) {
      forecast is some(actual)
        and never_understates(report.period.worst, actual)
        and is_on_same_sides(report.period.worst, actual, settings.limits.at(camp))
    }
  }

  prove bulletin.bands.count(band => band.first <= camp < band.end) == 1
  reports_are_true(bulletin.bands, day.camps, settings.limits, bulletin.detail, camp, hour)
}

// Rule 11, from the words that a climber reads for one camp, in one hour.
pub proof fn marks_follow_own_limits(
  bulletin: Bulletin,
  day: Day,
  settings: Settings,
  entry: Size,
  camp: Size,
  hour: time.Hour,
) {
  require bulletin.is_sound(day, settings), entry < bulletin.entries.size
  require reports_in(bulletin.bands)[entry].covers(camp, hour)

  spec limits = settings.limits
  spec words = bulletin.entries[entry].period.bytes.parts(' ')
  claim day.camps[camp].hours[hour] is some(actual)
    and words.has("!WIND")
      == (actual.wind > (if camp == 0 { limits.summit_wind } else { limits.max_wind }))
    and words.has("!COLD") == (actual.temperature < limits.min_temperature)
    and words.has("!SNOW") == (actual.snow > limits.max_snow)

  spec report = reports_in(bulletin.bands)[entry]
  each_hour_is_told_once(bulletin, day, settings, camp, hour)
  reports.summit_is_alone(bulletin.bands, day.camps, limits, bulletin.detail)
  wording.period_reads_back(report.period, limits.at(report.first))
}

// Each hour at each camp would fit in a message of its own, even as the last of them.
pub spec fn fits_hour_by_hour(day: Day, settings: Settings) -> Bool {
  count = day.camps.sum(camp => camp.forecast_hours())
  room = settings.max_chars - wording.heading_words(day.date, count, count, :own).size
  every at, camp in day.camps {
    every hour in camp.hours {
      if hour is some(actual) {
        (camp.name + ": 00-01h" + wording.weather_words(actual, settings.limits.at(at))).size
          <= room
      }
    }
  }
}

// There are two ways to merge a day within some tolerances. A draft merges all that it can, which
// is quick and nearly always the shortest. The search tries every safe merging, so it's slow, but
// it's never beaten.
type Method = draft | search

// Returns a bulletin with no more messages than are wanted, or else with the fewest that there can
// be. The search only runs where a draft might break one of the rules in NOTES.md:
//
// 1. Draft the day more and more coarsely, until it fits.
// 2. If a draft fits, keep it, unless rule 14 or 15 calls for a finer bulletin.
// 3. Otherwise, ask the search how few messages the day can take (rule 8). If a period is too long
//    however it's merged, the day is refused.
// 4. Keep the best draft if it takes that few. Otherwise, search for the finest bulletin that does,
//    or that fits.
//
// Whichever method is used, any room that's left over then goes to the summit.
pub fn compose(day: Day, settings: Settings) -> Bulletin {
  claim if succeeds {
    result.is_sound(day, settings) and result.detail.favors_summit()
  }

  claim if fits_hour_by_hour(day, settings) { succeeds }

  wanted = settings.wanted_messages
  drafted = best_draft(all_details, wanted, day, settings)
  if drafted is some(fitted) and fitted.messages.size <= wanted {
    return refine(sharpen_summit(fitted, :draft, day, settings), day, settings)
  }

  shortest = search.fewest_messages(
    day,
    settings.limits,
    detail_at(widest_tolerance),
    settings.max_chars,
  ) else return hour_by_hour(day, settings)
  if drafted is some(best) and best.messages.size <= shortest.messages {
    return sharpen_summit(best, :draft, day, settings)
  }

  search_to_fit(max(shortest.messages, wanted), day, settings)
}

// The draft already fits. It's returned as it is, unless a rule calls for a finer bulletin.
fn refine(take drafted: Bulletin, day: Day, settings: Settings) -> Bulletin {
  proved require drafted.is_sound(day, settings) and drafted.detail.favors_summit()
  claim succeeds
  claim result.is_sound(day, settings) and result.detail.favors_summit()

  // A draft is judged by what it says, which may be finer than it was allowed.
  used = detail_of(drafted.bands, day.camps)
  next_finer = all_details.last_where(
    detail => detail.summit < used.summit or detail.below < used.below
  ) else return drafted

  // Rule 15: if the finest tolerances fit, they're used.
  wanted = settings.wanted_messages
  if best_searched([detail_at(finest_tolerance)], wanted, day, settings) is some(finest) {
    return finest
  }

  // Rule 14: no smaller --messages may get a finer bulletin. Such a bulletin would be a merging
  // within `next_finer`, in at most `wanted - 1` messages, so this one search speaks for them all.
  // (A run that's allowed too few can take `wanted` anyway, but then it has this same draft.)
  if plan_within(next_finer, wanted - 1, day, settings) is none { return drafted }
  search_to_fit(wanted, day, settings)
}

// Tells the day at the finest tolerances that fit in `allowed` messages, as some have to.
fn search_to_fit(allowed: Int, day: Day, settings: Settings) -> Bulletin {
  claim succeeds
  claim result.is_sound(day, settings) and result.detail.favors_summit()

  fitted = best_searched(all_details, allowed, day, settings)
    else panic("the day was found to fit in this many messages")
  sharpen_summit(fitted, :search, day, settings)
}

// Spends any characters or messages that are left over on the summit.
fn sharpen_summit(take fitted: Bulletin, method: Method, day: Day, settings: Settings) -> Bulletin {
  proved require fitted.is_sound(day, settings)
  claim succeeds
  claim result.is_sound(day, settings)
  claim result.detail.summit <= old fitted.detail.summit
    and result.detail.below == old fitted.detail.below

  allowed = max(fitted.messages.size, settings.wanted_messages)
  details = all_details
    .filter(detail => detail.summit < fitted.detail.summit)
    .map(detail => Detail { ..fitted.detail, summit: detail.summit })
  best = match method {
    :draft => best_draft(details, allowed, day, settings)
    :search => best_searched(details, allowed, day, settings)
  }

  if best is some(sharper) and sharper.messages.size <= allowed { sharper } else { fitted }
}

// The draft at the first of the details that fits in `allowed` messages, or else the first of those
// with the fewest. Returns none if each has a period that's too long.
fn best_draft(details: [Detail], allowed: Int, day: Day, settings: Settings) -> Bulletin? {
  claim succeeds
  claim if result is some(best) { best.is_sound(day, settings) and details.has(best.detail) }

  // A coarser draft can be longer, so they have to be tried in turn.
  var best: Bulletin? = none
  for detail in details {
    // Merging can add a digit to a period that only just fitted. Then this draft is no use.
    coarser = draft(day, settings, detail) catch TooLong(_) { continue }
    if coarser.messages.size <= allowed { return coarser }
    if best is some(finer) and finer.messages.size <= coarser.messages.size { continue }
    best = coarser
  }

  best
}

// The search's bulletin at the first of the details that fits in `allowed` messages. Returns none
// if none does. They have to be in order from the finest.
fn best_searched(details: [Detail], allowed: Int, day: Day, settings: Settings) -> Bulletin? {
  claim succeeds
  claim if result is some(best) { best.is_sound(day, settings) and details.has(best.detail) }

  // A wider tolerance only gives the search more choices, so the range can be halved. The plan is
  // kept, since finding it again would take another search.
  var untried_from: Size = 0, fits_from: Size = details.size, found: Plan? = none
  while untried_from < fits_from {
    // The plan that's kept is for the detail at `fits_from`.
    invariant if found is some(plan) {
      fits_from < details.size
        and condenses(plan.bands, day.camps, settings.limits, details[fits_from])
    }

    middle = (untried_from + fits_from) / 2
    if plan_within(details[middle], allowed, day, settings) is some(plan) {
      found = plan
      fits_from = middle
    } else {
      untried_from = middle + 1
    }
  }

  word_and_pack((try found).bands, day, settings, details[fits_from]) catch TooLong(_) {
    panic("the search measured each of these entries")
  }
}

// Returns none if no safe merging within these tolerances fits in `allowed` messages.
fn plan_within(detail: Detail, allowed: Int, day: Day, settings: Settings) -> Plan? {
  plan = try search.fewest_messages(day, settings.limits, detail, settings.max_chars)
  if plan.messages <= allowed { plan } else { none }
}

// The last resort, which merges nothing. If it fails, it names a single hour that's too long.
fn hour_by_hour(day: Day, settings: Settings) -> Bulletin {
  claim if succeeds {
    result.is_sound(day, settings) and result.detail.favors_summit()
  }

  claim if fits_hour_by_hour(day, settings) { succeeds }

  detail = detail_at(finest_tolerance)
  bands = unmerged(day.camps, settings.limits, detail)
  proof unmerged_reports(bands, day.camps)
  word_and_pack(bands, day, settings, detail)
}

fn draft(day: Day, settings: Settings, detail: Detail) -> Bulletin {
  claim if succeeds { result.is_sound(day, settings) and result.detail == detail }

  // At worst, each hour at each camp takes a message.
  name_room = wording.name_room(day.date, day.camps.size * hours_per_day, settings.max_chars)
  bands = merge_camps(day.camps, settings.limits, detail, name_room)
  word_and_pack(bands, day, settings, detail)
}

inline fn word_and_pack(
  take bands: List<Band>,
  day: Day,
  settings: Settings,
  detail: Detail,
) -> Bulletin {
  proved require condenses(bands, day.camps, settings.limits, detail)

  entries = entries_for(bands, day.camps, settings.limits)
  messages = pack(day.date, entries, settings.max_chars)
  Bulletin { detail, bands, entries, messages }
}
