// Turns one day's forecast into its messages.
import time
import ./bands { Band, Detail, condenses, merge_camps }
import ./days { Day, hours_per_day }
import ./messages { Entry, Message, TooLong, carries, pack }
import ./reports { are_worded, entries_for, reports_are_true, reports_in }
import ./spreads { Tolerance, is_on_same_sides, never_understates, widest_tolerance }
import ./weather { Limits }
import ./wording

pub data Settings { limits: Limits, max_chars: Int, wanted_messages: Int }

// A day's messages, and the steps that led to them.
pub data Bulletin {
  detail: Detail,
  bands: List<Band>,
  entries: List<Entry>,
  messages: List<Message>,
}

// Even with room to spare, weather as close as this isn't worth telling apart.
const finest_tolerance = 3

// The camps below the summit get this many times its tolerance.
const below_factor = 3

pub spec fn Bulletin.is_sound(self, day: Day, settings: Settings) -> Bool {
  condenses(@bands, day.camps, settings.limits, @detail)
    and are_worded(@entries, reports_in(@bands), day.camps, settings.limits)
    and carries(@messages, day.date, @entries, settings.max_chars, @messages.size)
}

// Rules 2 to 4, from where a climber stands: at one camp, in one hour.
pub proof fn each_hour_is_told_once(
  bulletin: Bulletin,
  day: Day,
  settings: Settings,
  camp: Size,
  hour: time.Hour,
) {
  require bulletin.is_sound(day, settings), camp < day.camps.size

  spec told = reports_in(bulletin.bands)
  spec forecast = day.camps[camp].hours[hour]
  claim told.count(report => report.covers(camp, hour)) == if forecast is none { 0 } else { 1 }
  claim every report in told {
    if report.covers(camp, hour) {
      forecast is some(actual)
        and never_understates(report.period.worst, actual)
        and is_on_same_sides(report.period.worst, actual, settings.limits)
    }
  }

  prove bulletin.bands.count(band => band.first <= camp < band.end) == 1
  reports_are_true(bulletin.bands, day.camps, settings.limits, bulletin.detail, camp, hour)
}

// Returns the most detailed bulletin that has no more messages than are wanted. If there's none,
// it's the most detailed of those that have the fewest.
pub fn compose(day: Day, settings: Settings) -> Bulletin {
  claim if succeeds {
    result.is_sound(day, settings) and result.detail.summit < result.detail.below
  }

  sharpen_summit(coarsen_to_fit(day, settings), day, settings)
}

fn coarsen_to_fit(day: Day, settings: Settings) -> Bulletin {
  claim if succeeds {
    result.is_sound(day, settings) and result.detail.summit < result.detail.below
  }

  var summit: Tolerance = finest_tolerance
  var best = draft(day, settings, Detail { summit, below: summit * below_factor })
  while best.messages.size > settings.wanted_messages and summit < widest_tolerance {
    summit = next_tolerance(summit)

    // Merging can add a digit to a period that only just fitted. Then this draft is no use.
    coarser = draft(day, settings, Detail {
      summit,
      below: summit * below_factor,
    }) catch TooLong(_) {
      continue
    }

    if coarser.messages.size < best.messages.size { best = coarser }
  }

  best
}

// Spends any characters that are left over on the summit.
fn sharpen_summit(take fitted: Bulletin, day: Day, settings: Settings) -> Bulletin {
  proved require fitted.is_sound(day, settings)
  claim result.is_sound(day, settings)
  claim result.detail.summit <= old fitted.detail.summit
    and result.detail.below == old fitted.detail.below

  allowed = max(fitted.messages.size, settings.wanted_messages)
  var summit: Tolerance = finest_tolerance
  while summit < fitted.detail.summit {
    detail = Detail { ..fitted.detail, summit }
    summit = next_tolerance(summit)
    sharper = draft(day, settings, detail) catch TooLong(_) { continue }
    if sharper.messages.size <= allowed { return sharper }
  }

  fitted
}

// The steps are small where a day usually fits, and reach the widest tolerance in about 40.
fn next_tolerance(tolerance: Tolerance) -> Tolerance { tolerance + 1 + tolerance / 8 }

fn draft(day: Day, settings: Settings, detail: Detail) -> Bulletin {
  claim if succeeds { result.is_sound(day, settings) and result.detail == detail }

  // At worst, each hour at each camp takes a message.
  name_room = wording.name_room(day.date, day.camps.size * hours_per_day, settings.max_chars)
  bands = merge_camps(day.camps, settings.limits, detail, name_room)
  entries = entries_for(bands, day.camps, settings.limits)
  messages = pack(day.date, entries, settings.max_chars)
  Bulletin { detail, bands, entries, messages }
}
