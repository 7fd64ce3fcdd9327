// Turns one day's forecast into its messages.
import ./bands { Band, Detail, condenses, merge_camps }
import ./days { Camp, Day, hours_per_day }
import ./messages { Entry, Message, has_each_entry_once, pack }
import ./weather { Limits }
import ./wording

pub data Settings { limits: Limits, max_chars: Size }

// A day's messages, and the steps that led to them.
pub data Bulletin {
  detail: Detail,
  bands: List<Band>,
  entries: List<Entry>,
  messages: List<Message>,
}

// Even with room to spare, weather as close as this isn't worth telling apart.
const finest = Detail { summit: 3, below: 9 }

pub spec fn Bulletin.is_sound(self, day: Day, settings: Settings) -> Bool {
  condenses(@bands, day.camps, settings.limits, @detail)
    and @entries.size == @bands.sum(band => band.periods.size)
    and has_each_entry_once(@messages, @entries.size)
    and every message in @messages { message.text.size <= settings.max_chars }
}

pub fn compose(day: Day, settings: Settings) -> Bulletin {
  claim if succeeds { result.is_sound(day, settings) }

  draft(day, settings, finest)
}

fn draft(day: Day, settings: Settings, detail: Detail) -> Bulletin {
  claim if succeeds { result.is_sound(day, settings) and result.detail == detail }

  // At worst, each hour at each camp takes a message.
  name_room = wording.name_room(day.date, day.camps.size * hours_per_day, settings.max_chars)
  bands = merge_camps(day.camps, settings.limits, detail, name_room)
  entries = entries_for(bands, day.camps, settings.limits)
  messages = pack(day.date, entries, settings.max_chars)
  Bulletin { detail, bands, entries, messages }
}

fn entries_for(bands: [Band], camps: [Camp], limits: Limits) -> List<Entry> {
  claim result.size == bands.sum(band => band.periods.size)

  var entries = List<Entry>()
  for band in bands {
    names = wording.camp_names(camps[band.first..band.end])
    for period in band.periods {
      entries.push(Entry { camps: names, period: wording.period_text(period, limits) })
    }
  }

  entries
}
