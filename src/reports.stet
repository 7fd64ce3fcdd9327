// Puts each of the bands' periods into words, beside the names of its own camps.
import time
import ./bands { Band, Detail }
import ./days { Camp }
import ./messages { Entry }
import ./periods { Period, times_covered }
import ./settings { TeamLimits }
import ./spreads { is_on_same_sides, never_understates }
import ./wording

// What one entry says: a period, for the camps from `first` up to `end`.
pub spec data Report { first: Size, end: Size, period: Period }

pub spec fn Report.covers(self, camp: Int, hour: Int) -> Bool {
  @first <= camp < @end and @period.start <= hour < @period.end
}

pub spec fn reports_in(bands: [Band]) -> [Report] {
  band = bands.last() else return []
  reports_in(bands[..bands.size - 1]) + reports_of(band)
}

pub spec fn reports_of(band: Band) -> [Report] {
  band.periods.map(period => Report { first: band.first, end: band.end, period })
}

pub spec fn are_worded(
  entries: [Entry],
  told: [Report],
  camps: [Camp],
  limits: TeamLimits,
) -> Bool {
  entries.size == told.size and every at, report in told {
    report.first < report.end <= camps.size
      and entries[at].label == wording.names_words(camps[report.first..report.end])
      and entries[at].period == wording.period_words(report.period, limits.at(report.first))
  }
}

pub fn entries_for(bands: [Band], camps: [Camp], limits: TeamLimits) -> List<Entry> {
  proved require every band in bands { band.end <= camps.size }
  claim are_worded(result, reports_in(bands), camps, limits)

  var entries = List<Entry>()
  for done, band in bands {
    // The entries so far are the words of the bands so far.
    invariant are_worded(entries, reports_in(bands[..done]), camps, limits)

    names = wording.camp_names(camps[band.first..band.end])
    own_limits = limits.at(band.first)
    for at, period in band.periods {
      invariant are_worded(
        entries,
        reports_in(bands[..done]) + reports_of(band)[..at],
        camps,
        limits,
      )

      entries.push(Entry { label: names, period: wording.period_text(period, own_limits) })
    }
  }

  entries
}

// What holds of each band's periods holds of all the reports together.
pub proof fn reports_are_true(
  bands: [Band],
  camps: [Camp],
  limits: TeamLimits,
  detail: Detail,
  camp: Size,
  hour: time.Hour,
) {
  require camp < camps.size, every band in bands { band.is_true_to(camps, limits, detail) }

  spec forecast = camps[camp].hours[hour]
  claim reports_in(bands).count(report => report.covers(camp, hour))
    == if forecast is none { 0 } else { bands.count(band => band.first <= camp < band.end) }
  claim every report in reports_in(bands) {
    if report.covers(camp, hour) {
      forecast is some(actual)
        and never_understates(report.period.worst, actual)
        and is_on_same_sides(report.period.worst, actual, limits.at(camp))
    }
  }

  if bands.last() is some(band) {
    reports_are_true(bands[..bands.size - 1], camps, limits, detail, camp, hour)
    prove reports_of(band).count(report => report.covers(camp, hour))
      == if band.first <= camp < band.end { times_covered(band.periods, hour) } else { 0 }
  }
}

// So all of a report's camps have the same limits.
pub proof fn summit_is_alone(bands: [Band], camps: [Camp], limits: TeamLimits, detail: Detail) {
  require every band in bands { band.is_true_to(camps, limits, detail) }
  claim every report in reports_in(bands) { report.first > 0 or report.end == 1 }

  if bands.size > 0 {
    summit_is_alone(bands[..bands.size - 1], camps, limits, detail)
  }
}

// With nothing merged, there's a report for each forecast hour, with that hour's own figures.
pub proof fn unmerged_reports(bands: [Band], camps: [Camp]) {
  require bands.size <= camps.size
  require every at, band in bands { band.first == at and band.is_unmerged(camps) }
  claim reports_in(bands).size == camps[..bands.size].sum(camp => camp.forecast_hours())
  claim every report in reports_in(bands) {
    report.end == report.first + 1
      and report.end <= camps.size
      and camps[report.first].hours[report.period.start] == report.period.worst
  }

  if bands.size > 0 { unmerged_reports(bands[..bands.size - 1], camps) }
}
