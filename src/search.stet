// Finds the bands and periods that take the fewest messages, out of all that are safe.
//
// Merging as much as possible isn't always the shortest. A merged period can be too long for its
// message, and a band's names are repeated in each message that it runs into.
import time
import ./bands { Band, Detail, condenses, hours_at, includes, with_camp }
import ./days { Camp, Day, hours_per_day, is_summit }
import ./periods { Boundary, Hours, Period, are_within, times_covered }
import ./settings { TeamLimits }
import ./spreads { Tolerance }
import ./weather { Limits }
import ./wording { after_camps, between_bands, between_periods, number_size }

const shortest_period_size = "00-01h 0kph 0C".size

pub data Plan { bands: List<Band>, messages: Int }

// How many messages have been begun, and the size of the last. Whatever follows can't take more
// messages from an earlier place than from a later one, so only the earliest is kept.
data Place { messages: Int, size: Int }

Place is Ordered

// `heading_size` is without the message's own number.
data Page { max_chars: Int, heading_size: Int }

fn Page.new(date: time.Date, total: Int, max_chars: Int) -> Page {
  Page { max_chars, heading_size: wording.heading(date, 1, total).size - number_size(1) }
}

// Where `messages.pack` would be after one more entry, or none if that doesn't fit.
fn Page.after_entry(
  self,
  place: Place,
  names_size: Int,
  period_size: Int,
  is_first: Bool,
) -> Place? {
  named_size = names_size + after_camps.size + period_size
  more = if is_first { between_bands.size + named_size } else { between_periods.size + period_size }
  if place.messages > 0 and place.size + more <= @max_chars {
    return Place { ..place, size: place.size + more }
  }

  size = @heading_size + number_size(place.messages + 1) + named_size
  if size > @max_chars { return none }
  Place { messages: place.messages + 1, size }
}

fn is_earlier(place: Place, known: Place?) -> Bool {
  if known is some(other) { place < other } else { true }
}

// Returns none if there's no way to fit every period in a message.
pub fn fewest_messages(day: Day, limits: TeamLimits, detail: Detail, max_chars: Int) -> Plan? {
  claim if result is some(plan) { condenses(plan.bands, day.camps, limits, detail) }

  // The total is in each heading, so one with more digits leaves less room.
  var total = 1
  loop {
    plan = try best_bands(day.camps, limits, detail, Page(day.date, total, max_chars))
    if number_size(plan.messages) <= number_size(total) { return plan }
    total = plan.messages
  }
}

fn best_bands(camps: [Camp], limits: TeamLimits, detail: Detail, page: Page) -> Plan? {
  claim if result is some(plan) { condenses(plan.bands, camps, limits, detail) }

  // For each number of camps, the earliest place after them, and the band that ends there.
  var places: List<Place?> = List.filled(camps.size + 1, none)
  var last_bands: List<Band?> = List.filled(camps.size + 1, none)
  places[0] = Place { messages: 0, size: 0 }
  for first in 0..camps.size {
    from = places[first] else continue
    own_limits = limits.at(first)
    tolerance = detail.tolerance(first)
    var hours = hours_at(camps[first]), end: Size = first + 1, names_size = camps[first].name.size
    while names_size <= page.max_chars {
      // Each band that's been kept is true to its camps.
      invariant are_last_bands(last_bands, camps, limits, detail)
      invariant first < end <= camps.size and (first > 0 or end == 1)
      invariant every at in first..end { includes(hours, camps[at]) }

      found = best_periods(hours, own_limits, tolerance, page, from, names_size, places[end])
      if found is some((periods, place)) {
        places[end] = place
        last_bands[end] = Band { first, end, periods }
      }

      if is_summit(first) or end == camps.size { break }
      hours = with_camp(hours, camps[end], own_limits, tolerance) else break
      names_size += 1 + camps[end].name.size
      end += 1
    }
  }

  last = try places[camps.size]
  Plan { bands: trace_bands(last_bands, camps, limits, detail), messages: last.messages }
}

spec fn are_last_bands(
  last_bands: [Band?],
  camps: [Camp],
  limits: TeamLimits,
  detail: Detail,
) -> Bool {
  last_bands.size == camps.size + 1 and every end, last in last_bands {
    if last is some(band) { band.end == end and band.is_true_to(camps, limits, detail) }
  }
}

fn trace_bands(
  last_bands: [Band?],
  camps: [Camp],
  limits: TeamLimits,
  detail: Detail,
) -> List<Band> {
  proved require are_last_bands(last_bands, camps, limits, detail)
  claim condenses(result, camps, limits, detail)

  var bands = List<Band>(), end: Size = camps.size
  while end > 0 {
    invariant every at in 0..camps.size {
      bands.count(band => band.first <= at < band.end) == if at < end { 0 } else { 1 }
    }

    band = last_bands[end] else panic("a band ends at each place that was reached")
    end = band.first
    bands.push(band)
  }

  bands.reverse()
  bands
}

// A band's periods that end at the earliest place, and that place, if it's earlier than `to_beat`.
fn best_periods(
  hours: Hours,
  limits: Limits,
  tolerance: Tolerance,
  page: Page,
  from: Place,
  names_size: Int,
  to_beat: Place?,
) -> (List<Period>, Place)? {
  proved require are_within(hours, limits, tolerance)
  claim if result is some((periods, _)) { cover_hours(periods, hours, limits, tolerance) }

  // For each hour, the earliest place after the hours before it, and the period that ends there.
  var places: [Place?; hours_per_day + 1] = [none; hours_per_day + 1]
  var last_periods: LastPeriods = [none; hours_per_day + 1]
  places[0] = from
  first_hour = hours.find_where(hour => hour is not none)
  for start in 0..hours_per_day {
    before = places[start] else continue
    var spread = hours[start] else {
      places[start + 1] = before
      continue
    }

    // Only for speed: give up where even the shortest of periods would end too late.
    is_first = start == first_hour
    soonest = page.after_entry(before, names_size, shortest_period_size, is_first) else continue
    if not is_earlier(soonest, to_beat) or not is_earlier(soonest, places[hours_per_day]) {
      continue
    }

    for end in start + 1..hours_per_day + 1 {
      invariant are_last_periods(last_periods, hours, limits, tolerance)
      invariant every hour in start..end - 1 {
        hours[hour] is some(part) and spread.holds(part.mildest) and spread.holds(part.worst)
      }

      spread = spread.join(hours[end - 1] else break)
      if not spread.can_merge(limits, tolerance) { break }
      period = Period { start, end, worst: spread.worst }
      size = wording.period_size(period, limits)
      if page.after_entry(before, names_size, size, is_first) is some(place)
          and is_earlier(place, places[end]) {
        places[end] = place
        last_periods[end] = period
      }
    }
  }

  last = try places[hours_per_day]
  if not is_earlier(last, to_beat) { return none }
  (trace_periods(last_periods, hours, limits, tolerance), last)
}

type LastPeriods = [Period?; hours_per_day + 1]

spec fn are_last_periods(
  last_periods: LastPeriods,
  hours: Hours,
  limits: Limits,
  tolerance: Int,
) -> Bool {
  every end in 0..=hours_per_day {
    if last_periods[end] is some(period) {
      period.end == end and period.sums_up(hours, limits, tolerance)
    }
  }
}

// Each forecast hour is in one period, which is true to it, and no other hour is.
spec fn cover_hours(periods: [Period], hours: Hours, limits: Limits, tolerance: Int) -> Bool {
  (every hour in 0..hours_per_day {
    times_covered(periods, hour) == if hours[hour] is none { 0 } else { 1 }
  }) and every period in periods { period.sums_up(hours, limits, tolerance) }
}

fn trace_periods(
  last_periods: LastPeriods,
  hours: Hours,
  limits: Limits,
  tolerance: Tolerance,
) -> List<Period> {
  proved require are_last_periods(last_periods, hours, limits, tolerance)
  claim cover_hours(result, hours, limits, tolerance)

  var periods = List<Period>(), end: Boundary = hours_per_day
  while end > 0 {
    invariant every hour in 0..hours_per_day {
      times_covered(periods, hour) == if hour < end or hours[hour] is none { 0 } else { 1 }
    }

    if hours[end - 1] is none {
      end -= 1
    } else {
      period = last_periods[end] else panic("a period ends at each place that was reached")
      end = period.start
      periods.push(period)
    }
  }

  periods.reverse()
  periods
}
