// Gathers rows into days, and holds only the latest.
import time
import ./rows { Altitude, Row }
import ./weather { Weather }

pub const hours_per_day = 24

// An hour that has no forecast is none.
pub data Camp { name: Text, altitude: Altitude, hours: [Weather?; hours_per_day] }

pub spec fn Camp.forecast_hours(self) -> Int { @hours.count(hour => hour is not none) }

// The camps are in order from the highest down, so the first is the summit.
pub data Day { date: time.Date, camps: List<Camp> }

// Returns none if that hour has no forecast, or the day has no such camp.
pub fn Day.weather_at(self, name: Str, hour: time.Hour) -> Weather? {
  (try @camps.first_where(camp => camp.name == name)).hours[hour]
}

// The running code finds the summit only through this. Claims write their own 0, as a check on it.
const summit_position = 0

// `position` is among a day's camps.
pub fn is_summit(position: Size) -> Bool { position == summit_position }

// Returns none if the day has no camps.
pub fn Day.summit_name(self) -> Str? { (try @camps.get(summit_position)).name }

// Looking up a camp's hour finds the row for it, and finds nothing if there was none.
pub proof fn weather_is_its_rows(day: Day, rows: [Row], name: Str, hour: time.Hour) {
  require day.is_made_of(rows)
  claim every row in rows {
    if row.camp == name and row.hour == hour { day.weather_at(name, hour) == row.weather }
  }

  claim if day.weather_at(name, hour) is not none {
    any row in rows { row.camp == name and row.hour == hour }
  }
}

// A camp is the summit just when no other is higher, or as high and earlier by name.
pub proof fn summit_is_highest(day: Day, rows: [Row], row: Row) {
  require day.is_made_of(rows), any other in rows { identical(other, row) }
  claim (day.summit_name() == row.camp) == every other in rows {
    other.altitude < row.altitude or other.altitude == row.altitude and other.camp >= row.camp
  }
}

// The day has each of the rows at its own camp and hour, and nothing else.
pub spec fn Day.is_made_of(self, rows: [Row]) -> Bool {
  (every row in rows {
    row.date == @date and any camp in @camps { camp.has(row) }
  })
    and (every camp in @camps { camp.comes_from(rows) })
    and every at, camp in @camps {
      every lower in at + 1..@camps.size {
        camp.name != @camps[lower].name
          and camp.altitude >= @camps[lower].altitude
          and (camp.altitude > @camps[lower].altitude or camp.name < @camps[lower].name)
      }
    }
}

pub spec fn Camp.has(self, row: Row) -> Bool {
  @name == row.camp and @altitude == row.altitude and @hours[row.hour] == row.weather
}

pub spec fn Camp.comes_from(self, rows: [Row]) -> Bool {
  (any row in rows { row.camp == @name }) and every hour in 0..hours_per_day {
    if @hours[hour] is not none {
      any row in rows { row.camp == @name and row.hour == hour }
    }
  }
}

pub type Conflict = earlier_day(time.Date) | repeated_hour | different_altitude

pub Conflict is Shown {
  fn text(self) -> Text {
    match self {
      :earlier_day(latest) => "this row comes after rows for {latest}; sort the forecast by date"
      :repeated_hour => "this camp already has a forecast for this hour"
      :different_altitude => "this camp had another altitude earlier in the day"
    }
  }
}

pub spec fn contradicts(row: Row, earlier: Row) -> Bool {
  row.date < earlier.date
    or row.date == earlier.date
      and row.camp == earlier.camp
      and (row.hour == earlier.hour or row.altitude != earlier.altitude)
}

pub type DayGatherer {
  date: time.Date? = none,
  camps: Map<Text, Camp> = Map(),
  pub readonly held: ProofOnly<List<Row>> = proof_only([]),  // the rows that aren't in a Day yet
}
  claim (@date is none) == (@held.size == 0)
  claim every row in @held {
    @date == row.date and @camps.get(row.camp) is some(camp) and camp.has(row)
  }
  claim every name, camp in @camps { camp.name == name and camp.comes_from(@held) }

pub fn DayGatherer.new() -> DayGatherer {
  claim result.held.size == 0

  DayGatherer {}
}

// If the row begins a new day, this returns the day before it, which is now complete.
pub fn DayGatherer.add(edit self, row: Row) -> Day? {
  claim fails == any earlier in old @held { contradicts(row, earlier) }
  claim if succeeds {
    (result is not none) == any earlier in old @held { earlier.date != row.date }
  }

  claim if succeeds {
    if result is some(day) {
      day.is_made_of(old @held) and identical(@held, [row])
    } else {
      identical(@held, old @held + [row])
    }
  }

  if @date is some(latest) and row.date < latest { fail Conflict.earlier_day(latest) }
  finished = if @date == row.date { none } else { @finish() }
  @date = row.date

  edit camp = @camps.get_or_insert_by(row.camp, () => Camp {
    name: row.camp,
    altitude: row.altitude,
    hours: [none; hours_per_day],
  })

  if camp.altitude != row.altitude { fail Conflict.different_altitude }
  if camp.hours[row.hour] is not none { fail Conflict.repeated_hour }
  camp.hours[row.hour] = row.weather
  @held = proof_only(@held + [row])
  finished
}

// Gives up the day that's being held, if there is one.
pub fn DayGatherer.finish(edit self) -> Day? {
  claim (result is none) == ((old @held).size == 0) and @held.size == 0
  claim if result is some(day) { day.is_made_of(old @held) }

  date = try @date.take()
  var camps = @camps.values()
  @camps.clear()
  @held = proof_only([])
  camps.sort_by(camp => (-camp.altitude, camp.name[..]))
  Day { date, camps }
}
