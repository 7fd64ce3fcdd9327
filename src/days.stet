// Gathers rows into days, and holds only the latest.
import time
import ./rows { Row }
import ./weather { Weather }

pub const hours_per_day = 24

// An hour that has no forecast is none.
pub data Camp { name: Text, altitude: F64, hours: [Weather?; hours_per_day] }

// The camps are in order from the highest down, so the first is the summit.
pub data Day { date: time.Date, camps: List<Camp> }

pub type Conflict = earlier_day(time.Date) | repeated_hour | different_altitude

pub fn Conflict.message(self) -> Text {
  match self {
    :earlier_day(latest) => "this row comes after rows for {latest}; sort the forecast by date"
    :repeated_hour => "this camp already has a forecast for this hour"
    :different_altitude => "this camp had another altitude earlier in the day"
  }
}

pub type DayGatherer { date: time.Date? = none, camps: Map<Text, Camp> = Map() }

pub fn DayGatherer.new() -> DayGatherer { DayGatherer {} }

// If the row begins a new day, this returns the day before it, which is now complete.
pub fn DayGatherer.add(edit self, row: Row) -> Day? {
  if @date is some(latest) and row.date < latest { fail Conflict.earlier_day(latest) }
  finished = if @date == row.date { none } else { @finish() }
  @date = row.date

  edit camp = @camps.get_or_insert_by(row.camp, () => Camp {
    name: row.camp,
    altitude: row.altitude,
    hours: [none; hours_per_day],
  })

  if camp.altitude != row.altitude { fail Conflict.different_altitude }
  if camp.hours[row.hour] is not none { fail Conflict.repeated_hour }
  camp.hours[row.hour] = row.weather
  finished
}

// Gives up the day that's being held, if there is one.
pub fn DayGatherer.finish(edit self) -> Day? {
  date = try @date.take()
  var camps = @camps.values()
  @camps.clear()
  camps.sort_by(camp => (-camp.altitude, camp.name[..]))
  Day { date, camps }
}
