// A summit push's route, which the command line gives as in Col:3,Summit:9,Col:4.
import ./days { Day, hours_per_day }
import ./rows

// So a push never reaches past the day after its start.
type Length = Int where 1 <= it <= hours_per_day

pub data Leg { camp: Text, hours: Length }

spec fn hours_in(legs: [Leg]) -> Int { legs.sum(leg => leg.hours) }

// Each leg's camp is there for that leg's hours, which begin where the legs before it end.
spec fn follows(camp_by_hour: [Text], legs: [Leg]) -> Bool {
  leg = legs.last() else return camp_by_hour.size == 0
  begins = camp_by_hour.size - leg.hours
  begins >= 0
    and (every hour in begins..camp_by_hour.size { camp_by_hour[hour] == leg.camp })
    and follows(camp_by_hour[..begins], legs[..legs.size - 1])
}

pub type Route {
  pub readonly legs: List<Leg>,
  pub readonly camp_by_hour: List<Text>,  // where the team is in each hour of the push
}
  claim 1 <= @camp_by_hour.size <= hours_per_day and follows(@camp_by_hour, @legs)

fn Route.of(take legs: List<Leg>) -> Route? {
  claim (result is not none) == (1 <= hours_in(old legs) <= hours_per_day)
  claim if result is some(route) { route.legs == old legs }

  var camp_by_hour = List<Text>()
  for at, leg in legs {
    invariant camp_by_hour.size == hours_in(legs[..at]) and follows(camp_by_hour, legs[..at])

    camp_by_hour.grow_by(leg.hours, leg.camp)
  }

  if not (1 <= camp_by_hour.size <= hours_per_day) { return none }
  Route { legs, camp_by_hour }
}

// Names each of them once, however often the route comes back to it.
pub fn Route.camps_missing_from(self, day: Day) -> List<Text> {
  var missing = List<Text>()
  for leg in @legs {
    if not day.camps.any(camp => camp.name == leg.camp) { missing.push_unique(leg.camp) }
  }

  missing
}

pub fn read(text: Str) -> Route? {
  var legs = List<Leg>()
  for leg in text.split(',') { legs.push(try read_leg(leg)) }
  Route.of(legs)
}

fn read_leg(text: Str) -> Leg? {
  (name, digits) = text.cut(':')
  camp = name.trim_chars(" ")
  if not rows.is_camp_name(camp) { return none }
  hours = try (try digits).trim_chars(" ").parse_digits(10)
  Leg { camp, hours: try Length.of(hours) }
}
