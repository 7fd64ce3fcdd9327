// Prints each day's messages, one to a line, and tells the adviser what to check.
import io
import time
import ./bulletins
import ./days { Day }
import ./departures { Departures }
import ./failures { Failure }
import ./messages { Entry, Message, TooLong }
import ./push_bulletins
import ./routes { Route }
import ./settings { Settings }
import ./wording { Series }

// What has to be remembered from one day to the next.
pub type Printer {
  pub readonly settings: Settings,
  pub readonly route: Route?,
  pub readonly waiting: Departures? = none,  // the latest day's starts, if there's a route
  pub readonly last_summit: Text? = none,    // the latest camp that was named as the summit
}

pub fn Printer.new(take settings: Settings, take route: Route?) -> Printer {
  Printer { settings, route }
}

// Prints all that's due once this day is complete, in order: the push messages that were waiting
// for it, its own messages and any warning that they're too many, the line that names a new summit
// with a stricter limit, and a warning for each of the route's camps that has no rows. The day's
// starts are then left waiting in their turn.
pub fn Printer.add(edit self, day: Day) {
  if @waiting is some(departures) { print_pushes(departures, day, @settings) }
  print_day(day, @settings)
  if @settings.limits.summit_wind < @settings.limits.max_wind { @name_summit(day) }
  route = @route else return
  for camp in route.camps_missing_from(day) {
    io.print_error(
      "peakcast: {day.date} has no rows for \"{camp}\", which is on the route in --push"
    )
  }

  @waiting = Departures.new(route, day)
}

// Prints the last day's push messages, once the forecast has ended.
pub fn Printer.finish(self) {
  if @waiting is some(departures) { print_pushes(departures, none, @settings) }
}

// The forecast can't say which summit is the team's, so the adviser has to check each new one.
// Unlike a warning, this line mustn't be lost unnoticed.
fn Printer.name_summit(edit self, day: Day) {
  summit = day.summit_name() else panic("a day has at least one row")
  if @last_summit == summit { return }
  line = "peakcast: {day.date}: the summit is \"{summit}\", the highest camp, so --summit-wind holds there\n"
  if Stderr.write(line) is not :done {
    fail Failure {
      fault: :output,
      message: "the line that names the summit for {day.date} was lost",
    }
  }

  @last_summit = summit
}

fn print_day(day: Day, settings: Settings) {
  claim if succeeds {
    any bulletins.compose(_, _) returned bulletin {
      bulletin.is_sound(day, settings) and io.printed() == as_lines(bulletin.messages)
    }
  }

  claim if succeeds {
    last bulletins.compose(_, _) returned bulletin
      and (io.print_error called) == (bulletin.messages.size > settings.wanted_messages)
  }

  // Even if this fails, it has tried to print the whole bulletin or nothing.
  claim io.write_stdout.calls.size <= 1
  claim before io.write_stdout(bytes) {
    last bulletins.compose(_, _) returned bulletin
      and bulletin.is_sound(day, settings)
      and bytes == as_lines(bulletin.messages)
  }

  claim if fails and bulletins.fits_hour_by_hour(day, settings) { io.write_stdout failed }

  bulletin = bulletins.compose(day, settings) catch TooLong { entry } {
    fail too_long(entry, day.date, :own, settings.max_chars)
  }

  write_lines(bulletin.messages, day.date, :own)
  if bulletin.messages.size > settings.wanted_messages {
    io.print_error(
      "peakcast: {day.date} takes {bulletin.messages.size} messages, not {settings.wanted_messages}: nothing more can be merged safely to make them fewer"
    )
  }
}

// `next` is the forecast's next day, or none if the forecast has ended.
fn print_pushes(departures: Departures, next: read Day?, settings: Settings) {
  claim if succeeds {
    any push_bulletins.compose(_, _, _) returned bulletin {
      bulletin.is_sound(departures.route, departures.day, next, settings)
        and io.printed() == as_lines(bulletin.messages)
    }
  }

  // Even if this fails, it has tried to print the whole bulletin or nothing.
  claim io.write_stdout.calls.size <= 1
  claim before io.write_stdout(bytes) {
    last push_bulletins.compose(_, _, _) returned bulletin
      and bulletin.is_sound(departures.route, departures.day, next, settings)
      and bytes == as_lines(bulletin.messages)
  }

  bulletin = push_bulletins.compose(departures, next, settings) catch TooLong { entry } {
    fail too_long(entry, departures.date, :push, settings.max_chars)
  }

  write_lines(bulletin.messages, departures.date, :push)
}

fn too_long(entry: Entry, date: time.Date, series: Series, max_chars: Int) -> Failure {
  Failure {
    fault: :setup,
    message: "{date}: \"{entry.label}{series.before_periods}{entry.period}\" and its heading don't fit in --chars {max_chars}",
  }
}

fn write_lines(messages: [Message], date: time.Date, series: Series) {
  io.write_stdout(join_lines(messages)) catch e {
    what = match series {
      :own => "messages"
      :push => "push messages"
    }

    fail Failure { fault: :output, message: "the {what} for {date} weren't all written: {e}" }
  }
}

spec fn as_lines(messages: [Message]) -> [u8] { messages.flat_map(message => message.text + "\n") }

fn join_lines(messages: [Message]) -> Text {
  claim result == as_lines(messages)

  var lines = ""
  for message in messages { lines.add(message.text + "\n") }
  lines
}
