// Reads an hourly forecast, and prints each day's messages, one to a line, as soon as that day is
// complete. A day's push messages follow once the next day is complete too.
import cli
import io
import system
import ./days { Day, DayGatherer }
import ./departures { Departures }
import ./failures { Failure }
import ./input { DayReader, days_ended_by_rows, has_no_bad_row, has_read_to_end }
import ./output { Printer }
import ./routes { Route }
import ./rows { RowReader }
import ./settings { Settings, TeamLimits }
import ./weather { Snowfall, Temperature, Wind }

// Apart from --help, only `print_day` and `print_pushes` print, so their claims cover all of the
// output.
claim never uses Stdout except [output.print_day, output.print_pushes, cli.read, cli.report]

// Only `next_day` reads, parses and gathers rows, so its claims cover all of the input.
claim never uses io.Reader.read_line except [DayReader.next_day]
claim never uses RowReader.add_line except [DayReader.next_day]
claim never uses DayGatherer.add except [DayReader.next_day]

type Count = Int where it >= 1

// Condenses an hourly mountain forecast into a few short messages for each day. The forecast is
// CSV, with the columns time,camp,altitude_m,wind_kph,temp_c,snow_cm.
data Options {
  file: cli.FileOrDash?,  // the forecast, if it isn't on standard input
  max_wind: Wind,         // the strongest wind that the team accepts
  summit_wind: Wind?,     // the strongest that it accepts at the summit, up to --max-wind
  min_temp: Temperature,  // the lowest temperature that the team accepts
  max_snow: Snowfall,     // the most snow in an hour that the team accepts
  chars: Count = 160,     // the most characters in a message
  messages: Count = 3,    // how many messages a day should fit in
  push: cli.AnyText?,     // say when to leave on this route, as in Col:3,Summit:9,Col:4
} where (summit_wind else max_wind) <= max_wind, "--summit-wind can't be above --max-wind"

Options is cli.Cli {
  file as "FILE",
  max_wind as "--max-wind KPH",
  summit_wind as "--summit-wind KPH",
  min_temp as "--min-temp CELSIUS",
  max_snow as "--max-snow CM",
  push as "--push ROUTE"
}

fn Options.settings(self) -> Settings {
  Settings {
    limits: TeamLimits {
      max_wind: @max_wind,
      summit_wind: @summit_wind else @max_wind,
      min_temperature: @min_temp,
      max_snow: @max_snow,
    },
    max_chars: @chars,
    wanted_messages: @messages,
  }
}

fn Options.route(self) -> Route? {
  claim if succeeds { (result is none) == (@push is none) }

  given = try @push
  routes.read(given.text()) else fail Failure {
    fault: :setup,
    message: "--push has to be camps' names with whole hours, as in Col:3,Summit:9,Col:4: at least 1 for each, and at most 24 in all",
  }
}

fn run(options: Options) {
  // Nothing is printed once a row is found to be bad or can't be read, and such a run doesn't
  // succeed.
  claim before io.write_stdout(_) { has_no_bad_row() }
  claim if succeeds { has_no_bad_row() and has_read_to_end() }

  // Each day is printed once, with the given options. No rows are dropped by starting afresh.
  claim before output.print_day(_, settings) { are_as_given(settings, options) }
  claim if succeeds { has_printed_each_day_once() }
  claim DayGatherer.new.calls.size <= 1

  // No camp gets a stricter wind limit than the others without the adviser being told.
  claim before output.print_day(_, _) { knows_latest_summit(options) }
  claim if succeeds { knows_latest_summit(options) }

  // With a route, each day has its push messages once, between its own and the next day's.
  claim before output.print_pushes(departures, next, settings) {
    are_next_to_print(departures, settings) and has_waited_for(next, departures)
  }

  claim if succeeds { has_printed_all_pushes(options) }

  var printer = Printer.new(options.settings(), options.route())
  var forecast = DayReader.open(options.file?.path())
  loop {
    invariant output.print_day.calls.size == days_ended_by_rows() and has_printed_finished_days()
    invariant if printer.last_summit is some(name) { was_named_as_summit(name) }

    // With a route, only the day that was printed last is waiting.
    invariant if printer.waiting is some(departures) {
      printer.route == departures.route and are_next_to_print(departures, printer.settings)
    } else {
      output.print_pushes.calls.size == 0
        and (printer.route is none or output.print_day.calls.size == 0)
    }

    day = forecast.next_day() else break
    printer.add(day)
  }

  printer.add(forecast.last_day())
  printer.finish()
}

fn main() -> u8 {
  claim if run failed { result != 0 }
  claim before run(given) {
    last cli.read<Options> returned options and identical(given, options)
  }

  options = cli.read<Options>("peakcast", reject_repeats: true) catch e { return cli.report(e) }
  run(options) catch failure {
    return io.report(failure.fault.exit_code, "peakcast: {system.unquoted_line(failure.message)}")
  }

  0
}

// The rest is for `run`'s claims. Most of it is about the calls that have been made so far.

spec fn are_as_given(settings: Settings, options: Options) -> Bool {
  settings.limits.max_wind == options.max_wind
    and settings.limits.summit_wind == (options.summit_wind else options.max_wind)
    and settings.limits.min_temperature == options.min_temp
    and settings.limits.max_snow == options.max_snow
    and settings.max_chars == options.chars
    and settings.wanted_messages == options.messages
}

// Each day that the gatherer gave up has been printed since.
spec fn has_printed_finished_days() -> Bool {
  (after DayGatherer.add(_, _) returned some(day) {
    any output.print_day(printed, _) returned _ { identical(printed, day) }
  })
    and after DayGatherer.finish(_) returned some(day) {
      any output.print_day(printed, _) returned _ { identical(printed, day) }
    }
}

// That includes the last day, which no row ends.
spec fn has_printed_each_day_once() -> Bool {
  has_printed_finished_days()
    and output.print_day never failed
    and output.print_day.calls.size == 1 + days_ended_by_rows()
    and last DayGatherer.finish(_) returned some(day)
    and last output.print_day(printed, _) returned _
    and identical(printed, day)
}

// The adviser has been given a line that names this camp as the summit.
spec fn was_named_as_summit(camp: Str) -> Bool {
  any Stderr.write(line) returned :done {
    line.ends_with(
      ": the summit is \"" + camp + "\", the highest camp, so --summit-wind holds there\n"
    )
  }
}

// If the day that was printed last had a stricter wind limit at its summit, the adviser knows
// where.
spec fn knows_latest_summit(options: Options) -> Bool {
  (options.summit_wind else options.max_wind) == options.max_wind
    or output.print_day never called
    or last output.print_day(day, _) returned _
      and day.camps.first() is some(summit)
      and was_named_as_summit(summit.name)
}

// These starts are for the given route, and for the day that was printed last, with its settings.
// That's the only day that hasn't had its push messages.
spec fn are_next_to_print(departures: Departures, settings: Settings) -> Bool {
  output.print_pushes.calls.size == output.print_day.calls.size - 1
    and last Options.route(_) returned some(route)
    and departures.route == route
    and last output.print_day(printed, own_settings) returned _
    and identical(departures.day, printed)
    and settings == own_settings
}

// `next` is the day that has just been completed, or else the input has ended with the starts' day.
spec fn has_waited_for(next: Day?, departures: Departures) -> Bool {
  last DayGatherer.finish(_) returned some(latest)
    and if next is some(day) {
      identical(day, latest)
    } else {
      identical(departures.day, latest) and last io.Reader.read_line returned none
    }
}

spec fn has_printed_all_pushes(options: Options) -> Bool {
  output.print_pushes never failed
    and output.print_pushes.calls.size
      == if options.push is none { 0 } else { output.print_day.calls.size }
}
