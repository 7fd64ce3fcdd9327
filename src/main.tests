// These tests run the real main on a simulated machine, and so do those in command/.
import random
import server/scenarios { CommandResult, becomes_true, run_command, start_command }
import ./climber
import ./model
import ./push_model

pub const limits = "--max-wind 40 --min-temp -30 --max-snow 2"
pub const header = "time,camp,altitude_m,wind_kph,temp_c,snow_cm\n"

pub const first_day = header + """
  2027-05-20T05:00,C2,6400,12,-14,0.4
  2027-05-20T06:00,C2,6400,14,-13,0
  2027-05-20T05:00,C1,6065,10,-13,0.5
  2027-05-20T06:00,C1,6065,11,-12,0.1
  2027-05-20T05:00,Summit,8849,40,-29.5,0
  2027-05-20T06:00,Summit,8849,40.1,-29.5,0

  """

pub const first_message = "20May 1/1 Summit: 05-06h 40kph -30C, 06-07h 41kph -30C !WIND; "
  + "C2+C1: 05-07h 14kph -14C 0.5cm/h\n"

pub const next_row = "2027-05-21T23:00,Summit,8849,20,-31,0\n"

pub const breezy_morning = header + """
  2027-05-20T06:00,Summit,8849,29,-25,0
  2027-05-20T07:00,Summit,8849,30,-25,0
  2027-05-20T08:00,Summit,8849,30.1,-25,0
  2027-05-20T09:00,Summit,8849,32,-25,0
  2027-05-20T06:00,Col,7906,29,-20,0
  2027-05-20T07:00,Col,7906,30,-20,0
  2027-05-20T08:00,Col,7906,31,-20,0
  2027-05-20T09:00,Col,7906,35,-20,0

  """

pub const cut_short = "the forecast may have been cut short, and has to end with a newline"

pub fn with_tool(scene: fn()) {
  scenarios.run(main, autostart: false, files: [("forecast.csv", first_day)], scene)
}

pub fn refusal(exit_code: u8, message: Str, stdout: Str = "") -> CommandResult {
  CommandResult { exit_code, stdout, stderr: "peakcast: {message}\n" }
}

// One camp's rows from 06:00 on, with these winds.
pub fn morning_rows(camp: Str, altitude: Int, temperature: Int, winds: [Int]) -> Text {
  var rows = ""
  for at, wind in winds {
    rows.add("2027-05-20T{(6 + at).zero_pad(2)}:00,{camp},{altitude},{wind},{temperature},0\n")
  }

  rows
}

// What a spreadsheet might save in a column that isn't read.
const notes: List<Text> = [
  "",
  "calm",
  "\"\"",
  "\"6\"\" of snow\"",
  "2027-05-19T18:00",
  "\"wind, snow,\n\nthen sun, 1, 2, 3, 4\"",
  "\"from the run of\n2027-05-19T18:00\"",
]

// Each of the CSV's rows as cells, the header first, with a note at the position `column`.
pub fn with_notes(csv: Str, column: Int, edit rng: random.Rng) -> List<List<Text>> {
  var table = List<List<Text>>()
  for line in csv.lines() {
    var cells: List<Text> = line.split(',').map(cell => "{cell}")
    cells.insert(column, notes[rng.below(notes.size)])
    table.push(cells)
  }

  table
}

pub fn as_csv(table: [List<Text>]) -> Text { table.map(cells => cells.join(",") + "\n").join("") }

pub fn summit_notice(date: Str, camp: Str) -> Text {
  "peakcast: {date}: the summit is \"{camp}\", the highest camp, so --summit-wind holds there\n"
}

// What the adviser has to be told after the forecast's day at this position, if anything.
pub fn notice_after(forecast: climber.Forecast, at: Int) -> Text {
  day = forecast.days[at]
  summit = day.camps[0].name
  is_stricter = forecast.limits.at(0).wind < forecast.limits.general.wind
  is_new = at == 0 or forecast.days[at - 1].camps[0].name != summit
  if is_stricter and is_new { summit_notice(day.full_date, summit) } else { "" }
}

pub fn notices_for(forecast: climber.Forecast) -> Text {
  List.filled_by(forecast.days.size, at => notice_after(forecast, at)).join("")
}

test "a push is followed from camp to camp, and across midnight" with scenarios {
  forecast = header + """
    2027-05-20T21:00,Col,7906,45,-24,0
    2027-05-20T22:00,Col,7906,30,-24,0
    2027-05-20T23:00,Col,7906,28,-25,0
    2027-05-20T22:00,Summit,8849,70,-29,0
    2027-05-20T23:00,Summit,8849,37.2,-28.5,0
    2027-05-21T00:00,Col,7906,60,-25,0
    2027-05-21T01:00,Col,7906,25,-25,0
    2027-05-21T02:00,Col,7906,26,-25,0.5
    2027-05-21T03:00,Col,7906,26,-25,0
    2027-05-21T00:00,Summit,8849,35,-29,0
    2027-05-21T01:00,Summit,8849,33,-28,0
    2027-05-21T02:00,Summit,8849,30,-31,0

    """
  printed = """
    20May 1/1 Summit: 22-23h 70kph -29C !WIND, 23-24h 38kph -29C; Col: 21-22h 45kph -24C !WIND, 22-24h 30kph -25C
    20May PUSH 1/1 Col 1h>Summit 2h>Col 1h: leave 00:00-17:00 UNKNOWN, 18:00 NO !WIND, 19:00 UNKNOWN, 20:00-21:00 NO !WIND, 22:00-23:00 GO 38kph -29C 0.5cm/h
    21May 1/1 Summit: 00-02h 35kph -29C, 02-03h 30kph -31C !COLD; Col: 00-01h 60kph -25C !WIND, 01-04h 26kph -25C 0.5cm/h
    21May PUSH 1/1 Col 1h>Summit 2h>Col 1h: leave 00:00 NO !WIND !COLD, 01:00 NO !COLD, 02:00-23:00 UNKNOWN

    """
  with_tool(() => {
    expect run_command("{limits} --push Col:1,Summit:2,Col:1", input: forecast)
      == CommandResult { stdout: printed }
  })
}

test "a push doesn't reach over a day that's missing" with scenarios {
  forecast = header + """
    2027-05-20T21:00,Summit,8849,20,-20,0
    2027-05-20T22:00,Summit,8849,22,-21,0
    2027-05-20T23:00,Summit,8849,21,-20,0
    2027-05-22T00:00,Summit,8849,20,-20,0
    2027-05-22T01:00,Summit,8849,41,-31,2.1

    """
  printed = """
    20May 1/1 Summit: 21-24h 22kph -21C
    20May PUSH 1/1 Summit 2h: leave 00:00-20:00 UNKNOWN, 21:00-22:00 GO 22kph -21C, 23:00 UNKNOWN
    22May 1/1 Summit: 00-01h 20kph -20C, 01-02h 41kph -31C 2.1cm/h !WIND !COLD !SNOW
    22May PUSH 1/1 Summit 2h: leave 00:00-01:00 NO !WIND !COLD !SNOW, 02:00-23:00 UNKNOWN

    """
  with_tool(() => {
    expect run_command("{limits} --push Summit:2", input: forecast)
      == CommandResult { stdout: printed }
  })
}

test "push messages don't count toward --messages or its warning" with scenarios {
  forecast = header + """
    2027-05-20T05:00,Summit,8849,50,-28,0
    2027-05-20T06:00,Summit,8849,35,-28,0
    2027-05-20T07:00,Summit,8849,34,-28,0

    """
  printed = """
    20May 1/1 Summit: 05-06h 50kph -28C !WIND, 06-08h 35kph -28C
    20May PUSH 1/3 Summit 1h: leave 00:00-04:00 UNKNOWN, 05:00 NO !WIND
    20May PUSH 2/3 Summit 1h: leave 06:00-07:00 GO 35kph -28C
    20May PUSH 3/3 Summit 1h: leave 08:00-23:00 UNKNOWN

    """
  with_tool(() => {
    expect run_command("{limits} --chars 67 --messages 1 --push Summit:1", input: forecast)
      == CommandResult { stdout: printed }
  })
}

const three_days = header + """
  2027-05-19T23:00,Summit,8849,20,-20,0
  2027-05-20T00:00,Summit,8849,25,-21,0
  2027-05-20T23:00,Summit,8849,20,-20,0
  2027-05-21T00:00,Summit,8849,20,-20,0

  """

// What's printed for a push of two hours, before the last of those days is complete.
const two_days_printed = """
  19May 1/1 Summit: 23-24h 20kph -20C
  19May PUSH 1/1 Summit 2h: leave 00:00-22:00 UNKNOWN, 23:00 GO 25kph -21C
  20May 1/1 Summit: 00-01h 25kph -21C, 23-24h 20kph -20C

  """

test "a day's own messages don't wait, and its push messages wait for the next day" with scenarios {
  with_tool(() => {
    process = start_command("{limits} --push Summit:2")
    process.type_text(three_days)
    expect becomes_true(1s, () => process.stdout() == two_days_printed)

    process.close_input()
    expect process.wait_for_exit(1s) == 0
    expect process.stdout() == two_days_printed + """
      20May PUSH 1/1 Summit 2h: leave 00:00-22:00 UNKNOWN, 23:00 GO 20kph -20C
      21May 1/1 Summit: 00-01h 20kph -20C
      21May PUSH 1/1 Summit 2h: leave 00:00-23:00 UNKNOWN

      """
  })
}

test "a bad row holds back the push messages of the day before the one being held" with scenarios {
  (row, problem) = each(
    ("2027-05-21T01:00,Summit,8849,,-20,0\n", "wind_kph has to be a number from 0 to 999"),
    ("2027-05-21T00:00,Summit,8849,90,-20,0\n", "this camp already has a forecast for this hour"),
    ("2027-05-22T00:00,Summit,8849,20,-20,0", cut_short),
    ("\"2027\n", "a quote isn't closed"),
  )
  with_tool(() => {
    expect run_command("{limits} --push Summit:2", input: three_days + row)
      == refusal(1, "line 6: {problem}", two_days_printed)
  })
}

test "a push's period that can't fit stops the run, with none of that day's push messages"
    with scenarios {
  forecast = header + """
    2027-05-20T06:00,Summit,8849,35,-28,0
    2027-05-20T07:00,Summit,8849,34,-28,0
    2027-05-21T06:00,Summit,8849,35,-28,0

    """
  with_tool(() => {
    expect run_command("{limits} --chars 56 --push Summit:1", input: forecast) == refusal(
      2,
      "2027-05-20: \"Summit 1h: leave 06:00-07:00 GO 35kph -28C\" and its heading don't fit in --chars 56",
      "20May 1/1 Summit: 06-08h 35kph -28C\n",
    )
  })
}

test "a day that can't fit doesn't hold back the push messages of the day before" with scenarios {
  forecast = header + "2027-05-20T06:00,A,0,9,9,0\n2027-05-21T06:00,A,0,120,-40,12.5\n"
  with_tool(() => {
    result = run_command("{limits} --chars 50 --push A:2", input: forecast)
    expect result.exit_code == 2 and result.stderr.starts_with("peakcast: 2027-05-21: ")
    expect result.stdout
      == "20May 1/1 A: 06-07h 9kph 9C\n20May PUSH 1/1 A 2h: leave 00:00-23:00 UNKNOWN\n"
  })
}

test "lost push messages exit with 3" with scenarios {
  with_tool(() => {
    process = start_command("{limits} --push Summit:2")
    process.type_text(three_days)
    expect becomes_true(1s, () => process.stdout() == two_days_printed)

    process.close_output()
    process.close_input()
    expect process.wait_for_exit(1m) == 3
    expect process.stderr()
      .starts_with("peakcast: the push messages for 2027-05-20 weren't all written")
  })
}

fn missing_camp(date: Str, camp: Str) -> Text {
  "peakcast: {date} has no rows for \"{camp}\", which is on the route in --push\n"
}

test "a misspelled camp gets one warning, however often it's on the route" with scenarios {
  forecast = header + """
    2027-05-20T05:00,Summit,8849,20,-20,0
    2027-05-20T06:00,Summit,8849,20,-20,0
    2027-05-20T05:00,Col,7906,15,-15,0
    2027-05-20T06:00,Col,7906,15,-15,0

    """
  with_tool(() => {
    expect run_command("{limits} --push Col:1,Sumit:1", input: forecast) == CommandResult {
      stdout: "20May 1/1 Summit: 05-07h 20kph -20C; Col: 05-07h 15kph -15C\n"
        + "20May PUSH 1/1 Col 1h>Sumit 1h: leave 00:00-23:00 UNKNOWN\n",
      stderr: missing_camp("2027-05-20", "Sumit"),
    }

    expect run_command("{limits} --push col:1,Sumit:1,col:1", input: forecast).stderr
      == missing_camp("2027-05-20", "col") + missing_camp("2027-05-20", "Sumit")
  })
}

test "a push of 24 hours reaches into the new year, and each day warns of its own missing camp"
    with scenarios {
  var forecast =
    header + "2027-12-31T22:00,S Col,7906,20,-20,0\n2027-12-31T23:00,S Col,7906,40,-22,0\n"
  for hour in 0..24 {
    figures = match hour {
      21 => "30,-30,2"
      23 => "40.1,-25,0"
      else => "30,-25,0"
    }

    forecast.add("2028-01-01T{hour.zero_pad(2)}:00,Summit,8849,{figures}\n")
  }

  printed = """
    31Dec 1/1 S Col: 22-23h 20kph -20C, 23-24h 40kph -22C
    31Dec PUSH 1/1 S Col 1h>Summit 23h: leave 00:00-22:00 UNKNOWN, 23:00 GO 40kph -30C 2cm/h
    1Jan 1/1 Summit: 00-21h 30kph -25C, 21-22h 30kph -30C 2cm/h, 22-23h 30kph -25C, 23-24h 41kph -25C !WIND
    1Jan PUSH 1/1 S Col 1h>Summit 23h: leave 00:00-22:00 NO !WIND, 23:00 UNKNOWN

    """
  with_tool(() => {
    expect run_command("{limits} --push 'S Col : 1, Summit:23'", input: forecast) == CommandResult {
      stdout: printed,
      stderr: missing_camp("2027-12-31", "Summit") + missing_camp("2028-01-01", "S Col"),
    }
  })
}

test "with --push, a day's own messages are as without it, and the model's follow them" (seed: u64)
    with scenarios {
  var rng = random.new(~seed)
  push = push_model.random_push(seed)
  days = push.forecast.days

  // The push's periods may only just fit, or only just not, but a day's own always do.
  spare = rng.below([3, 20, 120][rng.below(3)]) - 1
  chars = max(
    push.least_chars(days[rng.below(days.size)]) + spare,
    model.longest_single_hour(push.forecast) + 4,
  )
  options = "{push.forecast.limit_options()} --chars {chars} --messages 99"
  with_tool(() => {
    plain = run_command(options, input: push.forecast.csv)
    expect plain.exit_code == 0

    var expected = CommandResult {}
    result = run_command("{options} {push.option()}", input: push.forecast.csv)
    for at, day in days {
      expected.stdout.add(day.messages_in(plain.stdout).join("\n") + "\n")
      expected.stderr.add(notice_after(push.forecast, at))
      for camp in push.missing_camps(day) { expected.stderr.add(missing_camp(day.full_date, camp)) }
      messages = push.messages(day, chars) else {
        error = result.stderr.lines().last() else panic("there's no error")
        expect error.starts_with("peakcast: {day.full_date}: ")
          and error.ends_with("--chars {chars}")
        expected.stderr.add("{error}\n")
        expected.exit_code = 2
        break
      }

      expected.stdout.add(messages.join("\n") + "\n")
    }

    expect result == expected
  })
}

test "--summit-wind splits and marks the summit's periods, and no other camp's" with scenarios {
  with_tool(() => {
    expect run_command("{limits} --summit-wind 30", input: breezy_morning) == CommandResult {
      stdout: "20May 1/1 Summit: 06-08h 30kph -25C, 08-10h 32kph -25C !WIND; Col: 06-10h 35kph -20C\n",
      stderr: summit_notice("2027-05-20", "Summit"),
    }
  })
}

test "a --summit-wind that equals --max-wind changes nothing" with scenarios {
  winds = [39, 40, 41]
  forecast =
    header + morning_rows("Summit", 8849, -25, winds) + morning_rows("Col", 7906, -20, winds)
  with_tool(() => {
    expect run_command(limits + each("", " --summit-wind 40"), input: forecast) == CommandResult {
      stdout: "20May 1/1 Summit: 06-08h 40kph -25C, 08-09h 41kph -25C !WIND; "
        + "Col: 06-08h 40kph -20C, 08-09h 41kph -20C !WIND\n",
    }
  })
}

test "when room is short, the summit's hours merge across --max-wind but not --summit-wind"
    with scenarios {
  options = "{limits} --summit-wind 30 --chars 50 --messages 1"
  with_tool(() => {
    expect run_command(options, input: header + morning_rows("Summit", 8849, -25, [35, 45, 35]))
      == CommandResult {
        stdout: "20May 1/1 Summit: 06-09h 45kph -25C !WIND\n",
        stderr: summit_notice("2027-05-20", "Summit"),
      }

    apart = run_command(options, input: header + morning_rows("Summit", 8849, -25, [30, 31, 30]))
    expect apart.exit_code == 0 and apart.stderr.contains("takes 3 messages")
    expect apart.stdout == """
      20May 1/3 Summit: 06-07h 30kph -25C
      20May 2/3 Summit: 07-08h 31kph -25C !WIND
      20May 3/3 Summit: 08-09h 30kph -25C

      """
  })
}

test "--summit-wind is for each day's highest camp, and a tie goes by name" with scenarios {
  forecast = header + """
    2027-05-20T06:00,Col,7906,35,-20,0
    2027-05-20T06:00,Top,8849,35,-25,0
    2027-05-21T06:00,C3,7200,35,-15,0
    2027-05-21T06:00,Col,7906,35,-20,0
    2027-05-22T06:00,West,8000,35,-25,0
    2027-05-22T06:00,East,8000,35,-25,0

    """
  printed = """
    20May 1/1 Top: 06-07h 35kph -25C !WIND; Col: 06-07h 35kph -20C
    21May 1/1 Col: 06-07h 35kph -20C !WIND; C3: 06-07h 35kph -15C
    22May 1/1 East: 06-07h 35kph -25C !WIND; West: 06-07h 35kph -25C

    """
  with_tool(() => {
    expect run_command("{limits} --summit-wind 30", input: forecast) == CommandResult {
      stdout: printed,
      stderr: summit_notice("2027-05-20", "Top")
        + summit_notice("2027-05-21", "Col")
        + summit_notice("2027-05-22", "East"),
    }
  })
}

test "--summit-wind may be 0, and leaves the summit's other limits as they are" with scenarios {
  forecast = header + """
    2027-05-20T06:00,Summit,8849,0,-30,2
    2027-05-20T07:00,Summit,8849,0.1,-30.1,2.1
    2027-05-20T06:00,Col,7906,40,-20,0
    2027-05-20T07:00,Col,7906,40.1,-20,0

    """
  with_tool(() => {
    expect run_command("{limits} --summit-wind 0", input: forecast) == CommandResult {
      stdout: "20May 1/1 Summit: 06-07h 0kph -30C 2cm/h, 07-08h 1kph -31C 2.1cm/h !WIND !COLD !SNOW; "
        + "Col: 06-07h 40kph -20C, 07-08h 41kph -20C !WIND\n",
      stderr: summit_notice("2027-05-20", "Summit"),
    }
  })
}

test "no push is GO into a summit hour that --summit-wind marks" with scenarios {
  printed = """
    20May 1/1 Summit: 06-08h 30kph -25C, 08-10h 32kph -25C !WIND; Col: 06-10h 35kph -20C
    20May PUSH 1/1 Summit 1h>Col 2h: leave 00:00-05:00 UNKNOWN, 06:00-07:00 GO 35kph -25C, 08:00-09:00 NO !WIND, 10:00-23:00 UNKNOWN

    """
  with_tool(() => {
    expect run_command("{limits} --summit-wind 30 --push Summit:1,Col:2", input: breezy_morning)
      == CommandResult { stdout: printed, stderr: summit_notice("2027-05-20", "Summit") }
  })
}

test "any run is the same without --summit-wind as with it equal to --max-wind" (seed: u64)
    with scenarios {
  var rng = random.new(~seed), push = push_model.random_push(seed)
  push.forecast.limits.summit_wind = none
  options = "{push.forecast.limit_options()} --chars {40 + rng.below(160)} {push.option()}"
  equal = "--summit-wind {push.forecast.limits.general.wind / 100}"
  with_tool(() => {
    expect run_command("{options} {equal}", input: push.forecast.csv)
      == run_command(options, input: push.forecast.csv)
  })
}

test "the adviser is told when another camp is taken for the summit" with scenarios {
  forecast = header + morning_rows("Summit", 0, -20, [35]) + morning_rows("Col", 7906, -20, [20])
  printed = """
    20May 1/1 Col: 06-07h 20kph -20C; Summit: 06-07h 35kph -20C
    20May PUSH 1/1 Summit 1h: leave 00:00-05:00 UNKNOWN, 06:00 GO 35kph -20C, 07:00-23:00 UNKNOWN

    """
  with_tool(() => {
    expect run_command("{limits} --summit-wind 30 --push Summit:1", input: forecast)
      == CommandResult { stdout: printed, stderr: summit_notice("2027-05-20", "Col") }
  })
}

test "the adviser is told again when the summit changes overnight" with scenarios {
  forecast = header + """
    2027-05-20T06:00,Summit,8849,35,-20,0
    2027-05-20T06:00,Col,7906,35,-20,0
    2027-05-21T06:00,Summit,0,35,-20,0
    2027-05-21T06:00,Col,7906,35,-20,0

    """
  with_tool(() => {
    expect run_command("{limits} --summit-wind 30", input: forecast) == CommandResult {
      stdout: "20May 1/1 Summit: 06-07h 35kph -20C !WIND; Col: 06-07h 35kph -20C\n"
        + "21May 1/1 Col: 06-07h 35kph -20C !WIND; Summit: 06-07h 35kph -20C\n",
      stderr: summit_notice("2027-05-20", "Summit") + summit_notice("2027-05-21", "Col"),
    }
  })
}

test "a summit that stays the same is named once, and has its limit on both sides of midnight"
    with scenarios {
  forecast = header + """
    2027-05-20T22:00,Col,7906,35,-20,0
    2027-05-20T23:00,Col,7906,35,-20,0
    2027-05-20T23:00,Summit,8849,28,-25,0
    2027-05-21T00:00,Summit,8849,30,-25,0
    2027-05-21T01:00,Summit,8849,31,-25,0
    2027-05-21T00:00,Col,7906,20,-20,0

    """
  printed = """
    20May 1/1 Summit: 23-24h 28kph -25C; Col: 22-24h 35kph -20C
    20May PUSH 1/1 Col 1h>Summit 2h: leave 00:00-21:00 UNKNOWN, 22:00 GO 35kph -25C, 23:00 NO !WIND
    21May 1/1 Summit: 00-01h 30kph -25C, 01-02h 31kph -25C !WIND; Col: 00-01h 20kph -20C
    21May PUSH 1/1 Col 1h>Summit 2h: leave 00:00 NO !WIND, 01:00-23:00 UNKNOWN

    """
  with_tool(() => {
    expect run_command("{limits} --summit-wind 30 --push Col:1,Summit:2", input: forecast)
      == CommandResult { stdout: printed, stderr: summit_notice("2027-05-20", "Summit") }
  })
}

// These forecasts have a few camps in a new order each day, so a summit may stay, change or return.
test "a stricter summit is named on the first day, and whenever it changes" (seed: u64)
    with scenarios {
  forecast = push_model.random_push(seed).forecast
  with_tool(() => {
    result = run_command("{forecast.limit_options()} --messages 99", input: forecast.csv)
    expect result.exit_code == 0 and result.stderr == notices_for(forecast)
  })
}

test "the summit is named as soon as its day is printed, and not for a day that's refused"
    with scenarios {
  with_tool(() => {
    process = start_command("{limits} --summit-wind 39")
    process.type_text(first_day + next_row)
    expect becomes_true(1s, () => process.stderr() == summit_notice("2027-05-20", "Summit"))
    expect process.stdout().starts_with("20May 1/1 Summit: ")

    refused = run_command("{limits} --summit-wind 39 --chars 20 forecast.csv")
    expect refused.exit_code == 2 and not refused.stderr.contains("the summit is")
  })
}
