// What a mistake in the forecast does to a run, and how it's reported.
import random
import server/scenarios { CommandResult, run_command, start_command }
import /src/forecasts
import /src/main {
  as_csv, first_day, first_message, header, limits, next_row, refusal, with_notes, with_tool,
}

const three_camps = header + """
  2027-05-20T05:00,Summit,8849,38,-29,0
  2027-05-20T05:00,Col,7906,30,-24,0
  2027-05-20T05:00,BC,5364,10,-8,0

  """

const bad_altitude = "altitude_m has to be a number from 0 to 9000"
const bad_temperature = "temp_c has to be a number from -99 to 60"

test "a bad row stops the run, and nothing is printed for the day that it's in" with scenarios {
  with_tool(() => {
    start = first_day + next_row
    expect run_command(limits, input: start + "2027-05-21T22:00,Summit,8849,,-31,0\n")
      == refusal(1, "line 9: wind_kph has to be a number from 0 to 999", first_message)
    expect run_command(limits, input: start + next_row)
      == refusal(1, "line 9: this camp already has a forecast for this hour", first_message)
    expect run_command(limits, input: start + "2027-05-20T07:00,Summit,8849,9,-9,0\n") == refusal(
      1,
      "line 9: this row comes after rows for 2027-05-21; sort the forecast by date",
      first_message,
    )
    expect run_command(limits, input: start + "\"2027\n")
      == refusal(1, "line 9: a quote isn't closed", first_message)
  })
}

test "damaged input is read or refused, and nothing panics" (position: u16, new_byte: u8?)
    with scenarios {
  var input = copy first_day.bytes
  at = Int(position) % input.size
  if new_byte is some(byte) { input[at] = byte } else { input.truncate(at) }
  with_tool(() => {
    scenarios.write_file("damaged.csv", input)
    result = run_command("{limits} damaged.csv")
    expect result.exit_code == if result.stderr.is_empty() { 0 } else { 1 }
  })
}

test "a forecast that's sorted by camp fails, after part of a day is printed" with scenarios {
  forecast = header + """
    2027-05-20T06:00,Col,7906,20,-20,0
    2027-05-21T06:00,Col,7906,20,-20,0
    2027-05-20T06:00,Summit,8849,90,-25,0

    """
  with_tool(() => {
    expect run_command(limits, input: forecast) == refusal(
      1,
      "line 4: this row comes after rows for 2027-05-21; sort the forecast by date",
      "20May 1/1 Col: 06-07h 20kph -20C\n",
    )
  })
}

test "a mistyped year in the last row makes a second set of messages" with scenarios {
  forecast = header + """
    2027-05-20T06:00,Summit,8849,30,-20,0
    2028-05-20T07:00,Summit,8849,50,-20,0

    """
  with_tool(() => {
    expect run_command(limits, input: forecast) == CommandResult {
      stdout: "20May 1/1 Summit: 06-07h 30kph -20C\n20May 1/1 Summit: 07-08h 50kph -20C !WIND\n",
    }
  })
}

test "a time with a zone is refused" with scenarios {
  forecast = header + "2027-05-20T06:00+05:45,Summit,8849,30,-20,0\n"
  with_tool(() => {
    expect run_command("{limits} -", input: forecast)
      == refusal(1, "line 2: time has to be a whole hour with no zone, such as 2027-05-20T06:00")
  })
}

test "a figure's 17th digit can take it beyond a limit" with scenarios {
  forecast = header + """
    2027-05-20T06:00,Summit,8849,30,-20,2
    2027-05-20T07:00,Summit,8849,30,-20,2.0000000000000004

    """
  with_tool(() => {
    expect run_command(limits, input: forecast) == CommandResult {
      stdout: "20May 1/1 Summit: 06-07h 30kph -20C 2cm/h, 07-08h 30kph -20C 2.1cm/h !SNOW\n",
    }
  })
}

test "a mark for a missing altitude doesn't change which camp is the summit" with scenarios {
  options = "{limits} --chars 70 --messages 1"
  with_tool(() => {
    expect run_command(options, input: three_camps.replace("8849", "-9999"))
      == refusal(1, "line 2: {bad_altitude}")
    expect run_command(options, input: three_camps.replace("5364", "9999"))
      == refusal(1, "line 4: {bad_altitude}")
  })
}

test "an altitude may be 0, 9000 or have decimals" with scenarios {
  forecast = three_camps.replace("8849", "9000").replace("7906", "7906.5").replace("5364", "0")
  with_tool(() => {
    expect run_command(limits, input: forecast) == CommandResult {
      stdout: "20May 1/1 Summit: 05-06h 38kph -29C; Col: 05-06h 30kph -24C; BC: 05-06h 10kph -8C\n",
    }
  })
}

test "a temperature may be -99 or 60, but not 60.1, which would round to 60" with scenarios {
  forecast = header + """
    2027-05-20T06:00,Summit,8849,30,-99,0
    2027-05-20T07:00,Summit,8849,30,60,0
    2027-05-21T06:00,Summit,8849,30,-20,0
    2027-05-21T07:00,Summit,8849,30,60.1,0

    """
  with_tool(() => {
    expect run_command(limits, input: forecast) == refusal(
      1,
      "line 5: {bad_temperature}",
      "20May 1/1 Summit: 06-07h 30kph -99C !COLD, 07-08h 30kph 60C\n",
    )
  })
}

test "99.9, a common mark for a missing temperature, isn't sent as a mild hour" with scenarios {
  rows = "2027-05-20T05:00,Top,8849,9,-29,0\n2027-05-20T06:00,Top,8849,9,99.9,0\n"
  with_tool(() => {
    expect run_command("{limits} --chars 40 --messages 1", input: header + rows)
      == refusal(1, "line 3: {bad_temperature}")
  })
}

test "99, a mark for a missing temperature, isn't merged into a GO" with scenarios {
  forecast = header + """
    2027-05-20T06:00,Summit,8849,30,-20,0
    2027-05-20T07:00,Summit,8849,30,99,0
    2027-05-20T08:00,Summit,8849,30,-20,0

    """
  with_tool(() => {
    expect run_command("{limits} --chars 70 --messages 1 --push Summit:3", input: forecast)
      == refusal(1, "line 3: {bad_temperature}")
  })
}

test "a mistake in the header is reported there, and not at the first row" with scenarios {
  missing = refusal(1, "line 1: there's no column time; the header needs {header.trim()}")
  with_tool(() => {
    expect run_command(limits, input: first_day.replace("time", "date")) == missing
    expect run_command(limits, input: next_row) == missing
    expect run_command(limits, input: "\",{header}\",{next_row}x,{next_row}") == missing
  })
}

test "a mistake is reported at the line where its row begins" (seed: u64) with scenarios {
  var rng = random.new(~seed)
  forecast = forecasts.random_forecast(seed, max_camps: 3, max_hours: 4)
  var table = with_notes(forecast.csv, rng.below(7), edit rng)
  at = 1 + rng.below(table.size - 1)
  match rng.below(4) {
    0 => table[at][rng.below(7)] = "\"open"
    1 => table[at].push("extra")
    2 => table[at] = table[at].map(cell => cell.replace(":00", ":30"))
    else => table.insert(at, table[at - 1])
  }

  line = 1 + as_csv(table[..at]).count("\n")
  with_tool(() => {
    result = run_command("{limits} --messages 99", input: as_csv(table))
    expect result.exit_code == 1 and result.stderr.starts_with("peakcast: line {line}: ")
  })
}

test "a quote that's never closed is reported where it opens" with scenarios {
  with_tool(() => {
    expect run_command(limits, input: first_day.replace("06:00,C2", "06:00,\"C2"))
      == refusal(1, "line 3: a quote isn't closed")
  })
}

test "ditto marks in a column of notes don't hide a storm" with scenarios {
  forecast = """
    time,camp,altitude_m,wind_kph,temp_c,snow_cm,source
    2027-05-20T05:00,Top,8849,9,-9,0,model
    2027-05-20T06:00,Top,8849,9,-9,0,"
    2027-05-20T07:00,Top,8849,120,-9,0,"
    2027-05-20T08:00,Top,8849,9,-9,0,model
    """
  with_tool(() => {
    expect run_command(limits, input: forecast)
      == refusal(1, "line 3: a quote isn't closed until a later row")
  })
}

test "ditto marks don't hide the last row either" with scenarios {
  forecast = """
    time,camp,altitude_m,wind_kph,temp_c,snow_cm,source
    2027-05-20T05:00,Summit,8849,9,-9,0,model
    2027-05-20T06:00,Summit,8849,9,-9,0,"
    2027-05-20T07:00,Summit,8849,120,-9,0,"

    """
  with_tool(() => {
    expect run_command(limits, input: forecast)
      == refusal(1, "line 3: a quote isn't closed until a later row")
  })
}

test "notes change no message, and stray quotes in them never lose a row" (seed: u64)
    with scenarios {
  var rng = random.new(~seed)
  forecast = forecasts.random_forecast(seed, max_camps: 3, max_hours: 4)
  column = rng.below(7)
  var table = with_notes(forecast.csv, column, edit rng)
  with_tool(() => {
    plain = run_command("{limits} --messages 99", input: forecast.csv)
    expect plain.exit_code == 0
    expect run_command("{limits} --messages 99", input: as_csv(table)) == plain

    opens = rng.below(table.size - 1)
    closes = opens + 1 + rng.below(min(3, table.size - 1 - opens))
    table[opens][column] = if rng.below(2) == 0 { "\"" } else { "\"gusty" }
    table[closes][column] = if rng.below(2) == 0 { "\"" } else { "6\"" }
    result = run_command("{limits} --messages 99", input: as_csv(table))
    expect result.exit_code == 1 and plain.stdout.starts_with(result.stdout)
    expect result.stderr.starts_with("peakcast: line {1 + as_csv(table[..opens]).count("\n")}: ")
  })
}

test "a line that never ends is refused without holding all of it" with scenarios {
  with_tool(() => {
    process = start_command(limits)
    process.type_text(first_day + next_row + "x".repeat(3 << 20))
    expect process.wait_for_exit(1m) == 1
    expect process.stdout() == first_message
    expect process.stderr() == "peakcast: line 9: a row is too long\n"
  })
}
