// Where the forecast comes from, and when and where each day's messages go.
import server/scenarios { CommandResult, becomes_true, run_command, start_command }
import /src/main { first_day, first_message, header, limits, next_row, refusal, with_tool }

const next_message = "21May 1/1 Summit: 23-24h 20kph -31C !COLD\n"

test "reads a file or standard input" with scenarios {
  with_tool(() => {
    printed = CommandResult { stdout: first_message }
    expect run_command("{limits} forecast.csv") == printed
    expect run_command(limits, input: first_day) == printed
    expect run_command("{limits} -", input: first_day) == printed

    // As a spreadsheet saves it.
    expect run_command(limits, input: "\u{feff}" + first_day.replace("\n", "\r\n")) == printed
  })
}

test "a spreadsheet's columns may be in any order, with a note of two lines" with scenarios {
  sheet = "\u{feff}camp,note,snow_cm,temp_c,wind_kph,altitude_m,time\r\n"
    + "Col,,0,-20,12,7906,2027-05-20 06:00\r\n"
    + "Summit,\"gusty, then\r\ncalm\",0.25,-24.5,38.2,8849,2027-05-20 06:00\r\n"
  with_tool(() => {
    scenarios.write_file("sheet.csv", sheet)
    expect run_command("{limits} sheet.csv") == CommandResult {
      stdout: "20May 1/1 Summit: 06-07h 39kph -25C 0.3cm/h; Col: 06-07h 12kph -20C\n",
    }
  })
}

test "each day has its own messages" with scenarios {
  with_tool(() => {
    expect run_command(limits, input: first_day + next_row)
      == CommandResult { stdout: first_message + next_message }
  })
}

test "a day is printed as soon as the next begins" with scenarios {
  with_tool(() => {
    process = start_command(limits)
    process.type_text(first_day + next_row)
    expect becomes_true(1s, () => process.stdout() == first_message)

    process.close_input()
    expect process.wait_for_exit(1s) == 0
    expect process.stdout() == first_message + next_message
  })
}

test "an empty forecast isn't taken for success" with scenarios {
  with_tool(() => {
    expect run_command(limits, input: each("", header)) == refusal(1, "the forecast has no rows")
  })
}

test "lost output exits with 3" with scenarios {
  with_tool(() => {
    process = start_command("{limits} forecast.csv")
    process.close_output()
    expect process.wait_for_exit(1m) == 3
  })
}
