// Which command lines are accepted, and how a wrong one is refused.
import server/scenarios { CommandResult, run_command }
import /src/main { breezy_morning, first_message, header, limits, morning_rows, refusal, with_tool }

// Each option, with two values that it accepts.
const option_values: List<(Text, Text, Text)> = [
  ("--max-wind", "40", "50"),
  ("--summit-wind", "30", "40"),
  ("--min-temp", "-30", "-40"),
  ("--max-snow", "2", "3"),
  ("--chars", "160", "200"),
  ("--messages", "3", "4"),
  ("--push", "Summit:1", "Summit:2"),
]

test "a run that can't be set up exits with 2" with scenarios {
  with_tool(() => {
    expect run_command("{limits} x") == refusal(2, "\"x\": no such file or folder")
    expect run_command("{limits} --chars 39 forecast.csv") == refusal(
      2,
      "2027-05-20: \"Summit: 06-07h 41kph -30C !WIND\" and its heading don't fit in --chars 39",
    )
    for arguments in [
      "--max-wind 40 --min-temp -30",
      "{limits} --chars 0",
      "--max-wind 40 --min-temp -30 --max-snow 0.25",
    ] {
      result = run_command("{arguments} forecast.csv")
      expect result.exit_code == 2 and result.stdout == ""
    }
  })
}

test "the counts may be anything from 1 up, as the help says" with scenarios {
  with_tool(() => {
    expect run_command("--help").stdout.count("(at least 1)") == 2
    huge = Int.max_value()
    expect run_command("{limits} --chars {huge} --messages {huge} forecast.csv")
      == CommandResult { stdout: first_message }
  })
}

test "an option that's given twice exits with 2, is named and sends nothing" with scenarios {
  once = option_values.map(((name, value, _)) => "{name} {value}").join(" ")
  forecast = header + morning_rows("Summit", 8849, -20, [35])
  with_tool(() => {
    expect run_command("--help").stdout.lines().count(line => line.trim().starts_with("--"))
      == option_values.size
    expect run_command(once, input: forecast).exit_code == 0
    for (name, value, other) in option_values {
      for again in ["{name} {other}", "{name} {value}", "{name}={other}"] {
        for options in ["{once} {again}", "{again} - {once}"] {
          expect run_command(options, input: forecast)
            == refusal(2, "{name} was given twice (see --help)")
        }
      }
    }
  })
}

test "--min-temp has a temperature's range" with scenarios {
  (degrees, is_in_range) = each((-100, false), (-99, true), (60, true), (61, false), (99, false))
  with_tool(() => {
    result = run_command("--max-wind 40 --min-temp {degrees} --max-snow 2 forecast.csv")
    if is_in_range {
      expect result.exit_code == 0
    } else {
      expect result.exit_code == 2 and result.stdout == ""
      expect result.stderr.lines()[0].contains("--min-temp") and result.stderr.contains("-99 to 60")
    }
  })
}

test "the help gives --summit-wind" with scenarios {
  with_tool(() => {
    expect run_command("--help").stdout.contains("--summit-wind KPH")
  })
}

test "a wrong --summit-wind exits with 2, is named and sends nothing" with scenarios {
  with_tool(() => {
    for value in [" 41", " 30.5", " -1", " 1000", " calm", "=", ""] {
      for options in ["{limits} --summit-wind{value}", "--summit-wind{value} {limits}"] {
        result = run_command(options, input: breezy_morning)
        expect result.exit_code == 2 and result.stdout == ""
        expect result.stderr.lines()[0].contains("--summit-wind")
      }
    }
  })
}

test "a wrong route exits with 2, names --push and sends nothing" with scenarios {
  with_tool(() => {
    for push in [
      "--push Col:3,Summit:18,Col:4",
      "--push Summit:0",
      "--push Summit",
      "--push=",
      "--push",
    ] {
      result = run_command("{limits} forecast.csv {push}")
      expect result.exit_code == 2 and result.stdout == "" and result.stderr.contains("--push")
    }
  })
}

test "a route may begin with a dash, as a camp's name may" with scenarios {
  with_tool(() => {
    result = run_command("{limits} --push -A:1", input: header + "2027-05-20T00:00,-A,0,9,9,0\n")
    expect result.stdout.ends_with("PUSH 1/1 -A 1h: leave 00:00 GO 9kph 9C, 01:00-23:00 UNKNOWN\n")
  })
}
