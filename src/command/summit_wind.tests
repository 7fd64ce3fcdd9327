// The summit's own wind limit, and the line that tells the adviser which camp has it.
import random
import server/scenarios { CommandResult, becomes_true, run_command, start_command }
import /src/main {
  breezy_morning, first_day, header, limits, morning_rows, next_row, notices_for, summit_notice,
  with_tool,
}
import /src/push_model

test "--summit-wind splits and marks the summit's periods, and no other camp's" with scenarios {
  with_tool(() => {
    expect run_command("{limits} --summit-wind 30", input: breezy_morning) == CommandResult {
      stdout: "20May 1/1 Summit: 06-08h 30kph -25C, 08-10h 32kph -25C !WIND; Col: 06-10h 35kph -20C\n",
      stderr: summit_notice("2027-05-20", "Summit"),
    }
  })
}

test "when room is short, the summit's hours merge across --max-wind but not --summit-wind"
    with scenarios {
  options = "{limits} --summit-wind 30 --chars 50 --messages 1"
  with_tool(() => {
    expect run_command(options, input: header + morning_rows("Summit", 8849, -25, [35, 45, 35]))
      == CommandResult {
        stdout: "20May 1/1 Summit: 06-09h 45kph -25C !WIND\n",
        stderr: summit_notice("2027-05-20", "Summit"),
      }

    apart = run_command(options, input: header + morning_rows("Summit", 8849, -25, [30, 31, 30]))
    expect apart.exit_code == 0 and apart.stderr.contains("takes 3 messages")
    expect apart.stdout == """
      20May 1/3 Summit: 06-07h 30kph -25C
      20May 2/3 Summit: 07-08h 31kph -25C !WIND
      20May 3/3 Summit: 08-09h 30kph -25C

      """
  })
}

test "--summit-wind is for each day's highest camp, and a tie goes by name" with scenarios {
  forecast = header + """
    2027-05-20T06:00,Col,7906,35,-20,0
    2027-05-20T06:00,Top,8849,35,-25,0
    2027-05-21T06:00,C3,7200,35,-15,0
    2027-05-21T06:00,Col,7906,35,-20,0
    2027-05-22T06:00,West,8000,35,-25,0
    2027-05-22T06:00,East,8000,35,-25,0

    """
  printed = """
    20May 1/1 Top: 06-07h 35kph -25C !WIND; Col: 06-07h 35kph -20C
    21May 1/1 Col: 06-07h 35kph -20C !WIND; C3: 06-07h 35kph -15C
    22May 1/1 East: 06-07h 35kph -25C !WIND; West: 06-07h 35kph -25C

    """
  with_tool(() => {
    expect run_command("{limits} --summit-wind 30", input: forecast) == CommandResult {
      stdout: printed,
      stderr: summit_notice("2027-05-20", "Top")
        + summit_notice("2027-05-21", "Col")
        + summit_notice("2027-05-22", "East"),
    }
  })
}

test "--summit-wind may be 0, and leaves the summit's other limits as they are" with scenarios {
  forecast = header + """
    2027-05-20T06:00,Summit,8849,0,-30,2
    2027-05-20T07:00,Summit,8849,0.1,-30.1,2.1
    2027-05-20T06:00,Col,7906,40,-20,0
    2027-05-20T07:00,Col,7906,40.1,-20,0

    """
  with_tool(() => {
    expect run_command("{limits} --summit-wind 0", input: forecast) == CommandResult {
      stdout: "20May 1/1 Summit: 06-07h 0kph -30C 2cm/h, 07-08h 1kph -31C 2.1cm/h !WIND !COLD !SNOW; "
        + "Col: 06-07h 40kph -20C, 07-08h 41kph -20C !WIND\n",
      stderr: summit_notice("2027-05-20", "Summit"),
    }
  })
}

test "a --summit-wind that equals --max-wind changes nothing" with scenarios {
  winds = [39, 40, 41]
  forecast =
    header + morning_rows("Summit", 8849, -25, winds) + morning_rows("Col", 7906, -20, winds)
  with_tool(() => {
    expect run_command(limits + each("", " --summit-wind 40"), input: forecast) == CommandResult {
      stdout: "20May 1/1 Summit: 06-08h 40kph -25C, 08-09h 41kph -25C !WIND; "
        + "Col: 06-08h 40kph -20C, 08-09h 41kph -20C !WIND\n",
    }
  })
}

test "any run is the same without --summit-wind as with it equal to --max-wind" (seed: u64)
    with scenarios {
  var rng = random.new(~seed), push = push_model.random_push(seed)
  push.forecast.limits.summit_wind = none
  options = "{push.forecast.limit_options()} --chars {40 + rng.below(160)} {push.option()}"
  equal = "--summit-wind {push.forecast.limits.general.wind / 100}"
  with_tool(() => {
    expect run_command("{options} {equal}", input: push.forecast.csv)
      == run_command(options, input: push.forecast.csv)
  })
}

test "no push is GO into a summit hour that --summit-wind marks" with scenarios {
  printed = """
    20May 1/1 Summit: 06-08h 30kph -25C, 08-10h 32kph -25C !WIND; Col: 06-10h 35kph -20C
    20May PUSH 1/1 Summit 1h>Col 2h: leave 00:00-05:00 UNKNOWN, 06:00-07:00 GO 35kph -25C, 08:00-09:00 NO !WIND, 10:00-23:00 UNKNOWN

    """
  with_tool(() => {
    expect run_command("{limits} --summit-wind 30 --push Summit:1,Col:2", input: breezy_morning)
      == CommandResult { stdout: printed, stderr: summit_notice("2027-05-20", "Summit") }
  })
}

test "the adviser is told when another camp is taken for the summit" with scenarios {
  forecast = header + morning_rows("Summit", 0, -20, [35]) + morning_rows("Col", 7906, -20, [20])
  printed = """
    20May 1/1 Col: 06-07h 20kph -20C; Summit: 06-07h 35kph -20C
    20May PUSH 1/1 Summit 1h: leave 00:00-05:00 UNKNOWN, 06:00 GO 35kph -20C, 07:00-23:00 UNKNOWN

    """
  with_tool(() => {
    expect run_command("{limits} --summit-wind 30 --push Summit:1", input: forecast)
      == CommandResult { stdout: printed, stderr: summit_notice("2027-05-20", "Col") }
  })
}

test "the adviser is told again when the summit changes overnight" with scenarios {
  forecast = header + """
    2027-05-20T06:00,Summit,8849,35,-20,0
    2027-05-20T06:00,Col,7906,35,-20,0
    2027-05-21T06:00,Summit,0,35,-20,0
    2027-05-21T06:00,Col,7906,35,-20,0

    """
  with_tool(() => {
    expect run_command("{limits} --summit-wind 30", input: forecast) == CommandResult {
      stdout: "20May 1/1 Summit: 06-07h 35kph -20C !WIND; Col: 06-07h 35kph -20C\n"
        + "21May 1/1 Col: 06-07h 35kph -20C !WIND; Summit: 06-07h 35kph -20C\n",
      stderr: summit_notice("2027-05-20", "Summit") + summit_notice("2027-05-21", "Col"),
    }
  })
}

test "a summit that stays the same is named once, and has its limit on both sides of midnight"
    with scenarios {
  forecast = header + """
    2027-05-20T22:00,Col,7906,35,-20,0
    2027-05-20T23:00,Col,7906,35,-20,0
    2027-05-20T23:00,Summit,8849,28,-25,0
    2027-05-21T00:00,Summit,8849,30,-25,0
    2027-05-21T01:00,Summit,8849,31,-25,0
    2027-05-21T00:00,Col,7906,20,-20,0

    """
  printed = """
    20May 1/1 Summit: 23-24h 28kph -25C; Col: 22-24h 35kph -20C
    20May PUSH 1/1 Col 1h>Summit 2h: leave 00:00-21:00 UNKNOWN, 22:00 GO 35kph -25C, 23:00 NO !WIND
    21May 1/1 Summit: 00-01h 30kph -25C, 01-02h 31kph -25C !WIND; Col: 00-01h 20kph -20C
    21May PUSH 1/1 Col 1h>Summit 2h: leave 00:00 NO !WIND, 01:00-23:00 UNKNOWN

    """
  with_tool(() => {
    expect run_command("{limits} --summit-wind 30 --push Col:1,Summit:2", input: forecast)
      == CommandResult { stdout: printed, stderr: summit_notice("2027-05-20", "Summit") }
  })
}

// These forecasts have a few camps in a new order each day, so a summit may stay, change or return.
test "a stricter summit is named on the first day, and whenever it changes" (seed: u64)
    with scenarios {
  forecast = push_model.random_push(seed).forecast
  with_tool(() => {
    result = run_command("{forecast.limit_options()} --messages 99", input: forecast.csv)
    expect result.exit_code == 0 and result.stderr == notices_for(forecast)
  })
}

test "the summit is named as soon as its day is printed, and not for a day that's refused"
    with scenarios {
  with_tool(() => {
    process = start_command("{limits} --summit-wind 39")
    process.type_text(first_day + next_row)
    expect becomes_true(1s, () => process.stderr() == summit_notice("2027-05-20", "Summit"))
    expect process.stdout().starts_with("20May 1/1 Summit: ")

    refused = run_command("{limits} --summit-wind 39 --chars 20 forecast.csv")
    expect refused.exit_code == 2 and not refused.stderr.contains("the summit is")
  })
}
