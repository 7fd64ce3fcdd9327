// The messages that say when to leave on the route in --push.
import random
import server/scenarios { CommandResult, becomes_true, run_command, start_command }
import /src/climber { messages_in }
import /src/main { cut_short, header, limits, notice_after, refusal, with_tool }
import /src/model
import /src/push_model

const three_days = header + """
  2027-05-19T23:00,Summit,8849,20,-20,0
  2027-05-20T00:00,Summit,8849,25,-21,0
  2027-05-20T23:00,Summit,8849,20,-20,0
  2027-05-21T00:00,Summit,8849,20,-20,0

  """

// What's printed for a push of two hours, before the last of those days is complete.
const two_days_printed = """
  19May 1/1 Summit: 23-24h 20kph -20C
  19May PUSH 1/1 Summit 2h: leave 00:00-22:00 UNKNOWN, 23:00 GO 25kph -21C
  20May 1/1 Summit: 00-01h 25kph -21C, 23-24h 20kph -20C

  """

fn missing_camp(date: Str, camp: Str) -> Text {
  "peakcast: {date} has no rows for \"{camp}\", which is on the route in --push\n"
}

test "a push is followed from camp to camp, and across midnight" with scenarios {
  forecast = header + """
    2027-05-20T21:00,Col,7906,45,-24,0
    2027-05-20T22:00,Col,7906,30,-24,0
    2027-05-20T23:00,Col,7906,28,-25,0
    2027-05-20T22:00,Summit,8849,70,-29,0
    2027-05-20T23:00,Summit,8849,37.2,-28.5,0
    2027-05-21T00:00,Col,7906,60,-25,0
    2027-05-21T01:00,Col,7906,25,-25,0
    2027-05-21T02:00,Col,7906,26,-25,0.5
    2027-05-21T03:00,Col,7906,26,-25,0
    2027-05-21T00:00,Summit,8849,35,-29,0
    2027-05-21T01:00,Summit,8849,33,-28,0
    2027-05-21T02:00,Summit,8849,30,-31,0

    """
  printed = """
    20May 1/1 Summit: 22-23h 70kph -29C !WIND, 23-24h 38kph -29C; Col: 21-22h 45kph -24C !WIND, 22-24h 30kph -25C
    20May PUSH 1/1 Col 1h>Summit 2h>Col 1h: leave 00:00-17:00 UNKNOWN, 18:00 NO !WIND, 19:00 UNKNOWN, 20:00-21:00 NO !WIND, 22:00-23:00 GO 38kph -29C 0.5cm/h
    21May 1/1 Summit: 00-02h 35kph -29C, 02-03h 30kph -31C !COLD; Col: 00-01h 60kph -25C !WIND, 01-04h 26kph -25C 0.5cm/h
    21May PUSH 1/1 Col 1h>Summit 2h>Col 1h: leave 00:00 NO !WIND !COLD, 01:00 NO !COLD, 02:00-23:00 UNKNOWN

    """
  with_tool(() => {
    expect run_command("{limits} --push Col:1,Summit:2,Col:1", input: forecast)
      == CommandResult { stdout: printed }
  })
}

test "a push doesn't reach over a day that's missing" with scenarios {
  forecast = header + """
    2027-05-20T21:00,Summit,8849,20,-20,0
    2027-05-20T22:00,Summit,8849,22,-21,0
    2027-05-20T23:00,Summit,8849,21,-20,0
    2027-05-22T00:00,Summit,8849,20,-20,0
    2027-05-22T01:00,Summit,8849,41,-31,2.1

    """
  printed = """
    20May 1/1 Summit: 21-24h 22kph -21C
    20May PUSH 1/1 Summit 2h: leave 00:00-20:00 UNKNOWN, 21:00-22:00 GO 22kph -21C, 23:00 UNKNOWN
    22May 1/1 Summit: 00-01h 20kph -20C, 01-02h 41kph -31C 2.1cm/h !WIND !COLD !SNOW
    22May PUSH 1/1 Summit 2h: leave 00:00-01:00 NO !WIND !COLD !SNOW, 02:00-23:00 UNKNOWN

    """
  with_tool(() => {
    expect run_command("{limits} --push Summit:2", input: forecast)
      == CommandResult { stdout: printed }
  })
}

test "push messages don't count toward --messages or its warning" with scenarios {
  forecast = header + """
    2027-05-20T05:00,Summit,8849,50,-28,0
    2027-05-20T06:00,Summit,8849,35,-28,0
    2027-05-20T07:00,Summit,8849,34,-28,0

    """
  printed = """
    20May 1/1 Summit: 05-06h 50kph -28C !WIND, 06-08h 35kph -28C
    20May PUSH 1/3 Summit 1h: leave 00:00-04:00 UNKNOWN, 05:00 NO !WIND
    20May PUSH 2/3 Summit 1h: leave 06:00-07:00 GO 35kph -28C
    20May PUSH 3/3 Summit 1h: leave 08:00-23:00 UNKNOWN

    """
  with_tool(() => {
    expect run_command("{limits} --chars 67 --messages 1 --push Summit:1", input: forecast)
      == CommandResult { stdout: printed }
  })
}

test "a day's own messages don't wait, and its push messages wait for the next day" with scenarios {
  with_tool(() => {
    process = start_command("{limits} --push Summit:2")
    process.type_text(three_days)
    expect becomes_true(1s, () => process.stdout() == two_days_printed)

    process.close_input()
    expect process.wait_for_exit(1s) == 0
    expect process.stdout() == two_days_printed + """
      20May PUSH 1/1 Summit 2h: leave 00:00-22:00 UNKNOWN, 23:00 GO 20kph -20C
      21May 1/1 Summit: 00-01h 20kph -20C
      21May PUSH 1/1 Summit 2h: leave 00:00-23:00 UNKNOWN

      """
  })
}

test "a bad row holds back the push messages of the day before the one being held" with scenarios {
  (row, problem) = each(
    ("2027-05-21T01:00,Summit,8849,,-20,0\n", "wind_kph has to be a number from 0 to 999"),
    ("2027-05-21T00:00,Summit,8849,90,-20,0\n", "this camp already has a forecast for this hour"),
    ("2027-05-22T00:00,Summit,8849,20,-20,0", cut_short),
    ("\"2027\n", "a quote isn't closed"),
  )
  with_tool(() => {
    expect run_command("{limits} --push Summit:2", input: three_days + row)
      == refusal(1, "line 6: {problem}", two_days_printed)
  })
}

test "a push's period that can't fit stops the run, with none of that day's push messages"
    with scenarios {
  forecast = header + """
    2027-05-20T06:00,Summit,8849,35,-28,0
    2027-05-20T07:00,Summit,8849,34,-28,0
    2027-05-21T06:00,Summit,8849,35,-28,0

    """
  with_tool(() => {
    expect run_command("{limits} --chars 56 --push Summit:1", input: forecast) == refusal(
      2,
      "2027-05-20: \"Summit 1h: leave 06:00-07:00 GO 35kph -28C\" and its heading don't fit in --chars 56",
      "20May 1/1 Summit: 06-08h 35kph -28C\n",
    )
  })
}

test "a day that can't fit doesn't hold back the push messages of the day before" with scenarios {
  forecast = header + "2027-05-20T06:00,A,0,9,9,0\n2027-05-21T06:00,A,0,120,-40,12.5\n"
  with_tool(() => {
    result = run_command("{limits} --chars 50 --push A:2", input: forecast)
    expect result.exit_code == 2 and result.stderr.starts_with("peakcast: 2027-05-21: ")
    expect result.stdout
      == "20May 1/1 A: 06-07h 9kph 9C\n20May PUSH 1/1 A 2h: leave 00:00-23:00 UNKNOWN\n"
  })
}

test "lost push messages exit with 3" with scenarios {
  with_tool(() => {
    process = start_command("{limits} --push Summit:2")
    process.type_text(three_days)
    expect becomes_true(1s, () => process.stdout() == two_days_printed)

    process.close_output()
    process.close_input()
    expect process.wait_for_exit(1m) == 3
    expect process.stderr()
      .starts_with("peakcast: the push messages for 2027-05-20 weren't all written")
  })
}

test "a misspelled camp gets one warning, however often it's on the route" with scenarios {
  forecast = header + """
    2027-05-20T05:00,Summit,8849,20,-20,0
    2027-05-20T06:00,Summit,8849,20,-20,0
    2027-05-20T05:00,Col,7906,15,-15,0
    2027-05-20T06:00,Col,7906,15,-15,0

    """
  with_tool(() => {
    expect run_command("{limits} --push Col:1,Sumit:1", input: forecast) == CommandResult {
      stdout: "20May 1/1 Summit: 05-07h 20kph -20C; Col: 05-07h 15kph -15C\n"
        + "20May PUSH 1/1 Col 1h>Sumit 1h: leave 00:00-23:00 UNKNOWN\n",
      stderr: missing_camp("2027-05-20", "Sumit"),
    }

    expect run_command("{limits} --push col:1,Sumit:1,col:1", input: forecast).stderr
      == missing_camp("2027-05-20", "col") + missing_camp("2027-05-20", "Sumit")
  })
}

test "a push of 24 hours reaches into the new year, and each day warns of its own missing camp"
    with scenarios {
  var forecast =
    header + "2027-12-31T22:00,S Col,7906,20,-20,0\n2027-12-31T23:00,S Col,7906,40,-22,0\n"
  for hour in 0..24 {
    figures = match hour {
      21 => "30,-30,2"
      23 => "40.1,-25,0"
      else => "30,-25,0"
    }

    forecast.add("2028-01-01T{hour.zero_pad(2)}:00,Summit,8849,{figures}\n")
  }

  printed = """
    31Dec 1/1 S Col: 22-23h 20kph -20C, 23-24h 40kph -22C
    31Dec PUSH 1/1 S Col 1h>Summit 23h: leave 00:00-22:00 UNKNOWN, 23:00 GO 40kph -30C 2cm/h
    1Jan 1/1 Summit: 00-21h 30kph -25C, 21-22h 30kph -30C 2cm/h, 22-23h 30kph -25C, 23-24h 41kph -25C !WIND
    1Jan PUSH 1/1 S Col 1h>Summit 23h: leave 00:00-22:00 NO !WIND, 23:00 UNKNOWN

    """
  with_tool(() => {
    expect run_command("{limits} --push 'S Col : 1, Summit:23'", input: forecast) == CommandResult {
      stdout: printed,
      stderr: missing_camp("2027-12-31", "Summit") + missing_camp("2028-01-01", "S Col"),
    }
  })
}

test "with --push, a day's own messages are as without it, and the model's follow them" (seed: u64)
    with scenarios {
  var rng = random.new(~seed)
  push = push_model.random_push(seed)
  days = push.forecast.days

  // The push's periods may only just fit, or only just not, but a day's own always do.
  spare = rng.below([3, 20, 120][rng.below(3)]) - 1
  chars = max(
    push.least_chars(days[rng.below(days.size)]) + spare,
    model.longest_single_hour(push.forecast) + 4,
  )
  options = "{push.forecast.limit_options()} --chars {chars} --messages 99"
  with_tool(() => {
    plain = run_command(options, input: push.forecast.csv)
    expect plain.exit_code == 0

    var expected = CommandResult {}
    result = run_command("{options} {push.option()}", input: push.forecast.csv)
    for at, day in days {
      expected.stdout.add(messages_in(day, plain.stdout).join("\n") + "\n")
      expected.stderr.add(notice_after(push.forecast, at))
      for camp in push.missing_camps(day) { expected.stderr.add(missing_camp(day.full_date, camp)) }
      messages = push.messages(day, chars) else {
        error = result.stderr.lines().last() else panic("there's no error")
        expect error.starts_with("peakcast: {day.full_date}: ")
          and error.ends_with("--chars {chars}")
        expected.stderr.add("{error}\n")
        expected.exit_code = 2
        break
      }

      expected.stdout.add(messages.join("\n") + "\n")
    }

    expect result == expected
  })
}
