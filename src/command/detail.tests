// How much detail a day keeps in the room that it has.
import random
import server/scenarios { CommandResult, run_command }
import /src/climber { check_messages, messages_in, tolerance_in }
import /src/forecasts
import /src/main { header, limits, morning_rows, notices_for, with_tool }
import /src/model

// Tolerances begin at 3, and rise in steps of about an eighth.
fn step_that_covers(tolerance: Int) -> Int {
  var step = 3
  while step < tolerance { step += 1 + step / 8 }
  step
}

// Gives `check` some small forecasts, each with a --chars so short that how it's merged matters.
fn with_short_messages(seed: u64, check: fn(forecasts.Forecast, Int)) {
  var rng = random.new(~seed)
  with_tool(() => {
    for offset in 0..6 {
      own_seed = seed *% 6 +% u64(offset)
      forecast = if offset == 0 {
        forecasts.random_forecast(own_seed, max_camps: 5, max_hours: 8)
      } else {
        forecasts.alike_forecast(own_seed)
      }

      check(forecast, model.longest_single_hour(forecast) + 4 + rng.below(40))
    }
  })
}

test "with messages to spare, the summit is followed three times as closely" (seed: u64)
    with scenarios {
  forecast = forecasts.random_forecast(seed, max_camps: 7, max_hours: 24)
  with_tool(() => {
    result = run_command("{forecast.limit_options()} --messages 168", input: forecast.csv)
    expect result.exit_code == 0 and result.stderr == notices_for(forecast)
    check_messages(forecast, result.stdout, 160)
    for day in forecast.days {
      expect tolerance_in(day, result.stdout, forecast.limits) <= 3
    }
  })
}

test "when room is short, the summit keeps its hours and a lower camp doesn't" with scenarios {
  winds = [10, 20, 30]
  forecast =
    header + morning_rows("Summit", 8849, -20, winds) + morning_rows("Col", 7906, -20, winds)
  with_tool(() => {
    expect run_command("{limits} --chars 97 --messages 1", input: forecast) == CommandResult {
      stdout: "20May 1/1 Summit: 06-07h 10kph -20C, 07-08h 20kph -20C, 08-09h 30kph -20C; "
        + "Col: 06-09h 30kph -20C\n",
    }
  })
}

test "the summit's unlike hours aren't merged when each can have a message" with scenarios {
  forecast = header + """
    2027-05-20T06:00,Summit,8849,9,-10,0.5
    2027-05-20T07:00,Summit,8849,10,-9,0.5
    2027-05-20T08:00,Summit,8849,39,-10,1

    """
  printed = """
    20May 1/3 Summit: 06-07h 9kph -10C 0.5cm/h
    20May 2/3 Summit: 07-08h 10kph -9C 0.5cm/h
    20May 3/3 Summit: 08-09h 39kph -10C 1cm/h

    """
  with_tool(() => {
    expect run_command("{limits} --chars 42 --messages {each(99, 3)}", input: forecast)
      == CommandResult { stdout: printed }
  })
}

test "a day that can fit at the finest tolerances is told at them" (seed: u64) with scenarios {
  with_short_messages(seed, (forecast, chars) => {
    for day in forecast.days {
      fewest = model.fewest_by_shortest_starts(day, forecast.limits, chars, tolerance: 3)
        else panic("each hour fits by itself")
      for wanted in [fewest, fewest + 1, 99] {
        result = run_command(
          "{forecast.limit_options()} --chars {chars} --messages {wanted}",
          input: forecast.csv,
        )
        check_messages(forecast, result.stdout, chars)
        expect messages_in(day, result.stdout).size <= wanted
        expect tolerance_in(day, result.stdout, forecast.limits) <= 3
      }
    }
  })
}

test "allowing a fourth message doesn't take three camps' calm hour" with scenarios {
  var forecast: Text = header
  for camp in ["Summit,8849", "South Summit,8749", "Balcony,8400", "South Col,7906"] {
    forecast.add("2027-05-20T06:00,{camp},38,-20,1\n2027-05-20T07:00,{camp},5,-20,1\n")
  }

  printed = """
    20May 1/3 Summit: 06-07h 38kph -20C 1cm/h, 07-08h 5kph -20C 1cm/h
    20May 2/3 South Summit+Balcony+South Col: 06-07h 38kph -20C 1cm/h
    20May 3/3 South Summit+Balcony+South Col: 07-08h 5kph -20C 1cm/h

    """
  with_tool(() => {
    expect run_command("{limits} --chars 70 --messages {each(3, 4)}", input: forecast)
      == CommandResult { stdout: printed }
  })
}

test "allowing more messages never widens the tolerance" (seed: u64) with scenarios {
  with_short_messages(seed, (forecast, chars) => {
    var widest_allowed = List.filled(forecast.days.size, 999)
    for wanted in 1..=8 {
      result = run_command(
        "{forecast.limit_options()} --chars {chars} --messages {wanted}",
        input: forecast.csv,
      )
      check_messages(forecast, result.stdout, chars)
      for at, day in forecast.days {
        tolerance = tolerance_in(day, result.stdout, forecast.limits)
        expect tolerance <= widest_allowed[at]
        widest_allowed[at] = step_that_covers(tolerance)
      }
    }
  })
}

test "a day that can't fit keeps the detail that costs no message" with scenarios {
  rows = ["00:00,Top,8849,10,-9,0", "01:00,Top,8849,30,-9,0", "02:00,Top,8849,90,-31,3"]
  with_tool(() => {
    result = run_command(
      "{limits} --chars 65 --messages 1",
      input: header + rows.map(row => "2027-05-20T{row}\n").join(""),
    )
    expect result.stdout.starts_with("20May 1/2 Top: 00-01h 10kph -9C, 01-02h 30kph -9C\n")
    expect result.stderr.ends_with("nothing more can be merged safely to make them fewer\n")
  })
}
