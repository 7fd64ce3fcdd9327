// A day's messages are true to the forecast, and fit --chars and --messages whenever they can.
import random
import server/scenarios { CommandResult, run_command }
import /src/climber { check_messages, messages_in }
import /src/forecasts
import /src/main { header, limits, notices_for, refusal, with_tool }
import /src/model

type Spare = Int where 0 <= it <= 200
type Wanted = Int where 1 <= it <= 20

// The most camps and hours in a day that the model can try every way for.
const small_days: List<(Int, Int)> = [(6, 1), (5, 2), (4, 3), (3, 4), (2, 5), (1, 10)]

// Runs a forecast with --chars near the least that it needs, where mistakes show.
fn check_against_model(
  forecast: forecasts.Forecast,
  edit rng: random.Rng,
  fewest_for: fn(forecasts.Day, Int) -> Int?,
) {
  chars = model.longest_single_hour(forecast) - 1 + rng.below([3, 8, 40, 100][rng.below(4)])
  wanted = 1 + rng.below([2, 12][rng.below(2)])
  result = run_command(
    "{forecast.limit_options()} --chars {chars} --messages {wanted}",
    input: forecast.csv,
  )

  var printed_days = List<forecasts.Day>()
  for day in forecast.days {
    fewest = fewest_for(day, chars) else break
    printed_days.push(day)
    expect fewest <= messages_in(day, result.stdout).size <= max(fewest, wanted)
    expect result.stderr.contains("{day.full_date} takes {fewest} messages, not {wanted}:")
      == (fewest > wanted)
  }

  check_messages(forecasts.Forecast { ..forecast, days: printed_days }, result.stdout, chars)
  expect result.exit_code == if printed_days.size == forecast.days.size { 0 } else { 2 }
}

test "each message, read alone, is true to the forecast" (seed: u64, spare: Spare, wanted: Wanted)
    with scenarios {
  forecast = forecasts.random_forecast(seed, max_camps: 7, max_hours: 24)

  // A heading such as 168/168 is four characters longer than 1/1.
  chars = model.longest_single_hour(forecast) + 4 + spare
  with_tool(() => {
    result = run_command(
      "{forecast.limit_options()} --chars {chars} --messages {wanted}",
      input: forecast.csv,
    )
    expect result.exit_code == 0
    check_messages(forecast, result.stdout, chars)

    // Each day that takes too many messages gets one warning.
    expect result.stderr.lines().size
      == result.stdout.count(" {wanted + 1}/") + notices_for(forecast).lines().size
    for day in forecast.days {
      fewest = model.fewest_by_shortest_starts(day, forecast.limits, chars)
        else panic("each hour fits by itself")
      expect messages_in(day, result.stdout).size <= max(fewest, wanted)
    }
  })
}

test "a period of all 24 hours saves a message" with scenarios {
  var forecast: Text = header
  for hour in 0..24 {
    for cells in ["Summit,8849,30,-25,0", "C2,6400,10,-10,0", "C1,6065,10,-10,0"] {
      forecast.add("2027-05-20T{hour.zero_pad(2)}:00,{cells}\n")
    }
  }

  with_tool(() => {
    expect run_command("{limits} --chars 61 --messages 1", input: forecast)
      == CommandResult { stdout: "20May 1/1 Summit: 00-24h 30kph -25C; C2+C1: 00-24h 10kph -10C\n" }
  })
}

test "a band of seven camps saves a message" with scenarios {
  var forecast = header + "2027-05-20T06:00,Summit,8849,30,-25,0\n"
  for camp in 1..=7 {
    forecast.add("2027-05-20T06:00,C{camp},{5000 + 400 * camp},10,-10,0\n")
  }

  with_tool(() => {
    expect run_command("{limits} --chars 76 --messages 1", input: forecast) == CommandResult {
      stdout: "20May 1/1 Summit: 06-07h 30kph -25C; C7+C6+C5+C4+C3+C2+C1: 06-07h 10kph -10C\n",
    }
  })
}

test "a day that can't fit gets more messages, and a warning" with scenarios {
  with_tool(() => {
    expect run_command("{limits} --chars 70 --messages 1 forecast.csv") == CommandResult {
      stdout: "20May 1/2 Summit: 05-06h 40kph -30C, 06-07h 41kph -30C !WIND\n"
        + "20May 2/2 C2+C1: 05-07h 14kph -14C 0.5cm/h\n",
      stderr: "peakcast: 2027-05-20 takes 2 messages, not 1: nothing more can be merged safely"
        + " to make them fewer\n",
    }
  })
}

test "a day that's too long for --chars stops the run, after the days before it" with scenarios {
  forecast = header + """
    2027-05-20T06:00,Summit,8849,40,-30,0
    2027-05-21T06:00,Summit,8849,41,-30,0

    """
  with_tool(() => {
    expect run_command("{limits} --chars 40", input: forecast) == refusal(
      2,
      "2027-05-21: \"Summit: 06-07h 41kph -30C !WIND\" and its heading don't fit in --chars 40",
      "20May 1/1 Summit: 06-07h 40kph -30C\n",
    )
  })
}

test "a day is refused, or takes extra messages, only if no merging would do better" (seed: u64)
    with scenarios {
  with_tool(() => {
    for offset in 0..10 {
      own_seed = seed *% 10 +% u64(offset)
      var rng = random.new(~own_seed)
      (max_camps, max_hours) = small_days[rng.below(small_days.size)]
      forecast = forecasts.random_forecast(own_seed, max_camps, max_hours)
      check_against_model(forecast, edit rng, (day, chars) => {
        fewest = model.fewest_messages(day, forecast.limits, chars)
        expect model.fewest_by_shortest_starts(day, forecast.limits, chars) == fewest
        fewest
      })
    }
  })
}

test "no merging would do better for a full day at up to 12 camps, either" (seed: u64)
    with scenarios {
  var rng = random.new(~seed)
  forecast = forecasts.random_forecast(seed, max_camps: 12, max_hours: 24)
  with_tool(() => {
    check_against_model(
      forecast,
      edit rng,
      (day, chars) => model.fewest_by_shortest_starts(day, forecast.limits, chars),
    )
  })
}
