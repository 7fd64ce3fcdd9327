// A forecast that's cut off, as by a broken download, mustn't make the weather look milder.
import random
import server/scenarios { CommandResult, run_command }
import /src/climber { check_messages, messages_in }
import /src/forecasts
import /src/main { as_csv, cut_short, header, limits, notices_for, refusal, with_notes, with_tool }
import /src/push_model

test "a download that broke off doesn't turn a storm into a calm hour" with scenarios {
  cut = """
    time,camp,altitude_m,temp_c,snow_cm,wind_kph
    2027-05-20T05:00,Summit,8849,-28,0,14
    2027-05-20T06:00,Summit,8849,-28,0,12
    """
  with_tool(() => {
    expect run_command(limits, input: cut) == refusal(1, "line 3: {cut_short}")
    expect run_command(limits, input: cut + "0\n")
      == CommandResult { stdout: "20May 1/1 Summit: 05-06h 14kph -28C, 06-07h 120kph -28C !WIND\n" }
  })
}

test "a row with no newline doesn't end the day before it, even if it looks whole" with scenarios {
  cut = header + """
    2027-05-19T23:00,Summit,8849,45,-28,0
    2027-05-20T00:00,Summit,8849,30,-28,0
    2027-05-21T00:00,Summit,8849,30,-28,2
    """
  with_tool(() => {
    scenarios.write_file("cut.csv", cut.replace("\n", "\r\n"))
    expect run_command("{limits} cut.csv")
      == refusal(1, "line 4: {cut_short}", "19May 1/1 Summit: 23-24h 45kph -28C !WIND\n")
  })
}

test "a byte-order mark isn't taken for a newline" with scenarios {
  with_tool(() => {
    expect run_command(limits, input: "\u{feff}" + header.trim())
      == refusal(1, "line 1: {cut_short}")
  })
}

// Cuts one row, or the header, after each of its bytes. Any column may be the last.
test "wherever a forecast is cut off, what's sent is true to the whole one" (seed: u64)
    with scenarios {
  var rng = random.new(~seed)
  forecast = forecasts.random_forecast(seed, max_camps: 3, max_hours: 3)
  turn = rng.below(7)
  ending = if rng.below(2) == 0 { "\n" } else { "\r\n" }
  rows = with_notes(forecast.csv, rng.below(7), edit rng)
    .map(cells => as_csv([cells[turn..] + cells[..turn]]).replace("\n", ending))
  at = rng.below(rows.size)
  before = rows[..at].join("")
  options = "{forecast.limit_options()} --messages 99"

  // A day has ended once there's a whole row for the next.
  var ended = forecast.first_rows(max(at - 1, 0))
  _ = ended.days.pop()

  with_tool(() => {
    for size in 1..rows[at].size {
      cut = before + rows[at][..size]
      scenarios.write_file("cut.csv", cut)
      result = if size % 2 == seed % 2 {
        run_command(options, input: cut)
      } else {
        run_command("{options} cut.csv")
      }

      check_messages(ended, result.stdout, 160)
      problem = if cut.ends_with("\n") { "a quote isn't closed" } else { cut_short }
      refused = refusal(1, "line {1 + before.count("\n")}: {problem}", result.stdout)
      expect result == CommandResult { ..refused, stderr: notices_for(ended) + refused.stderr }
    }

    // A cut between rows can't be told from a short forecast.
    short = run_command(options, input: before + rows[at])
    check_messages(forecast.first_rows(at), short.stdout, 160)
    expect short.exit_code == if at == 0 { 1 } else { 0 }
  })
}

test "wherever a forecast is cut off, each GO is true to the whole one" (seed: u64) with scenarios {
  var rng = random.new(~seed)
  push = push_model.random_push(seed)
  options = "{push.forecast.limit_options()} --messages 99 --chars 400 {push.option()}"
  rows = push.forecast.csv.lines()
  with_tool(() => {
    for _ in 0..2 {
      at = 2 + rng.below(rows.size - 2)
      before = rows[..at].join("\n") + "\n"
      between_rows = run_command(options, input: before)
      expect between_rows.exit_code == 0
      push.check_each_go(between_rows.stdout)

      // The last day has no messages, and the day before it has only its own.
      within_row = run_command(options, input: before + rows[at][..1 + rng.below(rows[at].size)])
      begun = push.forecast.days.filter(day => before.contains(day.full_date))
      var sent = ""
      for done, day in begun[..begun.size - 1] {
        for message in messages_in(day, between_rows.stdout) {
          if done < begun.size - 2 or not message.contains(" PUSH ") { sent.add("{message}\n") }
        }
      }

      expect within_row.exit_code == 1 and within_row.stdout == sent
    }
  })
}

test "a forecast that's cut off before the summit's rows gives its limit to the next camp"
    with scenarios {
  options = "{limits} --summit-wind 30 --push Col:1"
  cut = header + "2027-05-20T00:00,Col,7906,35,-20,0\n"
  with_tool(() => {
    expect run_command(options, input: cut + "2027-05-20T00:00,Summit,8849,20,-25,0\n").stdout
      .contains("leave 00:00 GO 35kph -20C, ")
    expect run_command(options, input: cut).stdout.contains("leave 00:00 NO !WIND, ")
  })
}
