const limits = Limits { max_wind: 40, min_temperature: -30, max_snow: 2.0 }

test "a figure is beyond its limit only once it has passed it" {
  at_limits = Weather { wind: 40, temperature: -30, snow: 2.0 }
  inside = Hazards { wind: false, cold: false, snow: false }
  expect limits.hazards(at_limits) == inside
  expect limits.hazards(Weather { ..at_limits, wind: 41 }) == Hazards { ..inside, wind: true }
  expect limits.hazards(Weather { ..at_limits, temperature: -31 })
    == Hazards { ..inside, cold: true }
  expect limits.hazards(Weather { ..at_limits, snow: 2.1 }) == Hazards { ..inside, snow: true }
}

test "figures are rounded toward worse weather" {
  expect read_wind("40") == 40 and read_wind("40.000001") == 41 and read_wind("-0.0") == 0
  expect read_temperature("-30.01") == -31 and read_temperature("4.9") == 4
  expect read_temperature("-0.2") == -1
  expect read_snowfall("2.01") == 2.1 and read_snowfall("1e-05") == 0.1
  expect read_snowfall("1e-300") == 0.1
}

test "a snowfall in tenths is read exactly" {
  for tenths in 0..=999 {
    expect read_snowfall("{tenths / 10}.{tenths % 10}")?.units == tenths
  }
}

type Thousandths = Int where 0 <= it <= 99_000

test "figures with many digits are rounded as integers would be" (thousandths: Thousandths) {
  text = "{thousandths / 1000}.{(thousandths % 1000).zero_pad(3)}"
  expect read_wind(text) == thousandths.ceil_div(1000)
  expect read_temperature(text) == if thousandths <= 60_000 { thousandths / 1000 } else { none }
  expect read_temperature("-{text}") == -thousandths.ceil_div(1000)
  expect read_snowfall(text)?.units == thousandths.ceil_div(100)
}

test "each range is read up to its ends, and no further" {
  expect read_wind("999") == 999 and read_wind("999.01") is none
  expect read_temperature("-99") == -99 and read_temperature("-99.01") is none
  expect read_temperature("60") == 60 and read_temperature("60.01") is none
  expect read_snowfall("99.9") == 99.9 and read_snowfall("99.91") is none
}

test "what isn't a number is refused" {
  text = each("", "calm", "NaN", "inf", "-inf", "1e999", "-9999", "9999", "1,5")
  expect read_wind(text) is none and read_temperature(text) is none and read_snowfall(text) is none
}

test "impossible weather is refused" {
  expect read_wind("-0.5") is none and read_snowfall("-0.01") is none
  expect read_temperature("245") is none
}
