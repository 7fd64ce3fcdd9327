// Lemmas about the words of a message: that they read back, and how long they are.
part of wording

spec fn spaced(is_there: Bool, word: [u8]) -> [u8] {
  if is_there { " " + word } else { [] }
}

spec fn listed(is_there: Bool, word: [u8]) -> [[u8]] {
  if is_there { [word] } else { [] }
}

proof fn one_more_word(text: [u8], is_there: Bool, word: [u8]) {
  require not word.has(' ')
  claim (text + spaced(is_there, word)).parts(' ') == text.parts(' ') + listed(is_there, word)
}

spec fn snow_word(tenths: Size) -> [u8] {
  decimal(tenths / 10) + (if tenths % 10 == 0 { "" } else { "." + decimal(tenths % 10) }) + "cm/h"
}

proof fn snow_reads_back(tenths: Size) {
  claim tenths_before("cm/h", snow_word(tenths)) == tenths
  claim not snow_word(tenths).has(' ') and snow_word(tenths)[0] != '!'
  claim snow_words(tenths) == spaced(tenths > 0, snow_word(tenths))
}

proof fn period_splits(period: Period, limits: Limits) {
  spec shown = period.worst
  spec hours = zero_padded(period.start, 2) + "-" + zero_padded(period.end, 2) + "h"
  spec wind = decimal(shown.wind) + "kph"
  spec temperature = signed_decimal(shown.temperature) + "C"
  spec snow = snow_word(shown.snow.units)
  spec is_windy = shown.wind > limits.max_wind
  spec is_cold = shown.temperature < limits.min_temperature
  spec is_snowy = shown.snow > limits.max_snow
  claim period_words(period, limits).parts(' ')
    == [hours, wind, temperature]
      + listed(shown.snow > 0, snow)
      + listed(is_windy, "!WIND")
      + listed(is_cold, "!COLD")
      + listed(is_snowy, "!SNOW")

  snow_reads_back(shown.snow.units)
  parts_one(hours, ' ')
  one_more_word(hours, true, wind)
  spec to_wind = hours + spaced(true, wind)
  one_more_word(to_wind, true, temperature)
  spec to_temperature = to_wind + spaced(true, temperature)
  one_more_word(to_temperature, shown.snow > 0, snow)
  spec figures = to_temperature + spaced(shown.snow > 0, snow)
  one_more_word(figures, is_windy, "!WIND")
  one_more_word(figures + spaced(is_windy, "!WIND"), is_cold, "!COLD")
  spec to_cold = figures + spaced(is_windy, "!WIND") + spaced(is_cold, "!COLD")
  one_more_word(to_cold, is_snowy, "!SNOW")
  prove period_words(period, limits) == to_cold + spaced(is_snowy, "!SNOW")
}

// No heading of a day is longer than its last.
pub proof fn heading_grows(date: time.Date, number: Int, total: Int, most: Int, series: Series) {
  claim if 0 <= number <= most and 0 <= total <= most {
    heading_words(date, number, total, series).size <= heading_words(date, most, most, series).size
  }

  digits_grow(number, most)
  digits_grow(total, most)
}

proof fn digits_grow(small: Int, large: Int) {
  claim if 0 <= small <= large { decimal(small).size <= decimal(large).size }

  if 10 <= small <= large { digits_grow(small / 10, large / 10) }
}
