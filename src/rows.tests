const header = "time,camp,altitude_m,wind_kph,temp_c,snow_cm\n"

fn read_rows(text: Str) -> List<Row> {
  var reader = RowReader.new(), rows = List<Row>()
  for line in text.lines() {
    if reader.add_line(line, has_newline: true) is some(row) { rows.push(row) }
  }

  reader.finish()
  rows
}

test "columns are found by name, and others are ignored" {
  text = "camp,note,snow_cm,temp_c,wind_kph,altitude_m,time\n\n"
    + "\"South Col\",\"a,\nb\", 0.25 ,-24.5,38.2,7906,2027-05-20T06:00\n"
  [row] = read_rows(text) else panic("there's one row")
  expect "{row.date}" == "2027-05-20" and row.hour == 6
  expect row.camp == "South Col" and row.altitude == 7906.0
  expect row.weather == Weather { wind: 39, temperature: -25, snow: 0.3 }
}

test "a time may have a space for its T, and seconds" {
  expect read_rows(header + "2027-05-20 23:00:00,C1,6000,5,-5,0")[0].hour == 23
}

test "a time that isn't a whole local hour is refused" {
  when = each(
    "2027-05-20T06:45",
    "2027-05-20T06:00:01",
    "2027-05-20T06:00Z",
    "2027-05-20T06:00+05:45",
    "2027-05-20T24:00",
    "2027-02-30T06:00",
    "2027-05-20",
    "",
  )
  expect read_rows(header + "{when},C1,6000,5,-5,0") fails BadRow.time
}

test "a name that could garble a message is refused" {
  name = each("", " ", "Camp Ⅱ", "C1+C2", "C1:", "C1!", "[C1]", "\"C\n1\"")
  expect read_rows(header + "2027-05-20T06:00,{name},6000,5,-5,0") fails BadRow.camp
}

test "a missing figure is refused, and never taken as calm" {
  start = header + "2027-05-20T06:00,C1"
  expect read_rows(start + ",,5,-5,0") fails BadRow.altitude
  expect read_rows(start + ",NaN,5,-5,0") fails BadRow.altitude
  expect read_rows(start + ",6000,,-5,0") fails BadRow.wind
  expect read_rows(start + ",6000,5,,0") fails BadRow.temperature
  expect read_rows(start + ",6000,5,-5,") fails BadRow.snow
  expect read_rows(start + ",6000,5,-5") fails BadRow.not_csv(:wrong_cell_count)
  expect read_rows(start + ",6000,5,-5,\"0") fails BadRow.not_csv(:unclosed_quote)
}

test "an altitude is read just when it's from 0 to 9000" (offset: i16) {
  hundredths = each(0, 900_000) + each(-1, 0, 1, Int(offset), Int(offset) * 100)
  meters = F64(hundredths) / 100.0
  text = header + "2027-05-20T06:00,C1,{meters},5,-5,0"
  if 0 <= hundredths <= 900_000 {
    expect read_rows(text)[0].altitude == meters
  } else {
    expect read_rows(text) fails BadRow.altitude
  }
}

test "a column in other units is refused" {
  text = header.replace("wind_kph", "wind_ms") + "2027-05-20T06:00,C1,6000,5,-5,0"
  expect read_rows(text) fails BadRow.missing_column("wind_kph")
}
