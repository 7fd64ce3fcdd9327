// What the tests in command/ share. They run the real main on a simulated machine, and each file
// there has one subject.
import random
import server/scenarios { CommandResult }
import ./forecasts { Forecast }

pub const limits = "--max-wind 40 --min-temp -30 --max-snow 2"
pub const header = "time,camp,altitude_m,wind_kph,temp_c,snow_cm\n"

pub const first_day = header + """
  2027-05-20T05:00,C2,6400,12,-14,0.4
  2027-05-20T06:00,C2,6400,14,-13,0
  2027-05-20T05:00,C1,6065,10,-13,0.5
  2027-05-20T06:00,C1,6065,11,-12,0.1
  2027-05-20T05:00,Summit,8849,40,-29.5,0
  2027-05-20T06:00,Summit,8849,40.1,-29.5,0

  """

pub const first_message = "20May 1/1 Summit: 05-06h 40kph -30C, 06-07h 41kph -30C !WIND; "
  + "C2+C1: 05-07h 14kph -14C 0.5cm/h\n"

pub const next_row = "2027-05-21T23:00,Summit,8849,20,-31,0\n"

pub const breezy_morning = header + """
  2027-05-20T06:00,Summit,8849,29,-25,0
  2027-05-20T07:00,Summit,8849,30,-25,0
  2027-05-20T08:00,Summit,8849,30.1,-25,0
  2027-05-20T09:00,Summit,8849,32,-25,0
  2027-05-20T06:00,Col,7906,29,-20,0
  2027-05-20T07:00,Col,7906,30,-20,0
  2027-05-20T08:00,Col,7906,31,-20,0
  2027-05-20T09:00,Col,7906,35,-20,0

  """

pub const cut_short = "the forecast may have been cut short, and has to end with a newline"

pub fn with_tool(scene: fn()) {
  scenarios.run(main, autostart: false, files: [("forecast.csv", first_day)], scene)
}

pub fn refusal(exit_code: u8, message: Str, stdout: Str = "") -> CommandResult {
  CommandResult { exit_code, stdout, stderr: "peakcast: {message}\n" }
}

// One camp's rows from 06:00 on, with these winds.
pub fn morning_rows(camp: Str, altitude: Int, temperature: Int, winds: [Int]) -> Text {
  var rows = ""
  for at, wind in winds {
    rows.add("2027-05-20T{(6 + at).zero_pad(2)}:00,{camp},{altitude},{wind},{temperature},0\n")
  }

  rows
}

// What a spreadsheet might save in a column that isn't read.
const notes: List<Text> = [
  "",
  "calm",
  "\"\"",
  "\"6\"\" of snow\"",
  "2027-05-19T18:00",
  "\"wind, snow,\n\nthen sun, 1, 2, 3, 4\"",
  "\"from the run of\n2027-05-19T18:00\"",
]

// Each of the CSV's rows as cells, the header first, with a note at the position `column`.
pub fn with_notes(csv: Str, column: Int, edit rng: random.Rng) -> List<List<Text>> {
  var table = List<List<Text>>()
  for line in csv.lines() {
    var cells: List<Text> = line.split(',').map(cell => "{cell}")
    cells.insert(column, notes[rng.below(notes.size)])
    table.push(cells)
  }

  table
}

pub fn as_csv(table: [List<Text>]) -> Text { table.map(cells => cells.join(",") + "\n").join("") }

pub fn summit_notice(date: Str, camp: Str) -> Text {
  "peakcast: {date}: the summit is \"{camp}\", the highest camp, so --summit-wind holds there\n"
}

// What the adviser has to be told after the forecast's day at this position, if anything.
pub fn notice_after(forecast: Forecast, at: Int) -> Text {
  day = forecast.days[at]
  summit = day.camps[0].name
  is_stricter = forecast.limits.at(0).wind < forecast.limits.general.wind
  is_new = at == 0 or forecast.days[at - 1].camps[0].name != summit
  if is_stricter and is_new { summit_notice(day.full_date, summit) } else { "" }
}

pub fn notices_for(forecast: Forecast) -> Text {
  List.filled_by(forecast.days.size, at => notice_after(forecast, at)).join("")
}
