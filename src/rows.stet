// Reads the forecast's CSV a line at a time. Each row is one hour at one camp.
import csv
import time
import ./weather { Weather }

// A character outside this set could count as several on the device, or be taken for a message's
// own punctuation.
const name_characters =
  ascii_set_where(c => c is 'a'..='z' | 'A'..='Z' | '0'..='9' | ' ' | '-' | '.' | '_' | '\'')

pub fn is_camp_name(name: Str) -> Bool {
  not name.is_empty() and name.bytes.all(c => name_characters.has(c))
}

const columns: List<Text> = ["time", "camp", "altitude_m", "wind_kph", "temp_c", "snow_cm"]

pub type Altitude = F64 where 0.0 <= it <= 9000.0  // in meters

pub data Row { date: time.Date, hour: time.Hour, camp: Text, altitude: Altitude, weather: Weather }

pub type BadRow =
  | not_csv(csv.ErrorKind)
  | cut_short
  | hidden_row
  | missing_column(Text)
  | time
  | camp
  | altitude
  | wind
  | temperature
  | snow

pub BadRow is Shown {
  fn text(self) -> Text {
    match self {
      :not_csv(kind) => "{kind.message()}"
      :cut_short => "the forecast may have been cut short, and has to end with a newline"
      :hidden_row => "a quote isn't closed until a later row"
      :missing_column(name) => "there's no column {name}; the header needs {columns.join(",")}"
      :time => "time has to be a whole hour with no zone, such as 2027-05-20T06:00"
      :camp => "camp has to be a name of ASCII letters, digits, spaces and - . _ '"
      :altitude => "altitude_m has to be a number from 0 to 9000"
      :wind => "wind_kph has to be a number from 0 to 999"
      :temperature => "temp_c has to be a number from -99 to 60"
      :snow => "snow_cm has to be a number from 0 to 99.9"
    }
  }
}

pub unique type RowReader { table: csv.LineReader }

pub fn RowReader.new() -> RowReader { RowReader { table: csv.named_line_reader(',') } }

// Each of the row's fields comes from its own column of the latest CSV row.
spec fn RowReader.has_cells_of(self, row: Row) -> Bool {
  @table.get("time") is some(when)
    and read_hour(when.trim()) == (row.date, row.hour)
    and @table.get("camp")?.trim() == row.camp
    and @number_in("altitude_m") == row.altitude
    and @number_in("wind_kph") is some(wind)
    and @number_in("temp_c") is some(temperature)
    and @number_in("snow_cm") is some(snow)
    and weather.is_wind_for(row.weather.wind, wind)
    and weather.is_temperature_for(row.weather.temperature, temperature)
    and weather.is_snowfall_for(row.weather.snow, snow)
}

spec fn RowReader.has_altitude_in_range(self) -> Bool {
  @number_in("altitude_m") is some(meters) and 0.0 <= meters <= 9000.0
}

spec fn RowReader.has_temperature_in_range(self) -> Bool {
  @number_in("temp_c") is some(degrees) and -99.0 <= degrees <= 60.0
}

spec fn RowReader.number_in(self, column: Str) -> F64? {
  (try @table.get(column)).trim().to_float()
}

// Returns none for the header, a blank line, or a line that ends inside quotes.
pub fn RowReader.add_line(edit self, line: [u8], has_newline: Bool) -> Row? {
  // Without its newline, a line may have lost the end of a figure.
  claim if succeeds { has_newline }

  // No row is skipped, even a bad one.
  claim if succeeds {
    csv.LineReader.add_line.calls.size == 1
      and last csv.LineReader.add_line(_, given) returned step
      and given == line
      and if result is some(row) {
        step is :row and @has_cells_of(row)
      } else {
        step is :need_input
      }
  }

  had_header = not @table.names.is_empty()
  step = @table.add_line(line)  // Even a line that's cut short is counted, for `line_number`.
  if not has_newline { fail BadRow.cut_short }
  match step {
    :row => @row()
    :need_input => {
      if not had_header and not @table.names.is_empty() { check_header(@table.names) }
      none
    }
    :invalid(kind) => fail BadRow.not_csv(kind)
  }
}

fn check_header(names: [Text]) {
  if names.any(name => hides_a_row(name)) { fail BadRow.hidden_row }
  for column in columns {
    if not names.has(column) { fail BadRow.missing_column(column) }
  }
}

// Two stray quotes, such as ditto marks in a column of notes, are valid CSV that makes one cell of
// all the rows between them. Such a cell has a row's commas and a row's time.
fn hides_a_row(cell: Str) -> Bool {
  cell.has('\n')
    and cell.count(",") >= columns.size - 1
    and cell.lines().any(line => line.split(',').any(piece => read_hour(piece.trim()) is not none))
}

// The line on which the latest row began. An unclosed quote may only be noticed many lines later.
pub fn RowReader.line_number(self) -> Int { @table.line }

// Fails if the input ended partway through a row.
pub fn RowReader.finish(self) {
  claim fails == @table.is_mid_row()

  if @table.is_mid_row() { fail BadRow.not_csv(:unclosed_quote) }
}

fn RowReader.row(self) -> Row {
  claim if succeeds { @has_cells_of(result) }

  // The altitude decides which camp is the summit, so it has to be one that a camp can have.
  claim if succeeds { @has_altitude_in_range() }
  claim if fails BadRow.altitude { not @has_altitude_in_range() }

  // A period shows only its coldest hour, so a mark that passed for a warm one would go unseen.
  claim if succeeds { @has_temperature_in_range() }
  claim if fails BadRow.temperature { not @has_temperature_in_range() }

  if @table.row.any(cell => hides_a_row(cell)) { fail BadRow.hidden_row }
  (date, hour) = read_hour(@cell("time")) else fail BadRow.time
  camp = @cell("camp")
  if not is_camp_name(camp) { fail BadRow.camp }
  meters = @cell("altitude_m").to_float() else fail BadRow.altitude
  altitude = Altitude.of(meters) else fail BadRow.altitude
  wind = weather.read_wind(@cell("wind_kph")) else fail BadRow.wind
  temperature = weather.read_temperature(@cell("temp_c")) else fail BadRow.temperature
  snow = weather.read_snowfall(@cell("snow_cm")) else fail BadRow.snow
  Row { date, hour, camp, altitude, weather: Weather { wind, temperature, snow } }
}

fn RowReader.cell(self, column: Str) -> Str {
  (@table.get(column) else panic("the header was checked for each column")).trim()
}

fn read_hour(text: Str) -> (time.Date, time.Hour)? {
  (date, clock) = text.cut(if text.has('T') { 'T' } else { ' ' })
  time_of_day = try time.TimeOfDay.parse(try clock)
  if time_of_day.minute != 0 or time_of_day.second != 0 or time_of_day.ms != 0 { return none }
  (try time.Date.parse(date), time_of_day.hour)
}
