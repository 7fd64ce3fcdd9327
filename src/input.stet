// Reads the forecast a day at a time, and says what's wrong with it.
import io
import ./days { Conflict, Day, DayGatherer }
import ./failures { Failure }
import ./rows { BadRow, RowReader }

// This only stops a line from filling memory. The CSV reader refuses a row of half this size.
const max_line_bytes = 2 << 20

pub unique type DayReader { lines: io.Reader, rows: RowReader, gatherer: DayGatherer }

// Reads standard input if there's no path.
pub fn DayReader.open(path: Path?) -> DayReader {
  lines = io.reader_or_stdin(path) catch e { fail unreadable(e) }
  DayReader { lines, rows: RowReader.new(), gatherer: DayGatherer.new() }
}

// Reads on until a row begins a later day, and returns the day before it. Returns none when the
// input ends, which leaves one day for `last_day`.
pub fn DayReader.next_day(edit self) -> Day? {
  claim if succeeds {
    has_no_bad_row() and has_gathered_each_row(is_at_end: result is none)
  }

  claim if succeeds {
    has_finished_only(result) and (result is not none or has_read_to_end())
  }

  // Lines are parsed as they were read.
  claim before RowReader.add_line(_, parsed) {
    last io.Reader.read_line returned some(line) and parsed == line
  }

  // The reader is told of each line that has no newline.
  claim before RowReader.add_line(_, parsed, has_newline) {
    last had_newline(checked, _) returned found and checked == parsed and found == has_newline
  }

  // No row is made up.
  claim before DayGatherer.add(_, added) {
    last RowReader.add_line(_, _) returned some(row) and identical(added, row)
  }

  {
    loop {
      start = @lines.position()
      line = @lines.read_line(max_line_bytes) else break
      has_newline = had_newline(line, @lines.position() - start)
      if @rows.add_line(line, has_newline) is some(row) and @gatherer.add(row) is some(day) {
        return day
      }
    }

    @rows.finish()
  } catch e {
    fail match e {
      BadRow(_) | Conflict(_) => mistake_at(@rows.line_number(), "{e}")
      io.Error { reason: :too_large, line_number, .. } =>
        mistake_at(line_number, "{BadRow.not_csv(:row_too_long)}")
      io.Error(reason) => unreadable(reason)
    }
  }

  none
}

pub fn DayReader.last_day(edit self) -> Day {
  @gatherer.finish() else fail Failure { fault: :forecast, message: "the forecast has no rows" }
}

// `read_line` doesn't say whether a line had an ending, but it consumes one along with the line.
// All else that it drops is a byte-order mark, which no ending is as long as.
fn had_newline(line: [u8], consumed_bytes: Int) -> Bool {
  consumed_bytes != line.size and consumed_bytes != line.size + "\u{feff}".size
}

fn mistake_at(line_number: Int, problem: Str) -> Failure {
  Failure { fault: :forecast, message: "line {line_number}: {problem}" }
}

fn unreadable(reason: io.Error) -> Failure { Failure { fault: :setup, message: "{reason}" } }

// The rest is for claims. Each is about the calls that have been made so far.

pub spec fn has_no_bad_row() -> Bool {
  io.Reader.read_line never failed
    and RowReader.add_line never failed
    and RowReader.finish never failed
    and DayGatherer.add never failed
}

// Each line was parsed, and each row was gathered. The read that finds the end has no line.
spec fn has_gathered_each_row(is_at_end: Bool) -> Bool {
  RowReader.add_line.calls.size == io.Reader.read_line.calls.size - (if is_at_end { 1 } else { 0 })
    and after RowReader.add_line(_, _) returned some(row) {
      any DayGatherer.add(_, added) returned _ { identical(added, row) }
    }
}

// The input has ended, and not inside a row.
pub spec fn has_read_to_end() -> Bool {
  last io.Reader.read_line returned none
    and RowReader.finish called
    and after RowReader.add_line(_, _) returned _ { RowReader.finish called }
}

// How many days were ended by a row with a later date.
pub spec fn days_ended_by_rows() -> Int {
  DayGatherer.add.calls.count(call => call.result is some(some(_)))
}

// The gatherer has given up this day, if there is one, and no other.
spec fn has_finished_only(day: Day?) -> Bool {
  days_ended_by_rows() == (if day is none { 0 } else { 1 })
    and (day is none or last DayGatherer.finish(_) returned latest and identical(latest, day))
    and (every DayGatherer.finish(_) returned given { given is none or identical(given, day) })
    and every DayGatherer.add(_, _) returned given { given is none or identical(given, day) }
}
