// Parses one line of readings.csv.
import crc
import csv
import time
import ./desk { Celsius, Degrees }
import ./readings { Reading }

// Why a line is skipped.
pub table Fault | message: Str {
  malformed     | "expected time,sensor,celsius"
  bad_time      | "the time must be like 2027-07-01T12:00:00Z"
  bad_celsius   | "the temperature must be from -60 to 100"
  dated_ahead   | "it's dated in the future"
}

// A line whose time or temperature can't be used. The checksum is to know it if it's read again.
pub data BadLine { fault: Fault, date: Moment?, checksum: u32 }

pub type Content = good(Reading) | bad(BadLine)

// It keeps the name's own cell, since a trimmed copy would slow the reading of a long file.
pub type Line { name: Text, pub readonly content: Content }

pub fn Line.sensor(self) -> Str { @name.trim() }

// This is none for a header or a blank line, and fails if there's no telling whose line it is.
pub inline fn parse(bytes: [u8]) -> Line? {
  text = bytes.trim().utf8() else fail Fault.malformed
  var rows = csv.rows(text, ',') catch _ { fail Fault.malformed }
  cells = try rows.first()
  [when, _, temperature] = cells else fail Fault.malformed
  if when == "time" { return none }

  date = time.parse(when.trim())
  content: Content = if date is some(at) and parse_celsius(temperature.trim()) is some(celsius) {
    :good(Reading { at, celsius })
  } else {
    fault: Fault = if date is none { :bad_time } else { :bad_celsius }
    :bad(BadLine { fault, date, checksum: crc.crc32(0, text) })
  }

  Line { name: rows[0].swap_remove(1), content }
}

// Limits are in tenths too, so rounding never takes a reading from over a limit to under it.
fn parse_celsius(text: Str) -> Celsius? {
  Celsius.of(try Degrees.from_float(try text.to_float(), :half_up))
}
