// Reads and writes the tables that the program itself keeps in the desk's folder.
import csv
import io
import ./desk
import ./desk_folder { DeskFolder, SavedFile }

// This is none if the file is missing. One that's damaged or can't be read is refused.
pub fn load<T: csv.Csv + Owned>(folder: DeskFolder, file: SavedFile) -> List<T>? {
  text = io.read_text(folder.path_of(file)) catch e {
    if e.reason is :missing { return none }
    fail file.invalid("{e.reason}")
  }

  desk.parse_rows<T>(file.file_name, text)
}

// The file is replaced whole, so that a crash can't leave half a row.
pub fn save<T: csv.Csv>(folder: DeskFolder, file: SavedFile, rows: [T]) {
  folder.save(file, encode(rows))
}

pub fn encode<T: csv.Csv>(rows: [T]) -> List<u8> {
  var writer = csv.Writer.for_programs(',', line_ending: :lf)
  writer.write_header<T>()
  for row in rows {
    writer.write_record(row) catch e { panic("every row can be written: {e}") }
  }

  writer.take_text().into_bytes()
}
