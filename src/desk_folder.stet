// The folder that the screen was opened on. Its lock stays with it if it's renamed, so whatever
// takes its place may be open on another screen, and must never be written to.
import io
import ./desk { Invalid }

// The files that the program keeps there.
pub table SavedFile | file_name: Str {
  log               | "log.csv"
  last_readings     | "last_readings.csv"
  misdated_lines    | "misdated_lines.csv"
  bad_lines         | "bad_lines.csv"
  cooling           | "cooling.dat"
}

pub fn SavedFile.invalid(self, problem: Str) -> Invalid { Invalid { file: @file_name, problem } }

pub type DeskFolder { pub readonly path: Path, place: Place }

// The real path is needed too, since a path such as "." follows its folder when that's renamed.
data Place { real_path: Text, device: Int, inode: Int }

pub fn DeskFolder.new(path: Path) -> DeskFolder { DeskFolder { path, place: place_of(path) } }

pub fn DeskFolder.is_replaced(self) -> Bool {
  found = place_of(@path) catch io.Error { reason: :missing | :not_folder, .. } { return true }
  found != @place
}

// The tables' names have to be spelled out again. A name that's put into a Path counts as data, and
// such a path can't be saved if it's a link, even to another file in the folder.
pub fn DeskFolder.path_of(self, file: SavedFile) -> Path {
  match file {
    :log => "{@path}/log.csv"
    :last_readings => "{@path}/last_readings.csv"
    :misdated_lines => "{@path}/misdated_lines.csv"
    :bad_lines => "{@path}/bad_lines.csv"
    :cooling => "{@path}/{file.file_name}"
  }
}

// Saves one of its files. This fails with :changed if the folder has been replaced, even meanwhile.
pub fn DeskFolder.save(self, file: SavedFile, contents: [u8]) {
  claim before io.save(_, _) { last DeskFolder.is_replaced returned false }
  claim if succeeds { io.save returned _ }
  claim after io.save(_, _) returned _ { fails or DeskFolder.is_replaced returned false }

  path = @path_of(file)
  if @is_replaced() { fail io.error(path, :changed) }
  io.save(path, contents)
  if @is_replaced() { fail io.error(path, :changed) }
}

fn place_of(path: Path) -> Place {
  folder: Path = "{path}/"
  real_path = io.real_path(folder)
  stat = io.stat(folder) else fail io.error(folder, :missing)
  Place { real_path, device: stat.device, inode: stat.inode }
}
