// The folder that the screen was opened on. Its lock stays with it if it's renamed, so whatever
// takes its place may be open on another screen, and must never be written to.
import io

pub type DeskFolder { pub readonly path: Path, place: Place }

// The real path is needed too, since a path such as "." follows its folder when that's renamed.
data Place { real_path: Text, device: Int, inode: Int }

pub fn DeskFolder.new(path: Path) -> DeskFolder { DeskFolder { path, place: place_of(path) } }

pub fn DeskFolder.is_replaced(self) -> Bool {
  found = place_of(@path) catch io.Error { reason: :missing | :not_folder, .. } { return true }
  found != @place
}

// Saves one of its files. This fails with :changed if the folder has been replaced, even meanwhile.
pub fn DeskFolder.save(self, file: Path, contents: [u8]) {
  claim before io.save(_, _) { last DeskFolder.is_replaced returned false }
  claim if succeeds { io.save returned _ }
  claim after io.save(_, _) returned _ { fails or DeskFolder.is_replaced returned false }

  if @is_replaced() { fail io.error(file, :changed) }
  io.save(file, contents)
  if @is_replaced() { fail io.error(file, :changed) }
}

fn place_of(path: Path) -> Place {
  folder: Path = "{path}/"
  real_path = io.real_path(folder)
  stat = io.stat(folder) else fail io.error(folder, :missing)
  Place { real_path, device: stat.device, inode: stat.inode }
}
