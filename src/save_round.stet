// Keeps a group of files in step with what they stand for in memory. A save that fails stops
// nothing: it's noted for a warning, and the next round saves the whole group again.
import ./desk { Invalid }
import ./desk_folder { DeskFolder, SavedFile }

pub type SaveRound {
  folder: read DeskFolder,
  is_retry: Bool,
  pub readonly failure: Invalid? = none,  // its last, if it has had several
}

pub fn SaveRound.new(folder: DeskFolder, last_failure: Invalid?) -> SaveRound {
  SaveRound { folder, is_retry: last_failure is not none }
}

// Replaces `kept` with `latest`, and saves that if it has changed.
pub fn SaveRound.update<T: Equal + Owned>(
  edit self,
  file: SavedFile,
  edit kept: Frozen<T>,
  take latest: T,
  encode: fn(T) -> List<u8>,
) {
  claim identical(kept.value, old latest)

  has_changed = latest != kept.value
  kept = Frozen.of(latest)
  if @is_retry or has_changed {
    @folder.save(file, encode(kept.value)) catch e { @failure = file.invalid("{e.reason}") }
  }
}
