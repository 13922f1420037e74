// cooling.dat, which carries each wait across a restart. It isn't a table like the other files,
// since it can have a hundred temperatures for each sensor, and changes with every reading.
import bytes
import io
import ./cooling { Cooling }
import ./desk { Invalid }

const file_name = "cooling.dat"

// `past` is frozen because the screen copies its state at each event.
pub type CoolingFile {
  file: Path,
  pub readonly past: Frozen<Cooling>,
  pub readonly save_failure: Invalid? = none,
}

claim every past: Cooling { bytes.try_decode<Cooling>(bytes.encode(past)) == past }

// A damaged file is refused, since starting afresh could shorten a wait.
pub fn open(folder: Path) -> CoolingFile {
  file: Path = "{folder}/{file_name}"
  saved = io.read(file) catch e {
    if e.reason is :missing { return CoolingFile { file, past: Frozen.of(Cooling()) } }
    fail Invalid { file: file_name, problem: "{e.reason}" }
  }

  past = bytes.try_decode<Cooling>(saved)
    else fail Invalid { file: file_name, problem: "it's damaged" }
  CoolingFile { file, past: Frozen.of(past) }
}

// Saves it if it has changed. A save that fails is tried again at the next call.
pub fn CoolingFile.update(edit self, take past: Cooling) {
  claim @past.value == old past
  claim before io.save(_, contents) { contents == bytes.encode(old past) }
  claim if @save_failure is none {
    io.save returned _ or (old @save_failure is none and @past.value == old @past.value)
  }

  is_retry = @save_failure.take() is not none
  has_changed = past != @past.value
  @past = Frozen.of(past)
  if is_retry or has_changed {
    io.save(@file, bytes.encode(@past.value)) catch e {
      @save_failure = Invalid { file: file_name, problem: "{e.reason}" }
    }
  }
}
