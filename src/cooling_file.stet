// cooling.dat, which carries each wait across a restart. It isn't a table like the other files,
// since it can have a hundred temperatures for each sensor, and changes with every reading.
import bytes
import io
import ./cooling { Cooling }
import ./desk { Invalid }
import ./desk_folder { DeskFolder }

const file_name = "cooling.dat"

// `past` is frozen because the screen copies its state at each event.
pub type CoolingFile {
  folder: DeskFolder,
  pub readonly past: Frozen<Cooling>,
  pub readonly save_failure: Invalid? = none,
}

claim every past: Cooling { bytes.try_decode<Cooling>(bytes.encode(past)) == past }

// A damaged file is refused, since starting afresh could shorten a wait.
pub fn open(folder: DeskFolder) -> CoolingFile {
  saved = io.read("{folder.path}/{file_name}") catch e {
    if e.reason is :missing { return CoolingFile { folder, past: Frozen.of(Cooling()) } }
    fail Invalid { file: file_name, problem: "{e.reason}" }
  }

  past = bytes.try_decode<Cooling>(saved)
    else fail Invalid { file: file_name, problem: "it's damaged" }
  CoolingFile { folder, past: Frozen.of(past) }
}

// Saves it if it has changed. A save that fails is tried again at the next call.
pub fn CoolingFile.update(edit self, take past: Cooling) {
  claim @past.value == old past
  claim before io.save(_, contents) { contents == bytes.encode(old past) }
  claim if @save_failure is none {
    io.save returned _ or (old @save_failure is none and @past.value == old @past.value)
  }

  is_retry = @save_failure.take() is not none
  has_changed = past != @past.value
  @past = Frozen.of(past)
  if is_retry or has_changed {
    @folder.save("{@folder.path}/{file_name}", bytes.encode(@past.value)) catch e {
      @save_failure = Invalid { file: file_name, problem: "{e.reason}" }
    }
  }
}
