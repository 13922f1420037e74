// cooling.dat, which carries each wait across a restart. It isn't a table like the other files,
// since it can have a hundred temperatures for each sensor, and changes with every reading.
import bytes
import crc
import io
import ./cooling { Cooling }
import ./desk { Invalid }
import ./desk_folder { DeskFolder, SavedFile }
import ./save_round { SaveRound }

// The file has this mark, then a checksum of the rest. One from before there was a checksum starts
// straight in on a Cooling. No one changed byte can make either start look like the other.
const mark: [u8; 4] = ['H', 'R', 'W', '1']
const unchecked_start: [u8; 5] = [0x82, 0x3e, 0x7e, 0xe4, 0xee]
const header_size = 8

// `cooling` is frozen because the screen copies its state at each event.
pub type CoolingFile {
  folder: DeskFolder,
  pub readonly cooling: Frozen<Cooling>,
  pub readonly save_failure: Invalid? = none,
}

claim every cooling: Cooling { decode(encode(cooling)) == cooling }

// A damaged file is refused, since starting afresh could shorten a wait.
pub fn open(folder: DeskFolder) -> CoolingFile {
  saved = io.read(folder.path_of(:cooling)) catch e {
    if e.reason is :missing { return CoolingFile { folder, cooling: Frozen.of(Cooling()) } }
    fail SavedFile.cooling.invalid("{e.reason}")
  }

  cooling = decode(saved) else fail SavedFile.cooling.invalid("it's damaged")
  CoolingFile { folder, cooling: Frozen.of(cooling) }
}

// Saves it if it has changed. A save that fails is tried again at the next call.
pub fn CoolingFile.update(edit self, take cooling: Cooling) {
  claim @cooling.value == old cooling
  claim before io.save(_, contents) { contents == encode(old cooling) }
  claim if @save_failure is none {
    io.save returned _ or (old @save_failure is none and @cooling.value == old @cooling.value)
  }

  var round = SaveRound(@folder, @save_failure)
  round.update(:cooling, edit @cooling, cooling, encode)
  @save_failure = round.failure
}

fn encode(cooling: Cooling) -> List<u8> { with_checksum(bytes.encode(cooling)) }

fn decode(saved: [u8]) -> Cooling? { bytes.try_decode<Cooling>(try checked(saved)) }

fn with_checksum(contents: [u8]) -> List<u8> {
  concat([mark, crc.crc32(0, contents).be_bytes(), contents])
}

fn checked(saved: [u8]) -> [u8]? {
  if saved.starts_with(unchecked_start) { return saved }

  contents = try saved.slice(header_size, saved.size)
  if saved.starts_with(mark) and saved.be32(mark.size) == crc.crc32(0, contents) {
    contents
  } else {
    none
  }
}

pub proof fn a_changed_byte_is_refused(
  contents: [u8],
  saved: [u8],
  damaged: [u8],
  at: Int,
  byte: u8,
) {
  require saved == with_checksum(contents), 0 <= at < saved.size, byte != saved[at]
  require damaged == saved.with_item_at(at, byte)
  claim checked(damaged) is none

  if at >= header_size {
    // A changed byte always changes a CRC-32.
    crc.crc32_shows_change(0, contents, at - header_size, byte)
  }
}
