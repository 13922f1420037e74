// log.csv, which holds every entry that the register was made from.
import io
import ./desk_folder { DeskFolder, SavedFile }
import ./precaution { Precaution }
import ./register { Action, Entry, Register }
import ./saved_rows

// The entries are frozen because the screen copies its state at each event.
pub type Logbook {
  folder: DeskFolder,
  entries: Frozen<List<Entry>>,
  pub readonly register: Register,
  pub readonly may_be_lost: Bool,  // No log was found, and nothing has been recorded since.
  pub readonly may_be_ahead: Bool = false,  // The file may hold a lift that wasn't recorded.
}

// A damaged log is refused, since skipping a row could forget a restriction that's in force.
pub fn open(folder: DeskFolder) -> Logbook {
  claim if succeeds { result.may_be_lost or io.read_text returned _ }

  entries = saved_rows.load<Entry>(folder, :log) else return Logbook {
    folder,
    entries: Frozen.of([]),
    register: Register.new(),
    may_be_lost: true,
  }

  var replayed = Register.new()
  for index, entry in entries {
    replayed.apply(entry) catch refusal {
      fail SavedFile.log.invalid("entry {index + 1}: {refusal.message}")
    }
  }

  Logbook { folder, entries: Frozen.of(entries), register: replayed, may_be_lost: false }
}

// Saves an empty log if none was found. The next start then gives no warning, so this has to wait
// until there's a screen to show it on.
pub fn Logbook.begin(self) {
  claim if not @may_be_lost { io.save never called }

  // If it can't be saved, the next start just warns again.
  if @may_be_lost {
    saved_rows.save(@folder, :log, @entries.value) catch io.Error(_) {}
  }
}

// The entries take effect together, and only once they're on the disk.
pub fn Logbook.record(edit self, added: [Entry]) {
  claim if succeeds { io.save returned _ } else { @register == old @register }
  claim if succeeds and added is [entry] and entry.action is :lifted {
    @register.in_force() == (old @register).without(entry.precaution())
  }

  claim if succeeds and (every entry in added { entry.action is :lifted }) {
    every subject: Precaution {
      @register.in_force().has(subject)
        == ((old @register).in_force().has(subject) and not records(added, :lifted, subject))
    }
  }

  claim every subject in (old @register).in_force() {
    @register.in_force().has(subject) or records(added, :lifted, subject)
  }

  claim every subject in @register.in_force() {
    (old @register).in_force().has(subject) or records(added, :imposed, subject)
  }

  claim every order in old @register.orders {
    @register.orders.has(order)
      or records(added, :inspected, order.precaution)
      or records(added, :lifted, order.precaution)
  }

  // The log only grows, so no save leaves out an earlier entry.
  claim @entries.value == if succeeds { old @entries.value + added } else { old @entries.value }
  claim before saved_rows.save<Entry>(_, _, rows) { rows == old @entries.value + added }

  var changed = @register
  for entry in added { changed.apply(entry) }
  entries = @entries.value + added
  saved_rows.save(@folder, :log, entries)
  (@entries, @register) = (Frozen.of(entries), changed)
  (@may_be_lost, @may_be_ahead) = (false, false)
}

// A save can fail after it has replaced the file. This takes out what such a save left there.
pub fn Logbook.put_back(edit self) {
  claim @register == old @register and @entries.value == old @entries.value
  claim before saved_rows.save<Entry>(_, _, rows) { rows == old @entries.value }

  @may_be_ahead = false
  if @matches_file() { return }
  saved_rows.save(@folder, :log, @entries.value) catch io.Error(_) {
    @may_be_ahead = not @matches_file()
  }
}

fn Logbook.matches_file(self) -> Bool {
  saved = saved_rows.load<Entry>(@folder, :log) catch _ { return false }
  saved == @entries.value
}

pub spec fn records(entries: [Entry], action: Action, subject: Precaution) -> Bool {
  any entry in entries { entry.action == action and entry.precaution() == subject }
}
