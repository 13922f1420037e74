// log.csv, which holds every entry that the register was made from.
import io
import ./desk { Invalid }
import ./register { Entry, Register }
import ./saved_rows

// The entries are frozen because the screen copies its state at each event.
pub type Logbook { file: Path, entries: Frozen<List<Entry>>, pub readonly register: Register }

// A damaged log is refused, since skipping a row could forget a restriction that's in force.
pub fn open(folder: Path) -> Logbook {
  file: Path = "{folder}/log.csv"
  entries = saved_rows.load<Entry>(file, "log.csv")
  var replayed = Register.new()
  for index, entry in entries {
    replayed.apply(entry) catch refusal {
      fail Invalid { file: "log.csv", problem: "entry {index + 1}: {refusal.message}" }
    }
  }

  Logbook { file, entries: Frozen.of(entries), register: replayed }
}

// The entry takes effect only once it's on the disk.
pub fn Logbook.record(edit self, entry: Entry) {
  claim if succeeds { io.save returned _ } else { @register == old @register }
  claim if succeeds and entry.action is :lifted {
    @register.in_force() == (old @register).without(entry.precaution())
  }

  claim every subject in (old @register).in_force() {
    @register.in_force().has(subject) or (entry.action is :lifted and entry.precaution() == subject)
  }

  claim every order in old @register.orders {
    @register.orders.has(order)
      or (entry.action is not :imposed and entry.precaution() == order.precaution)
  }

  // The log only grows, so no save leaves out an earlier entry.
  claim @entries.value == if succeeds { old @entries.value + [entry] } else { old @entries.value }
  claim before saved_rows.save<Entry>(_, rows) { rows == old @entries.value + [entry] }

  var changed = @register
  changed.apply(entry)
  entries = @entries.value + [entry]
  saved_rows.save(@file, entries)
  (@entries, @register) = (Frozen.of(entries), changed)
}
