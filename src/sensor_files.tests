import system { FakeDisk }
import ./samples { faulty_history, history, noon, test_desk }
import ./track { Mileage }

with Fs, Disk, FileInfo, FileControl = FakeDisk.new()

fn SensorFiles.note(edit self, cutting: History) {
  @update(test_desk().sensors, Map.of_pairs([("C", cutting), ("Unlisted", history([20]))]), Map())
}

fn saved_celsius() -> Celsius? { open(DeskFolder(".")).last_readings.get("C")?.celsius }

test "the file is a plain table of the desk's own sensors" {
  var kept = open(DeskFolder("."))
  kept.note(faulty_history([40, 56]))
  expect io.read_text("last_readings.csv").lines()
    == ["time,sensor,celsius,is_faulty", "2027-07-01T12:00:00.000Z,C,56.0,true"]
}

test "a reading reads back exactly" (celsius: Celsius, micros_ago: u32) {
  name = each("C", "Mill, \"up\" side", "=1+1", "007", "Côte")
  var sensor = History()
  at = noon() - 1us * micros_ago
  sensor.add(Reading { at, celsius }, test_desk().policy, noon())

  var kept = open(DeskFolder("."))
  kept.update([Sensor { name, at: Mileage { yards: 0 } }], Map.of_pairs([(name, sensor)]), Map())
  expect open(DeskFolder(".")).last_readings.get(name)?.reading() == Reading { at, celsius }
}

test "nothing is written until a reading changes" {
  var kept = open(DeskFolder("."))
  kept.note(history([56]))
  changes = Fs.changes_tried
  kept.note(history([56]))
  expect Fs.changes_tried == changes
}

test "a power cut leaves the new reading if it was saved, and otherwise either" {
  var kept = open(DeskFolder("."))
  kept.note(history([50]))
  Disk.power_loss_after = each(0..10)
  kept.note(history([56]))
  Disk.restart(each(0..10))
  expect saved_celsius() == 56 or (saved_celsius() == 50 and kept.save_failure is not none)
}

test "a damaged or unreadable file isn't taken for an empty one" {
  var kept = open(DeskFolder("."))
  kept.note(history([56]))
  saved = io.read_text("last_readings.csv")
  io.save("last_readings.csv", each("", saved.replace("56.0", ""), saved + "{noon()},C,20,false\n"))
  expect open(DeskFolder(".")) fails Invalid { file: "last_readings.csv", .. }

  io.save("last_readings.csv", saved)
  Fs.denied = ["last_readings.csv"]
  expect open(DeskFolder(".")) fails Invalid { file: "last_readings.csv", .. }
}

test "misdated lines have a table of their own, which is refused if it's damaged" {
  line = Reading { at: noon(), celsius: 30 }
  var kept = open(DeskFolder("."))
  kept.update(test_desk().sensors, Map(), Map.of_pairs([("C", line), ("Unlisted", line)]))
  expect io.read_text("misdated_lines.csv").lines()
    == ["time,sensor,celsius", "2027-07-01T12:00:00.000Z,C,30.0"]
  expect open(DeskFolder(".")).misdated == kept.misdated

  io.save("misdated_lines.csv", "")
  expect open(DeskFolder(".")) fails Invalid { file: "misdated_lines.csv", .. }
}

test "so do bad lines" {
  var sensor = History()
  sensor.add_bad_line(noon(), 1, noon())
  sensor.add_bad_line(none, 2, noon())
  var kept = open(DeskFolder("."))
  kept.note(sensor)
  expect io.read_text("bad_lines.csv").lines()
    == ["sensor,newest,last_undated", "C,2027-07-01T12:00:00.000Z,2", "B,,", "M,,"]
  expect open(DeskFolder(".")).bad_lines == kept.bad_lines

  io.save("bad_lines.csv", "")
  expect open(DeskFolder(".")) fails Invalid { file: "bad_lines.csv", .. }
}
