// Which sensors count for a stretch, and which are mistakes in sensors.csv.
import io
import system { FakeDisk }
import ../mill { Mill, save_restricted_mill, save_sensors }
import ../operator { Operator }
import ../samples { gave, lifted_numbers, why_it_cannot_start }

with Fs, Disk, FileInfo, FileControl = FakeDisk.new()

fn save_cool_mill_and_hot_sun() {
  save_restricted_mill()
  gave("Mill", "30")
  gave("Sun", "58")
}

test "a sensor that's within reach of no stretch stops the start" {
  save_cool_mill_and_hot_sun()
  io.append_lines("sensors.csv", "Sun,{each("112m880y", "13m221y", "11m1539y")}\n")
  expect why_it_cannot_start() == "sensors.csv: Sun isn't near any stretch"
}

test "one at the edge of the reach counts, and one that isn't listed doesn't" {
  save_cool_mill_and_hot_sun()
  (row, status) =
    each(("Sun,13m220y\n", "in force"), ("Sun,11m1540y\n", "in force"), ("", "can lift"))
  io.save("sensors.csv", Mill {}.files().sensors + row)
  var operator = Operator.open()
  expect operator.status() == status
}

test "a stray sensor that's added later is named, and nothing is lifted until it's taken out" {
  save_cool_mill_and_hot_sun()
  var operator = Operator.open()
  name = each("Sun", "Wexcombeviaductnorth")
  io.append_lines("sensors.csv", "{name},112m880y\n")
  expect operator.wait(1s).contains("sensors.csv: {name} isn't near any stretch")
  expect operator.press(each("ly", "ay")).contains("Mend sensors.csv") and lifted_numbers() == []

  save_sensors(["Mill,12m880y"])
  expect not operator.wait(1s).contains("Changes not loaded")
  expect operator.press("ly").contains("R1 lifted")
}
