// What a stretch needs while one of its sensors is silent.
import io
import system { FakeDisk }
import ../mill { Mill, save_mill, save_sensors, sun_and_shade, without_holding }
import ../operator { Operator }
import ../samples { report }

with Fs, Disk, FileInfo, FileControl = FakeDisk.new()

const two_sensors = Mill { ..without_holding, sensors: sun_and_shade, fallback: 53 }

fn report_dead_sun() {
  io.append_lines("readings.csv", "{Clock.now() - 5h},Sun,20\n")
}

test "a stretch falls back if one of its sensors has died, or has never reported" {
  (fallback, shade, shown, needed) =
    each((53, "44", "53.0", "60 mph"), (53, "55", "55.0", "20 mph"), (30, "44", "44.0", "patrol"))
  save_mill(Mill { ..two_sensors, fallback })
  if each(true, false) { report_dead_sun() }
  report("Shade", shade)

  var operator = Operator.open()
  expect operator.press("").contains("{shown}? 46/50/54 {needed} FALLBACK")
  expect operator.press("").contains("{needed} 12m0000y–13m0000y IMPOSE NOW")
}

test "the fallback holds a restriction until the dead sensor reports, or is taken out" {
  save_mill(two_sensors)
  report_dead_sun()
  report("Shade", "44")
  var operator = Operator.open()
  expect operator.press("ily").contains("R1 is still needed")

  is_mended = each(true, false)
  if is_mended { report("Sun", "45") } else { save_sensors(["Shade,12m30ch"]) }
  screen = operator.wait(1s)
  expect screen.contains(if is_mended { "45.0 46/50/54 – –" } else { "44.0 46/50/54 – –" })
  expect screen.contains("R1 60 mph 12m0000y–13m0000y can lift")
}

test "a projection from the sensor that's left doesn't hide the fallback" {
  save_mill(two_sensors)
  report("Shade", "42")
  var operator = Operator.open()
  _ = operator.wait(10m)
  report("Shade", "44")
  expect operator.wait(1s).contains("53.0? 46/50/54 60 mph FALLBACK, 20 mph in 49min")
}
