import system { FakeDisk }
import tasks
import ./mill { over_mill, save_mill }
import ./samples { gave, reopened_watch, report, restarted }
import ./watch { Watch }

with Fs, Disk, FileInfo, FileControl = FakeDisk.new()

fn watching() -> Watch {
  save_mill()
  gave("Mill", "56")
  reopened_watch()
}

fn Watch.cool_down(edit self) {
  _ = tasks.sleep(1m)
  report("Mill", "40")
  @refresh()
}

test "a file that's cut short or unreadable isn't taken for an empty one" {
  _ = watching()
  saved = io.read("cooling.dat")
  for size in 0..saved.size {
    io.save("cooling.dat", saved[..size])
    expect open(DeskFolder(".")) fails Invalid { file: "cooling.dat", .. }
  }

  io.save("cooling.dat", saved)
  Fs.denied = ["cooling.dat"]
  expect open(DeskFolder(".")) fails Invalid { file: "cooling.dat", .. }
}

test "nor is a file with any one byte changed" (flipped: u8) {
  var watch = watching()
  watch.cool_down()
  saved = io.read("cooling.dat")
  for at in 0..saved.size {
    var damaged = copy saved
    damaged[at] ^= max(flipped, 1)
    io.save("cooling.dat", damaged)
    expect open(DeskFolder(".")) fails Invalid { file: "cooling.dat", .. }
  }
}

test "a wait that can't be saved still counts, with a warning, and is saved once it can be" {
  var watch = watching()
  Fs.denied = ["cooling.dat"]
  watch.cool_down()
  expect watch.warnings().any(warning => warning.starts_with("Can't save cooling.dat"))

  Fs.denied = []
  watch.refresh()
  expect watch.warnings() == [] and restarted().outlook.holds == watch.outlook.holds
}

test "nothing is written between readings, except once a minute while a sensor is silent" {
  var watch = watching()
  is_silent = each(false, true)
  if is_silent { report("Mill", "-127") }
  watch.refresh()

  var saves = 0
  for _ in 0..120 {
    changes = Fs.changes_tried
    _ = tasks.sleep(1s)
    watch.refresh()
    if Fs.changes_tried != changes { saves += 1 }
  }

  expect saves == if is_silent { 2 } else { 0 }
}

test "a power cut at any point of the saves doesn't shorten the wait" {
  var watch = watching()
  _ = tasks.sleep(1m)
  (crawl, ends) = (over_mill(:speed(20)), Clock.now() + 20m)
  report("Mill", "40")
  Disk.power_loss_after = each(0..16)
  watch.refresh()
  Disk.restart(each(0..10))

  expect restarted().outlook.holds.any(hold => {
    hold.precaution == crawl and (hold.ends == :at(ends) or hold.ends is :no_end)
  })
}
